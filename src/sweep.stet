// Gathers the winning records for a repair. It reads every region to the end, a batch at a time, so
// it finds each edit that was saved before it began, even one that was never replicated.
import ./messages { Batch, Outbox, Scan, SweepId }
import ./records { Catalog, Field, RegionId }

type Progress = reading(next: Size) | done

pub type Sweep {
  id: SweepId,
  field: Field,
  progress: List<Progress>,  // For each region.
  pub readonly winners: Catalog = Catalog(),
}

pub fn Sweep.new(id: SweepId, field: Field, region_count: Size) -> Sweep {
  Sweep { id, field, progress: List.filled(region_count, Progress.reading(0)) }
}

pub fn Sweep.is_finished(self) -> Bool { @progress.all(progress => progress is :done) }

// Asks each region that has more to send for its next batch.
pub fn Sweep.ask_all(self, edit out: Outbox) {
  for region in 0..@progress.size { @ask(region, edit out) }
}

pub fn Sweep.receive(edit self, batch: Batch, edit out: Outbox) {
  // A sweep only moves on in a region once it has each record of the batch, or one that beats it.
  claim if @progress != old @progress {
    every record in batch.records { @winners.has_reached(record.show, record.version) }
  }

  claim every show, held in old @winners.records { @winners.has_reached(show, held.version) }

  // A batch for an earlier sweep may have been read before an edit that this one has to find.
  if batch.scan.sweep != @id or @progress[batch.from] != :reading(batch.scan.start) { return }

  for record in batch.records { @winners.merge(record) }
  @progress[batch.from] = if batch.is_last {
    :done
  } else {
    :reading(batch.scan.start + batch.records.size)
  }

  @ask(batch.from, edit out)
}

fn Sweep.ask(self, region: RegionId, edit out: Outbox) {
  if @progress[region] is :reading(start) {
    out.to_region(region, :scan(Scan { field: @field, sweep: @id, start }))
  }
}
