// Gathers the winning records for a repair. It reads every region to the end, a batch at a time, so
// it finds each edit that was saved before it began, even one that was never replicated.
import ./messages { Batch, Message, Outbox, Scan, SweepId }
import ./records { Catalog, Field, RegionId, ShowVersion }

type Progress = reading(next: Size) | done

pub type Sweep {
  pub readonly id: SweepId,
  pub readonly field: Field,
  progress: List<Progress>,  // For each region.
  pub readonly winners: Catalog = Catalog(),
  // The regions that owed the index any show when the sweep read it there. They stay even if
  // they've paid since, as the index can't tell whether its confirmations have ended their debts.
  pub readonly debtors: Set<RegionId> = Set(),
}

pub fn Sweep.new(id: SweepId, field: Field, region_count: Size) -> Sweep {
  claim result.winners.records.is_empty()
  claim every region in 0..region_count {
    every catalog: Catalog { result.has_kept_up_with(region, catalog) }
  }

  Sweep { id, field, progress: List.filled(region_count, Progress.reading(0)) }
}

pub fn Sweep.is_finished(self) -> Bool {
  claim every region: RegionId, catalog: Catalog {
    if result and @has_kept_up_with(region, catalog) {
      every show, record in catalog.records { @winners.has_reached(show, record.version) }
    }
  }

  @progress.all(progress => progress is :done)
}

// Asks each region that has more to send for its next batch.
pub fn Sweep.ask_all(self, edit out: Outbox) {
  for region in 0..@progress.size { @ask(region, edit out) }
}

// Says whether the sweep has all that the catalog has before the point that it has reached in this
// region, or newer records. Once the region is done, that's the whole catalog.
pub spec fn Sweep.has_kept_up_with(self, region: RegionId, catalog: Catalog) -> Bool {
  match @progress.get(region) {
    some(:reading(next)) => every at in 0..min(next, catalog.records.size) {
      @winners.has_reached(catalog.records.value_at(at).show, catalog.records.value_at(at).version)
    }
    some(:done) => every show, record in catalog.records {
      @winners.has_reached(show, record.version)
    }
    none => false
  }
}

// Says whether this is the batch that the sweep needs next from its region.
pub spec fn Sweep.awaits(self, batch: Batch) -> Bool {
  batch.scan.sweep == @id and @progress.get(batch.from) == :reading(batch.scan.start)
}

pub fn Sweep.receive(edit self, batch: Batch, edit out: Outbox) {
  // A sweep only moves on in a region once it has each record of the batch, or one that beats it.
  claim if @progress != old @progress {
    every record in batch.records { @winners.has_reached(record.show, record.version) }
  }

  claim every show, held in old @winners.records { @winners.has_reached(show, held.version) }

  // It takes just the batch that it's waiting for, and then waits for the one right after it.
  claim if (old self).awaits(batch) {
    match @progress[batch.from] {
      :reading(next) => not batch.is_last and next == batch.scan.start + batch.records.size
      :done => batch.is_last
    }
  } else {
    identical(self, old self)
  }

  claim @id == old @id and @field == old @field and @progress.size == (old @progress).size
  claim every other in 0..@progress.size {
    other == batch.from or @progress[other] == (old @progress)[other]
  }

  // It never skips a record, or calls a region done that has more.
  claim every region: RegionId, catalog: Catalog {
    if (old self).has_kept_up_with(region, catalog)
        and (region != batch.from or batch.scan.sweep != @id or batch.covers_its_part_of(catalog)) {
      @has_kept_up_with(region, catalog)
    }
  }

  // It holds no record that it wasn't sent.
  claim every show, held in @winners.records {
    identical((old @winners).get(show), some(held))
      or any record in batch.records { identical(record, held) }
  }

  // A batch for an earlier sweep may have been read before an edit that this one has to find.
  if batch.scan.sweep != @id or @progress[batch.from] != :reading(batch.scan.start) { return }

  for record in batch.records { @winners.merge(record) }
  if not batch.owed.is_empty() { @debtors.add(batch.from) }
  @progress[batch.from] = if batch.is_last {
    :done
  } else {
    :reading(batch.scan.start + batch.records.size)
  }

  @ask(batch.from, edit out)
}

// Says whether the message gives exactly the winners' versions, in the name of this sweep's index.
pub spec fn Sweep.is_news(self, message: Message) -> Bool {
  message is :to_region(_, :news(field, shows)) and field == @field and every swept: ShowVersion {
    shows.value.has(swept) == (@winners.get(swept.show)?.version == swept.version)
  }
}

// Tells the debtors which version of each show the index has been repaired from.
pub fn Sweep.tell_debtors(self, edit out: Outbox) {
  // Each debtor is sent the news, and nothing else is sent.
  claim every region in @debtors {
    any sent in out.messages { sent.recipient() == :region(region) and @is_news(sent) }
  }

  claim out.messages.size == (old out).messages.size + @debtors.size
  claim every sent in out.messages {
    @is_news(sent) or any earlier in (old out).messages { identical(sent, earlier) }
  }

  claim identical(out.events, old out.events)

  if @debtors.is_empty() { return }
  shows = Frozen.of(@winners.records.map((_, record) => record.show_version()))
  for region in @debtors {
    invariant every told in @debtors {
      _rest.has(told) or any sent in out.messages {
        identical(sent, Message.to_region(told, :news(@field, shows)))
      }
    }

    out.to_region(region, :news(@field, shows))
  }
}

fn Sweep.ask(self, region: RegionId, edit out: Outbox) {
  if @progress[region] is :reading(start) {
    out.to_region(region, :scan(Scan { field: @field, sweep: @id, start }))
  }
}
