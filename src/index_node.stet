// The rules that an index's node follows. It applies updates, answers queries, runs sweeps and
// catches up with the records that regions owe it.
import ./history { History }
import ./index { Hits, Index, Update }
import ./messages { Message, Outbox, ToIndex }
import ./events { Cause, Event }
import ./records { Catalog, Field, Record, RegionId }
import ./sweep { Sweep }

// What a sweep has gathered is only in memory. The rest is on disk, and survives a crash.
pub type IndexNode {
  pub readonly index: Index,
  pub readonly region_count: Size,
  pub readonly sweeps_begun: Int = 0,
  sweep: Sweep? = none,
}
  claim if @sweep is some(sweep) { sweep.id == @sweeps_begun and sweep.field == @index.field }
  claim every method {
    @index.follows(old @index) and @region_count == old @region_count
  }

pub fn IndexNode.new(field: Field, region_count: Size) -> IndexNode {
  IndexNode { index: Index(field), region_count }
}

// Says whether all that the node holds comes from edits that were saved.
pub spec fn IndexNode.is_true_to(self, history: History) -> Bool {
  @index.is_true_to(history) and if @sweep is some(sweep) { history.has_all(sweep.winners) }
}

// Says whether the latest sweep has passed over nothing in this catalog of a region's. Once that
// sweep has finished, it means that each of those shows was repaired from a record as new.
pub spec fn IndexNode.has_kept_up_with(self, region: RegionId, catalog: Catalog) -> Bool {
  match @sweep {
    some(sweep) => sweep.has_kept_up_with(region, catalog)
    none => every show, record in catalog.records { @index.has_repaired(show, record.version) }
  }
}

// Says whether the sweep that's under way has to send the region its news.
spec fn IndexNode.will_tell(self, region: RegionId) -> Bool {
  @sweep is some(sweep) and sweep.debtors.has(region)
}

// Says whether the sweep reads a show in this message that the region owed the index at the time.
spec fn IndexNode.reads_debt(self, message: ToIndex, region: RegionId) -> Bool {
  message is :batch(batch)
    and batch.from == region
    and not batch.owed.is_empty()
    and @sweep is some(sweep)
    and sweep.awaits(batch)
}

// Says whether a sweep has just begun, with an id that no earlier one had.
pub spec fn IndexNode.has_new_sweep(self, before: IndexNode) -> Bool {
  @sweeps_begun > before.sweeps_begun and every region in 0..@region_count {
    not @will_tell(region) and every catalog: Catalog { @has_kept_up_with(region, catalog) }
  }
}

// An index's node promises that its latest sweep has begun, or that it has repaired some shows.
pub spec fn IndexNode.can_promise(self, sent: Message) -> Bool {
  match sent {
    :to_region(_, :scan(scan)) => scan.field == @index.field and scan.sweep == @sweeps_begun
    :to_region(_, :caught_up(field, repaired)) =>
      field == @index.field and @index.has_repaired(repaired.show, repaired.version)
    :to_region(_, :news(field, shows)) => field == @index.field
      and every swept in shows.value { @index.has_repaired(swept.show, swept.version) }
    else => false
  }
}

// This replaces a sweep that's under way, which may have read past the latest edits.
pub fn IndexNode.begin_sweep(edit self, edit out: Outbox) {
  claim @has_new_sweep(old self)
  claim if (old out).has_no_promise() {
    every sent in out.messages { not sent.is_promise() or @can_promise(sent) }
  }

  claim every history: History {
    if (old self).is_true_to(history) and (old out).is_true_to(history) {
      @is_true_to(history) and out.is_true_to(history)
    }
  }

  @reset_sweep()
  @retry(edit out)
}

pub fn IndexNode.receive(edit self, message: ToIndex, edit out: Outbox) {
  // No update is ignored unless it's late, and a query gets the index's hits.
  claim if message is :update(_, updates) {
    every update in updates {
      @index.is_past(update.value, update.show, update.entry.version)
    }
  }

  claim if message is :query(from, lookup, value) {
    out.messages.last() is some(:to_region(recipient, :hits(id, hits)))
      and (recipient, id) == (from, lookup)
      and hits.list == @index.hits(value)
  }

  // It catches up at once, whatever a sweep is waiting for, and confirms that to the sender.
  claim if message is :catch_up(from, record) {
    @index.has_repaired(record.show, record.version)
      and out.messages.last() is some(:to_region(recipient, :caught_up(field, repaired)))
      and (recipient, field) == (from, @index.field)
      and repaired.show == record.show
      and repaired.version == record.version
  }

  claim if (old out).has_no_promise() {
    every sent in out.messages { not sent.is_promise() or @can_promise(sent) }
  }

  claim every history: History {
    if (old self).is_true_to(history)
        and (old out).is_true_to(history)
        and message.is_true_to(history, @index.field) {
      @is_true_to(history) and out.is_true_to(history)
    }
  }

  // No message but the one that finishes a sweep makes it send that sweep's news.
  claim if (old out).has_no_promise()
      and any sent in out.messages { sent is :to_region(_, :news(_, _)) } {
    not (old self).is_idle() and @is_idle()
  }

  // Once a sweep has read a debt, only sending that region the news lets the index off. No other
  // region is told.
  claim if (old out).has_no_promise() {
    every region: RegionId {
      ((old self).will_tell(region) or (old self).reads_debt(message, region))
        == (@will_tell(region)
          or any sent in out.messages { sent is :to_region(to, :news(_, _)) and to == region })
    }
  }

  // Only a batch that was read for this sweep counts, and a sweep only ends in a repair.
  claim @sweeps_begun == old @sweeps_begun
  claim every region: RegionId, catalog: Catalog {
    if (old self).has_kept_up_with(region, catalog)
        and if message is :batch(batch)
            and batch.from == region
            and batch.scan.sweep == @sweeps_begun {
              batch.covers_its_part_of(catalog)
            } {
      @has_kept_up_with(region, catalog)
    }
  }

  match message {
    :update(cause, updates) => for update in updates { @apply(update, cause, edit out) }
    :query(from, lookup, value) => out.to_region(from, :hits(lookup, Hits(@index.hits(value))))
    :batch(batch) => {
      edit sweep = @sweep else return
      sweep.receive(batch, edit out)
      if sweep.is_finished() {
        out.events.push(:swept(@index.field, @index.repair(sweep.winners)))
        sweep.tell_debtors(edit out)
        @sweep = none
      }
    }
    :catch_up(from, record) => @catch_up(from, record, edit out)
  }
}

// Sends again whatever hasn't been answered.
pub fn IndexNode.retry(self, edit out: Outbox) {
  claim if (old out).has_no_promise() {
    every sent in out.messages { not sent.is_promise() or @can_promise(sent) }
  }

  claim every history: History {
    if (old out).is_true_to(history) { out.is_true_to(history) }
  }

  if @sweep is some(sweep) { sweep.ask_all(edit out) }
}

// Forgets what isn't on disk, so that a sweep starts over once the node is back.
pub fn IndexNode.crash(edit self) {
  claim if (old self).is_idle() { identical(self, old self) } else { @has_new_sweep(old self) }
  claim every history: History {
    if (old self).is_true_to(history) { @is_true_to(history) }
  }

  if @sweep is not none { @reset_sweep() }
}

pub fn IndexNode.is_idle(self) -> Bool { @sweep is none }

fn IndexNode.reset_sweep(edit self) {
  @sweeps_begun += 1
  @sweep = Sweep(@sweeps_begun, @index.field, @region_count)
}

// It confirms even a record that changes nothing, since an earlier confirmation may have been lost.
fn IndexNode.catch_up(edit self, from: RegionId, record: Record, edit out: Outbox) {
  repairs = @index.catch_up(record)
  if not repairs.is_empty() {
    out.events.push(:caught_up(@index.field, record.show_version(), repairs))
  }

  out.to_region(from, :caught_up(@index.field, record.show_version()))
}

spec fn events_for(update: Update, cause: Cause, before: Index, after: Index) -> [Event] {
  match index.outcome_of(update, before, after) {
    :cleared => [:cleared(before.field, update, cause)]
    :kept_newer(kept) => [:cleanup_ignored(before.field, update, kept)]
    :added | :unchanged => []
  }
}

fn IndexNode.apply(edit self, update: Update, cause: Cause, edit out: Outbox) {
  // It reports a clearing only if a live entry went, and a late cleanup only if one outlasted it.
  claim identical(out.events, old out.events + events_for(update, cause, old @index, @index))

  match @index.apply(update) {
    :cleared => out.events.push(:cleared(@index.field, update, cause))
    :kept_newer(kept) => out.events.push(:cleanup_ignored(@index.field, update, kept))
    :added | :unchanged => {}
  }
}
