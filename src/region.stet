// The rules that a region follows. It takes edits, copies them to the other regions, and tells the
// indexes. Records are sent until they arrive, but an index update is sent only once. With
// catch-up on, it also owes the show to each index, and sends its record until that's confirmed
// or a sweep has covered it.
import ./answer { Term }
import ./debts { Backlog }
import ./events { Cause }
import ./history { History }
import ./index { Hits, Update }
import ./messages { Batch, LookupId, Message, Outbox, Scan, ToRegion, batch_size, versions_of }
import ./records { Catalog, Field, Page, Record, RegionId, ShowVersion, Version }
import ./unconfirmed { Unconfirmed }

part lookups

// All but `lookups` is on disk, and survives a crash.
pub type Region {
  pub readonly id: RegionId,
  pub readonly region_count: Size,
  pub readonly catalog: Catalog = Catalog(),
  unconfirmed: Unconfirmed = Unconfirmed(),
  pub readonly debts: Backlog = Backlog(),
  lookups_begun: Int = 0,
  lookups: Map<LookupId, Lookup> = Map(),
}
  // What it owes is always its present record of the show.
  claim every field: Field {
    every show, record in @debts.to(field).records { identical(@catalog.get(show), some(record)) }
  }

  claim every method {
    @id == old @id and @region_count == old @region_count and @catalog.extends(old @catalog)
  }

pub fn Region.new(id: RegionId, region_count: Size) -> Region { Region { id, region_count } }

// Says whether all that the region holds, sends and answers comes from edits that were saved.
pub spec fn Region.is_true_to(self, history: History, out: Outbox) -> Bool {
  history.has_all(@catalog) and out.is_true_to(history)
}

// Says whether the region will go on sending its record of the show to the peer.
pub spec fn Region.will_resend(self, peer: RegionId, show: Text) -> Bool {
  @unconfirmed.has(peer, show)
}

pub spec fn Region.owes_index(self, field: Field, show: Text) -> Bool {
  @debts.to(field).records.has(show)
}

pub spec fn Region.has_same_debts(self, earlier: Region) -> Bool {
  every field: Field, show: Text { @owes_index(field, show) == earlier.owes_index(field, show) }
}

// Says whether this is a promise that the region can truly make, in reply to a request.
pub spec fn Region.can_promise(self, sent: Message, request: ToRegion) -> Bool {
  match sent {
    :to_region(_, :stored(from, stored)) =>
      from == @id and @catalog.has_reached(stored.show, stored.version)
    :to_index(field, :batch(batch)) => request is :scan(scan)
      and field == scan.field
      and batch.scan == scan
      and batch.from == @id
      and every earlier: Catalog {
        if @catalog.extends(earlier) { batch.covers_its_part_of(earlier) }
      }
    else => false
  }
}

// Says whether each write of the region's own that has gone since `before` lost to one of the
// records that arrived, and has a cleanup for each value that the winner lacks.
spec fn Region.has_cleaned_up(self, before: Region, arrived: [Record], out: Outbox) -> Bool {
  every show: Text {
    if before.catalog.get(show) is some(loser)
        and loser.version.author == @id
        and not identical(@catalog.get(show), some(loser)) {
      any winner in arrived {
        winner.show == show and winner.version > loser.version and has_cleanups(out, loser, winner)
      }
    }
  }
}

spec fn has_cleanups(out: Outbox, loser: Record, winner: Record) -> Bool {
  every field: Field, value: Text {
    if loser.matches(field, value) and not winner.matches(field, value) {
      out.has_update(field, value, winner.show, winner.version)
    }
  }
}

// Replaces a show's page, and returns the version of this edit.
pub fn Region.write(
  edit self,
  show: Str,
  take page: Frozen<Page>,
  edit out: Outbox,
  is_catchup_on: Bool = false,
) -> ignorable Version {
  claim result.author == @id and not (old @catalog).has_reached(show, result)
  claim identical(@catalog.get(show), some(Record { show, version: result, page: old page }))
  claim every history: History {
    if (old self).is_true_to(history, old out)
        and history.has(Record { show, version: result, page: old page }) {
      @is_true_to(history, out)
    }
  }

  // Each index is told about every value that the page has now, or had before.
  claim every field: Field, value: Text {
    if Record { show, version: result, page: old page }.matches(field, value)
        or ((old @catalog).get(show) is some(previous) and previous.matches(field, value)) {
      out.has_update(field, value, show, result)
    }
  }

  // It will resend this edit to each other region, along with all that it was resending before.
  claim every peer in 0..@region_count { peer == @id or @will_resend(peer, show) }
  claim every peer: RegionId, other: Text {
    if (old self).will_resend(peer, other) { @will_resend(peer, other) }
  }

  // With catch-up on it owes the show to both indexes. No other debt comes or goes.
  claim every field: Field, other: Text {
    @owes_index(field, other)
      == ((old self).owes_index(field, other) or (is_catchup_on and other == show))
  }

  claim out.adds_no_promise_to(old out)

  record = Record { show, version: @catalog.next_version(show, @id), page }
  for field in Field.all { @tell_index(record, field, edit out) }
  @save(record, adds_debts: is_catchup_on)
  @replicate(record, edit out)
  record.version
}

pub fn Region.receive(edit self, message: ToRegion, edit out: Outbox) {
  claim every history: History {
    if (old self).is_true_to(history, old out) and message.is_true_to(history) {
      @is_true_to(history, out)
    }
  }

  // However a record arrives, a write of the region's own that it beats gets its cleanups.
  claim match message {
    :replicate(_, record) => @has_cleaned_up(old self, [record], out)
    :fetched(_, records) => @has_cleaned_up(old self, records, out)
    else => identical(@catalog, old @catalog)
  }

  // It only stops sending a record once the peer has confirmed that version or a newer one.
  claim every peer: RegionId, show: Text {
    if (old self).will_resend(peer, show) and not @will_resend(peer, show) {
      message is :stored(from, stored)
        and from == peer
        and stored.show == show
        and @catalog.get(show) is some(held)
        and stored.version >= held.version
    }
  }

  // A debt ends exactly when its index confirms the version that the region has, or has swept
  // that one or a newer one.
  claim every field: Field, show: Text {
    @owes_index(field, show)
      == ((old self).owes_index(field, show)
        and not (@catalog.get(show) is some(held) and message.pays(field, held)))
  }

  claim if (old out).has_no_promise() {
    every sent in out.messages { not sent.is_promise() or @can_promise(sent, message) }
  }

  match message {
    :replicate(from, record) => {
      @store(record, edit out)
      out.to_region(from, :stored(@id, record.show_version()))
    }
    :stored(from, stored) => {
      // A late confirmation of an earlier edit says nothing about the current one.
      if stored.version >= @saved(stored.show).version { @unconfirmed.remove(from, stored.show) }
    }
    :hits(id, hits) => @receive_hits(id, hits, edit out)
    :fetch(from, id, shows) =>
      out.to_region(from, :fetched(id, shows.map(show => copy @saved(show))))
    :fetched(id, records) => @receive_fetched(id, records, edit out)
    :scan(scan) => out.to_index(scan.field, :batch(Frozen.of(@read_batch(scan))))
    :caught_up(field, repaired) => @debts.to(field).confirm(repaired)
    :news(field, shows) => @debts.to(field).end_swept(shows.value)
  }
}

// Sends again whatever hasn't been answered.
pub fn Region.retry(edit self, now: Int, edit out: Outbox) {
  claim @has_same_debts(old self)
  claim out.adds_no_promise_to(old out)
  claim every history: History {
    if (old self).is_true_to(history, old out) { @is_true_to(history, out) }
  }

  @resend_edits(edit out)
  if not @debts.is_empty() {
    for field in Field.all { @send_debts(field, edit out) }
  }

  @retry_lookups(now, edit out)
}

// Forgets what isn't on disk.
pub fn Region.crash(edit self, edit out: Outbox) {
  claim @has_same_debts(old self)
  claim out.adds_no_promise_to(old out)
  claim every history: History {
    if (old self).is_true_to(history, old out) { @is_true_to(history, out) }
  }

  for _, lookup in @lookups { out.events.push(:lookup_failed(@id, lookup.term, :crashed)) }
  @lookups.clear()
}

pub fn Region.is_idle(self) -> Bool {
  claim if result {
    every peer: RegionId, show: Text { not @will_resend(peer, show) }
  }

  claim if result {
    every field: Field, show: Text { not @owes_index(field, show) }
  }

  not @has_lookups() and @unconfirmed.is_empty() and @debts.is_empty()
}

// Sends an index the updates for an edit that's about to replace the region's record.
fn Region.tell_index(self, record: Record, field: Field, edit out: Outbox) {
  claim every value: Text {
    if record.matches(field, value)
        or (@catalog.get(record.show) is some(previous) and previous.matches(field, value)) {
      out.has_update(field, value, record.show, record.version)
    }
  }

  claim out.keeps_updates_of(old out)
  claim out.adds_no_promise_to(old out)
  claim every history: History {
    if (old out).is_true_to(history) and history.has(record) { out.is_true_to(history) }
  }

  var updates = record.values(field).map(value => Update.from_record(record, field, value))
  if @catalog.get(record.show) is some(previous) { updates += cleanups(previous, record, field) }
  send_updates(field, :new_edit, updates, edit out)
}

fn Region.replicate(edit self, record: Record, edit out: Outbox) {
  claim every peer in 0..@region_count { peer == @id or @will_resend(peer, record.show) }
  claim every peer: RegionId, show: Text {
    if (old self).will_resend(peer, show) { @will_resend(peer, show) }
  }

  claim out.keeps_updates_of(old out)
  claim out.adds_no_promise_to(old out)
  claim every history: History {
    if (old out).is_true_to(history) and history.has(record) { out.is_true_to(history) }
  }

  for peer in 0..@region_count {
    if peer == @id { continue }
    @unconfirmed.add(peer, record.show)
    out.to_region(peer, :replicate(@id, record))
  }
}

fn Region.resend_edits(edit self, edit out: Outbox) {
  @unconfirmed.take_turn((peer, show) => {
    out.to_region(peer, :replicate(@id, @catalog.records[show]))
  })
}

fn Region.send_debts(edit self, field: Field, edit out: Outbox) {
  claim identical(self, Region { ..old self, debts: @debts }) and @has_same_debts(old self)
  claim out.adds_no_promise_to(old out)
  claim every history: History {
    if (old self).is_true_to(history, old out) { @is_true_to(history, out) }
  }

  for record in @debts.to(field).take_turn() { out.to_index(field, :catch_up(@id, record)) }
}

fn Region.saved(self, show: Str) -> read Record {
  @catalog.get(show) else panic("a region never loses a record that it has spoken of")
}

// A catalog only adds shows at its end, so a position stays valid from one batch to the next.
fn Region.read_batch(self, scan: Scan) -> Batch {
  claim result.from == @id and result.scan == scan
  claim every record in result.records { identical(@catalog.get(record.show), some(record)) }
  claim every earlier: Catalog {
    if @catalog.extends(earlier) { result.covers_its_part_of(earlier) }
  }

  // A sweep gets further with each batch, and is told when it has reached the end.
  claim result.is_last or result.records.size == batch_size
  claim result.is_last == (scan.start + result.records.size == @catalog.records.size)

  // It names exactly those of the records that it owes the index that's asking.
  claim every show: Text, version: Version {
    result.owed.has(ShowVersion { show, version })
      == (@owes_index(scan.field, show)
        and any record in result.records { record.show == show and record.version == version })
  }

  all = @catalog.records
  end = min(scan.start + batch_size, all.size)
  records = List.filled_by(end - scan.start, at => copy all.value_at(scan.start + at))
  owed = versions_of(records.filter(record => @debts.to(scan.field).records.has(record.show)))
  Batch { from: @id, scan, records, is_last: end == all.size, owed }
}

// Keeps another region's record if it wins. Its author may never have seen the write that it beats,
// so each region clears the entries of its own losing writes.
fn Region.store(edit self, record: Record, edit out: Outbox) {
  claim @catalog.has_reached(record.show, record.version)
  claim @has_same_debts(old self)
  claim every show: Text {
    identical(
      @catalog.get(show),
      if show == record.show and not (old @catalog).has_reached(show, record.version) {
        some(record)
      } else {
        (old @catalog).get(show)
      },
    )
  }

  // If its own write loses, each value that only the loser had gets a cleanup.
  claim if (old @catalog).get(record.show) is some(loser)
      and loser.version.author == @id
      and loser.version < record.version {
    has_cleanups(out, loser, record)
  }

  claim out.keeps_updates_of(old out)
  claim out.adds_no_promise_to(old out)
  claim every history: History {
    if (old self).is_true_to(history, old out) and history.has(record) { @is_true_to(history, out) }
  }

  if @catalog.has_reached(record.show, record.version) { return }
  if @catalog.get(record.show) is some(loser) and loser.version.author == @id {
    for field in Field.all {
      send_updates(field, :lost_write, cleanups(loser, record, field), edit out)
    }
  }

  @save(record, adds_debts: false)
}

// Saves a record that wins. If its show is owed already, this is the record that's owed from now
// on.
fn Region.save(edit self, record: Record, adds_debts: Bool) {
  proved require not @catalog.has_reached(record.show, record.version)
  claim every field: Field, show: Text {
    @owes_index(field, show)
      == ((old self).owes_index(field, show) or (adds_debts and show == record.show))
  }

  @catalog.merge(record)
  for at, each_field in Field.all {
    invariant every field: Field, show: Text {
      identical(
        @debts.to(field).records.get(show),
        if Int(field) < at
            and show == record.show
            and (adds_debts or (old self).owes_index(field, show)) {
          some(record)
        } else {
          (old @debts).to(field).records.get(show)
        },
      )
    }

    edit debts = @debts.to(each_field)
    if adds_debts or debts.records.has(record.show) { debts.owe(record) }
  }
}

// The cleanups for the values that only the loser has. They carry the winner's version.
fn cleanups(loser: Record, winner: Record, field: Field) -> List<Update> {
  claim every value: Text {
    if loser.matches(field, value) and not winner.matches(field, value) {
      result.has(Update.from_record(winner, field, value))
    }
  }

  claim every history: History {
    if history.has(winner) {
      every update in result { update.is_true_to(history, field) }
    }
  }

  dropped = loser.values(field).difference(winner.values(field))
  dropped.map(value => Update.from_record(winner, field, value))
}

fn send_updates(field: Field, cause: Cause, take updates: List<Update>, edit out: Outbox) {
  if not updates.is_empty() { out.to_index(field, :update(cause, updates)) }
}
