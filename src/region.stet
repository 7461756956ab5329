// A region's state, and the steps that it takes for an edit, a message, a retry or a crash. Each of
// its jobs has a part of its own:
// - replication: copying its edits to the other regions
// - updates: telling the indexes of its edits, and cleaning up after those that lose
// - owing: keeping and paying its debts to the indexes
// - batches: giving a sweep its records
// - lookups: asking an index, and checking the hits
import ./answer { Term }
import ./debts { Backlog }
import ./events { Cause }
import ./history { History }
import ./index { Hits, Update }
import ./messages { Batch, LookupId, Message, Outbox, Scan, ToRegion, batch_size, versions_of }
import ./records { Catalog, Field, Page, Record, RegionId, ShowVersion, Version }
import ./unconfirmed { Unconfirmed }

part replication, updates, owing, batches, lookups

// All but `lookups` is on disk, and survives a crash.
pub type Region {
  pub readonly id: RegionId,
  pub readonly region_count: Size,
  pub readonly catalog: Catalog = Catalog(),
  unconfirmed: Unconfirmed = Unconfirmed(),
  pub readonly debts: Backlog = Backlog(),
  lookups_begun: Int = 0,
  lookups: Map<LookupId, Lookup> = Map(),
}
  // What it owes is always its present record of the show.
  claim every field: Field {
    every show, record in @debts.to(field).records { identical(@catalog.get(show), some(record)) }
  }

  claim every method {
    @id == old @id and @region_count == old @region_count and @catalog.extends(old @catalog)
  }

pub fn Region.new(id: RegionId, region_count: Size) -> Region { Region { id, region_count } }

// Says whether all that the region holds, sends and answers comes from edits that were saved.
pub spec fn Region.is_true_to(self, history: History, out: Outbox) -> Bool {
  history.has_all(@catalog) and out.is_true_to(history)
}

// Says whether this is a promise that the region can truly make, in reply to a request.
pub spec fn Region.can_promise(self, sent: Message, request: ToRegion) -> Bool {
  match sent {
    :to_region(_, :stored(from, stored)) =>
      from == @id and @catalog.has_reached(stored.show, stored.version)
    :to_index(field, :batch(batch)) => request is :scan(scan)
      and field == scan.field
      and batch.scan == scan
      and batch.from == @id
      and every earlier: Catalog {
        if @catalog.extends(earlier) { batch.covers_its_part_of(earlier) }
      }
    else => false
  }
}

// Replaces a show's page, and returns the version of this edit.
pub fn Region.write(
  edit self,
  show: Str,
  take page: Frozen<Page>,
  edit out: Outbox,
  is_catchup_on: Bool = false,
) -> ignorable Version {
  claim result.author == @id and not (old @catalog).has_reached(show, result)
  claim identical(@catalog.get(show), some(Record { show, version: result, page: old page }))
  claim every history: History {
    if (old self).is_true_to(history, old out)
        and history.has(Record { show, version: result, page: old page }) {
      @is_true_to(history, out)
    }
  }

  // Each index is told about every value that the page has now, or had before.
  claim every field: Field, value: Text {
    if Record { show, version: result, page: old page }.matches(field, value)
        or ((old @catalog).get(show) is some(previous) and previous.matches(field, value)) {
      out.has_update(field, value, show, result)
    }
  }

  // It will resend this edit to each other region, along with all that it was resending before.
  claim every peer in 0..@region_count { peer == @id or @will_resend(peer, show) }
  claim every peer: RegionId, other: Text {
    if (old self).will_resend(peer, other) { @will_resend(peer, other) }
  }

  // With catch-up on it owes the show to both indexes. No other debt comes or goes.
  claim every field: Field, other: Text {
    @owes_index(field, other)
      == ((old self).owes_index(field, other) or (is_catchup_on and other == show))
  }

  claim out.adds_no_promise_to(old out)

  record = Record { show, version: @catalog.next_version(show, @id), page }
  for field in Field.all { @tell_index(record, field, edit out) }
  @save(record, adds_debts: is_catchup_on)
  @replicate(record, edit out)
  record.version
}

pub fn Region.receive(edit self, message: ToRegion, edit out: Outbox) {
  claim every history: History {
    if (old self).is_true_to(history, old out) and message.is_true_to(history) {
      @is_true_to(history, out)
    }
  }

  // However a record arrives, a write of the region's own that it beats gets its cleanups.
  claim match message {
    :replicate(_, record) => @has_cleaned_up(old self, [record], out)
    :fetched(_, records) => @has_cleaned_up(old self, records, out)
    else => identical(@catalog, old @catalog)
  }

  // It only stops sending a record once the peer has confirmed that version or a newer one.
  claim every peer: RegionId, show: Text {
    if (old self).will_resend(peer, show) and not @will_resend(peer, show) {
      message is :stored(from, stored)
        and from == peer
        and stored.show == show
        and @catalog.get(show) is some(held)
        and stored.version >= held.version
    }
  }

  // A debt ends exactly when its index confirms the version that the region has, or has swept
  // that one or a newer one.
  claim every field: Field, show: Text {
    @owes_index(field, show)
      == ((old self).owes_index(field, show)
        and not (@catalog.get(show) is some(held) and message.pays(field, held)))
  }

  claim if (old out).has_no_promise() {
    every sent in out.messages { not sent.is_promise() or @can_promise(sent, message) }
  }

  match message {
    :replicate(from, record) => {
      @store(record, edit out)
      out.to_region(from, :stored(@id, record.show_version()))
    }
    :stored(from, stored) => @receive_stored(from, stored)
    :hits(id, hits) => @receive_hits(id, hits, edit out)
    :fetch(from, id, shows) =>
      out.to_region(from, :fetched(id, shows.map(show => copy @saved(show))))
    :fetched(id, records) => @receive_fetched(id, records, edit out)
    :scan(scan) => out.to_index(scan.field, :batch(Frozen.of(@read_batch(scan))))
    :caught_up(field, repaired) => @debts.to(field).confirm(repaired)
    :news(field, shows) => @debts.to(field).end_swept(shows.value)
  }
}

// Sends again whatever hasn't been answered.
pub fn Region.retry(edit self, now: Int, edit out: Outbox) {
  claim @has_same_debts(old self)
  claim out.adds_no_promise_to(old out)
  claim every history: History {
    if (old self).is_true_to(history, old out) { @is_true_to(history, out) }
  }

  @resend_edits(edit out)
  if not @debts.is_empty() {
    for field in Field.all { @send_debts(field, edit out) }
  }

  @retry_lookups(now, edit out)
}

// Forgets what isn't on disk.
pub fn Region.crash(edit self, edit out: Outbox) {
  claim @has_same_debts(old self)
  claim out.adds_no_promise_to(old out)
  claim every history: History {
    if (old self).is_true_to(history, old out) { @is_true_to(history, out) }
  }

  for _, lookup in @lookups { out.events.push(:lookup_failed(@id, lookup.term, :crashed)) }
  @lookups.clear()
}

pub fn Region.is_idle(self) -> Bool {
  claim if result {
    every peer: RegionId, show: Text { not @will_resend(peer, show) }
  }

  claim if result {
    every field: Field, show: Text { not @owes_index(field, show) }
  }

  not @has_lookups() and @unconfirmed.is_empty() and @debts.is_empty()
}

fn Region.saved(self, show: Str) -> read Record {
  @catalog.get(show) else panic("a region never loses a record that it has spoken of")
}
