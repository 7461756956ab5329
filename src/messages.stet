// What nodes send each other. Any message may be lost, repeated, delayed or overtaken.
import ./events { Cause, Event }
import ./history { History }
import ./index { Hits, Update }
import ./records { Catalog, Field, Record, RegionId, ShowVersion, Version }

// The most records in one batch of a sweep, and the most that a region resends to one node at a
// retry. It doesn't limit `:fetched`, which has every record that a lookup asked for.
pub const batch_size = 64

// Each region keeps all the records, and each index lives on a node of its own.
pub type NodeId = region(RegionId) | index(Field)

// A node never uses one of these twice, even after a crash.
pub type LookupId = Int
pub type SweepId = Int

pub type Message = to_region(RegionId, ToRegion) | to_index(Field, ToIndex)

pub type ToRegion =
  | replicate(from: RegionId, Record)
  | stored(from: RegionId, ShowVersion)  // The sender has this version or a newer one.
  | hits(LookupId, Hits)
  | fetch(from: RegionId, LookupId, shows: List<Text>)
  | fetched(LookupId, List<Record>)
  | scan(Scan)
  | caught_up(Field, ShowVersion)           // The index has repaired the show from this version.
  | news(Field, Frozen<List<ShowVersion>>)  // The same, for each show of a finished sweep.

pub type ToIndex =
  | update(Cause, List<Update>)
  | query(from: RegionId, LookupId, value: Text)
  | batch(Frozen<Batch>)  // Kept apart, since every message takes the room of the largest.
  | catch_up(from: RegionId, Record)

// Asks a region for its records from a position on.
pub data Scan { field: Field, sweep: SweepId, start: Size }

pub data Batch {
  from: RegionId,
  scan: Scan,
  records: List<Record>,
  is_last: Bool,
  // Those of the records that the region owes this index. A sweep only asks whether there are any,
  // but they also decide which batches a held link takes for copies, and so a seed's later faults.
  owed: List<ShowVersion> = [],
}

// Says whether the batch has what the catalog has at its positions, or newer records of those
// shows, and is only called the last if the catalog has no more.
pub spec fn Batch.covers_its_part_of(self, catalog: Catalog) -> Bool {
  end = @scan.start + @records.size
  (if @is_last { end >= catalog.records.size })
    and every at in @scan.start..min(end, catalog.records.size) {
      @records[at - @scan.start].show == catalog.records.value_at(at).show
        and @records[at - @scan.start].version >= catalog.records.value_at(at).version
    }
}

pub fn Message.recipient(self) -> NodeId {
  match self {
    :to_region(id, _) => :region(id)
    :to_index(field, _) => :index(field)
  }
}

// Tells a message from the others to the same node. It names each record by its show and version,
// which only one edit has, so comparing two takes no longer for a larger page.
pub type MessageKey =
  | replicate(RegionId, ShowVersion)
  | stored(RegionId, ShowVersion)
  | hits(LookupId, List<ShowVersion>)
  | fetch(RegionId, LookupId, List<Text>)
  | fetched(LookupId, List<ShowVersion>)
  | scan(Scan)
  | caught_up(Field, ShowVersion)
  | news(Field, List<ShowVersion>)
  | update(Cause, List<Update>)
  | query(RegionId, LookupId, Text)
  | batch(RegionId, Scan, List<ShowVersion>, is_last: Bool, owed: List<ShowVersion>)
  | catch_up(RegionId, ShowVersion)

pub fn Message.key(self) -> MessageKey {
  match self {
    :to_region(_, :replicate(from, record)) => :replicate(from, record.show_version())
    :to_region(_, :stored(from, stored)) => :stored(from, stored)
    :to_region(_, :hits(id, hits)) => :hits(id, hits.list)
    :to_region(_, :fetch(from, id, shows)) => :fetch(from, id, shows)
    :to_region(_, :fetched(id, records)) => :fetched(id, versions_of(records))
    :to_region(_, :scan(scan)) => :scan(scan)
    :to_region(_, :caught_up(field, repaired)) => :caught_up(field, repaired)
    :to_region(_, :news(field, shows)) => :news(field, shows.value)
    :to_index(_, :update(cause, updates)) => :update(cause, updates)
    :to_index(_, :query(from, id, value)) => :query(from, id, value)
    :to_index(_, :batch(batch)) =>
      :batch(batch.from, batch.scan, versions_of(batch.records), batch.is_last, batch.owed)
    :to_index(_, :catch_up(from, record)) => :catch_up(from, record.show_version())
  }
}

pub fn versions_of(records: [Record]) -> List<ShowVersion> {
  records.map(record => record.show_version())
}

// A key leaves out nothing that could make two messages differ.
pub proof fn same_key_is_copy(one: Message, other: Message) {
  require one.recipient() == other.recipient(), one.key() == other.key()
  claim one.is_copy_of(other)
}

// Says whether each record in the message was really saved, and each update agrees with one.
pub spec fn Message.is_true_to(self, history: History) -> Bool {
  match self {
    :to_region(_, content) => content.is_true_to(history)
    :to_index(field, content) => content.is_true_to(history, field)
  }
}

pub spec fn ToRegion.is_true_to(self, history: History) -> Bool {
  match self {
    :replicate(_, record) => history.has(record)
    :fetched(_, records) => every record in records { history.has(record) }
    :stored(_, _) | :hits(_, _) | :fetch(_, _, _) | :scan(_) | :caught_up(_, _) | :news(_, _) =>
      true
  }
}

pub spec fn ToIndex.is_true_to(self, history: History, field: Field) -> Bool {
  match self {
    :update(_, updates) => every update in updates { update.is_true_to(history, field) }
    :batch(batch) => every record in batch.records { history.has(record) }
    :catch_up(_, record) => history.has(record)
    :query(_, _, _) => true
  }
}

// Says whether the two are the same message, given that both come from edits that were saved.
pub spec fn Message.is_copy_of(self, other: Message) -> Bool {
  every history: History {
    if @is_true_to(history) and other.is_true_to(history) { identical(self, other) }
  }
}

// Says whether the message tells that this index has no more need of the record.
pub spec fn ToRegion.pays(self, field: Field, owed: Record) -> Bool {
  match self {
    :caught_up(from, repaired) =>
      from == field and repaired.show == owed.show and repaired.version == owed.version
    :news(from, shows) => from == field
      and any swept in shows.value { swept.show == owed.show and swept.version >= owed.version }
    else => false
  }
}

// Says whether the message tells how far its sender has got, which its recipient then relies on.
pub spec fn Message.is_promise(self) -> Bool {
  self is :to_region(_, :stored(_, _) | :scan(_) | :caught_up(_, _) | :news(_, _))
    | :to_index(_, :batch(_))
}

// What a node has to send and report after one step. It saves its data first, so a crash can lose
// the messages and leave the data changed.
pub data Outbox { messages: List<Message> = [], events: List<Event> = [] }

pub spec fn Outbox.is_true_to(self, history: History) -> Bool {
  (every message in @messages { message.is_true_to(history) })
    and every event in @events { event.is_true_to(history) }
}

pub spec fn Outbox.has_update(
  self,
  field: Field,
  value: Text,
  show: Text,
  version: Version,
) -> Bool {
  any message in @messages {
    message is :to_index(recipient, :update(_, updates))
      and recipient == field
      and any update in updates {
        update.value == value and update.show == show and update.entry.version == version
      }
  }
}

pub spec fn Outbox.keeps_updates_of(self, earlier: Outbox) -> Bool {
  every field: Field, value: Text, show: Text, version: Version {
    if earlier.has_update(field, value, show, version) { @has_update(field, value, show, version) }
  }
}

pub spec fn Outbox.has_no_promise(self) -> Bool {
  every message in @messages { not message.is_promise() }
}

// Each message has to be proved sound before it goes on the network (`Nodes.is_sound`). For most,
// it's enough that they agree with the history, but a promise must also be true of its sender. So a
// step that makes no promise claims this, which spares it that proof. A step that does make one
// claims that its node `can_promise` it. Every step begins with an empty outbox.
pub spec fn Outbox.adds_no_promise_to(self, earlier: Outbox) -> Bool {
  if earlier.has_no_promise() { @has_no_promise() }
}

pub fn Outbox.to_region(edit self, id: RegionId, take message: ToRegion) {
  @messages.push(:to_region(id, message))
}

pub fn Outbox.to_index(edit self, field: Field, take message: ToIndex) {
  @messages.push(:to_index(field, message))
}
