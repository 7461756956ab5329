// Stores an index's entries, and finds them by value or by show. The index decides what they are.
import ./groups { Groups }
import ./index { Entry }
import ./listing { Listing }
import ./records { ShowVersion }

// Where an entry is, or could be.
pub data Slot { value: Text, show: Text }

pub type Entries {
  pub readonly by_value: Map<Text, Listing> = Map(),
  // A speed-up, so that a catch-up needn't go through the other shows. It's only kept from the
  // first catch-up on, since it slows sweeps down.
  values_by_show: Groups? = none,
}
  claim if @values_by_show is some(values) {
    every value: Text, show: Text {
      if @by_value.get(value) is some(listing) and listing.by_show.has(show) {
        values.has(show, value)
      }
    }
  }

pub fn Entries.new() -> Entries { Entries {} }

pub fn Entries.get(self, value: Str, show: Str) -> Entry? {
  listing = try @by_value.get(value)
  try listing.by_show.get(show)
}

pub fn Entries.put(edit self, value: Str, show: Str, entry: Entry) {
  @by_value.get_or_insert(value, Listing()).put(show, entry)
  if edit @values_by_show is some(values) { values.add(show, value) }
}

pub fn Entries.drop(edit self, value: Str, show: Str) {
  edit listing = @by_value.get(value) else return
  listing.drop(show)
  if listing.by_show.is_empty() { @by_value.swap_remove(value) }
  if edit @values_by_show is some(values) { values.remove(show, value) }
}

pub fn Entries.start_keeping_values_by_show(edit self) {
  claim @keeps_values_by_show() and identical(@by_value, old @by_value)

  if @values_by_show is none { @values_by_show = group_by_show(@slots()) }
}

pub spec fn Entries.keeps_values_by_show(self) -> Bool { @values_by_show is not none }

pub fn Entries.hits(self, value: Str) -> List<ShowVersion> {
  listing = @by_value.get(value) else return []
  listing.hits()
}

// Unlike `==`, this ignores which speed-ups are being kept.
pub fn Entries.is_same_as(self, other: Entries) -> Bool {
  @by_value.size == other.by_value.size and @by_value.all((value, listing) => {
    other.by_value.get(value) is some(theirs) and theirs.by_show == listing.by_show
  })
}

pub fn Entries.slots(self) -> List<Slot> {
  claim every value: Text, show: Text {
    if @get(value, show) is not none { result.has(Slot { value, show }) }
  }

  var slots = List<Slot>()
  for value, listing in @by_value {
    for show, _ in listing.by_show { slots.push(Slot { value, show }) }
  }

  slots
}

pub fn Entries.slots_of(self, show: Str) -> List<Slot> {
  proved require @keeps_values_by_show()
  claim every value: Text {
    if @get(value, show) is not none { result.has(Slot { value, show }) }
  }

  values = @values_by_show else panic("the caller has started keeping them")
  values.get(show).map(value => Slot { value, show })
}

fn group_by_show(slots: [Slot]) -> Groups {
  claim every value: Text, show: Text {
    if slots.has(Slot { value, show }) { result.has(show, value) }
  }

  var values = Groups()
  for slot in slots { values.add(slot.show, slot.value) }
  values
}
