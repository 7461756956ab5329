// An index from one field's values to shows. Each entry has the version of the record that it came
// from, so that updates can arrive late, twice or in any order.
import ./entries { Entries, Slot }
import ./history { History }
import ./records { Catalog, Field, Record, ShowVersion, Version }

part repair

// What one version of a show's record says about one value. An entry that isn't live is a
// tombstone, which keeps an older update from bringing the entry back.
pub data Entry { version: Version, is_live: Bool }

// An update whose entry isn't live is a cleanup. Other modules can only make one from a record.
pub type Update { pub readonly value: Text, pub readonly show: Text, pub readonly entry: Entry }

pub fn Update.from_record(record: Record, field: Field, value: Str) -> Update {
  claim result.value == value and result.show == record.show
  claim result.entry == Entry { version: record.version, is_live: record.matches(field, value) }

  entry = Entry { version: record.version, is_live: record.matches(field, value) }
  Update { value, show: record.show, entry }
}

// Says whether the update agrees with the record that was saved at its version.
pub spec fn Update.is_true_to(self, history: History, field: Field) -> Bool {
  history.says(@show, @entry.version, field, @value) == some(@entry.is_live)
}

pub spec fn names_each_show_once(hits: [ShowVersion]) -> Bool {
  every later in 0..hits.size, earlier in 0..later { hits[earlier].show != hits[later].show }
}

// An index's reply to a query, with a hit for each live entry. The type carries its rule across the
// network.
pub type Hits { pub readonly list: List<ShowVersion> }
  claim names_each_show_once(@list)

pub fn Hits.new(take list: List<ShowVersion>) -> Hits {
  proved require names_each_show_once(list)

  Hits { list }
}

// What an update did to the live entries.
pub type Outcome =
  | added
  | cleared
  | kept_newer(Version)  // A cleanup came too late for this live entry.
  | unchanged

pub type Index {
  pub readonly field: Field,
  entries: Entries = Entries(),
  // The version at which a sweep or a catch-up last repaired each show. It stands in for that
  // show's tombstones.
  repaired: Map<Text, Version> = Map(),
}

pub fn Index.new(field: Field) -> Index { Index { field } }

pub fn Index.entry(self, value: Str, show: Str) -> Entry? { @entries.get(value, show) }

pub fn Index.lists(self, value: Str, show: Str) -> Bool {
  @entry(value, show) is some(entry) and entry.is_live
}

// Says whether the index already knows about this version or a newer one.
pub fn Index.is_past(self, value: Str, show: Str, version: Version) -> Bool {
  (@entry(value, show) is some(entry) and entry.version >= version)
    or (@repaired.get(show) is some(repaired) and repaired >= version)
}

// Says whether a sweep or a catch-up has repaired the show from this version or a newer one.
pub spec fn Index.has_repaired(self, show: Text, version: Version) -> Bool {
  @repaired.get(show) is some(repaired) and repaired >= version
}

// Says whether each entry agrees with the record of its version, and whether each show that was
// repaired has just that record's entries, apart from what newer edits have put there.
pub spec fn Index.is_true_to(self, history: History) -> Bool {
  every value: Text, show: Text {
    match @entry(value, show) {
      some(entry) => history.says(show, entry.version, @field, value) == some(entry.is_live)
        and if @repaired.get(show) is some(repaired) {
          entry.version > repaired or (entry.version == repaired and entry.is_live)
        }
      none => if @repaired.get(show) is some(repaired) {
        history.says(show, repaired, @field, value) == some(false)
      }
    }
  }
}

// Says whether the index has forgotten none of the versions that an earlier one knew about.
pub spec fn Index.follows(self, earlier: Index) -> Bool {
  @field == earlier.field
    and (every show, version in earlier.repaired { @has_repaired(show, version) })
    and every value: Text, show: Text {
      if earlier.entry(value, show) is some(entry) { @is_past(value, show, entry.version) }
    }
}

// A show that was repaired is listed under each value that no edit from then on has lacked.
pub proof fn Index.lists_what_it_repaired(
  self,
  history: History,
  value: Text,
  show: Text,
  since: Version,
) {
  require @is_true_to(history)
  require every version: Version {
    version < since or history.says(show, version, @field, value) != some(false)
  }

  claim if @has_repaired(show, since) { @lists(value, show) }
}

pub fn Index.has_same_entries(self, other: Index) -> Bool { @entries.is_same_as(other.entries) }

pub fn Index.hits(self, value: Str) -> List<ShowVersion> {
  claim never panics
  claim names_each_show_once(result)
  claim every hit in result {
    @entry(value, hit.show) == Entry { version: hit.version, is_live: true }
  }

  claim every show: Text {
    if @lists(value, show) {
      any hit in result { hit.show == show }
    }
  }

  @entries.hits(value)
}

// What someone who only compared the index before and after would say that an update did.
pub spec fn outcome_of(update: Update, before: Index, after: Index) -> Outcome {
  was_listed = before.lists(update.value, update.show)
  match after.entry(update.value, update.show) {
    some(held) if held.is_live => if not was_listed {
      :added
    } else if update.entry.is_live {
      :unchanged
    } else {
      :kept_newer(held.version)
    }
    else => if was_listed { :cleared } else { :unchanged }
  }
}

pub fn Index.apply(edit self, update: Update) -> ignorable Outcome {
  // An update takes effect unless it's late, and changes only its own entry.
  claim if (old self).is_past(update.value, update.show, update.entry.version) {
    identical(self, old self)
  } else {
    @entry(update.value, update.show) == update.entry
  }

  claim every value: Text, show: Text {
    (value == update.value and show == update.show)
      or @entry(value, show) == (old self).entry(value, show)
  }

  // A late cleanup never removes a newer entry, and a late addition never undoes a newer cleanup.
  claim every value: Text, show: Text {
    if (old self).entry(value, show) is some(held) and held.version >= update.entry.version {
      @entry(value, show) == held
    }
  }

  // The outcome says what happened to the live entry, since that's what gets printed.
  claim result == outcome_of(update, old self, self)

  claim @follows(old self)
  claim every history: History {
    if (old self).is_true_to(history) and update.is_true_to(history, @field) {
      @is_true_to(history)
    }
  }

  Update { value, show, entry } = update
  if @is_past(value, show, entry.version) {
    if not entry.is_live and @entry(value, show) is some(held) and held.is_live {
      return :kept_newer(held.version)
    }

    return :unchanged
  }

  was_listed = @lists(value, show)
  @entries.put(value, show, entry)
  if was_listed == entry.is_live { :unchanged } else if entry.is_live { :added } else { :cleared }
}
