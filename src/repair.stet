// Repairs an index from the winning records that a sweep has gathered, or from one that a region
// has sent. Edits go on meanwhile, so the index may know of newer versions than those, and what it
// has from them is left alone.
part of index

pub type Fault = stray | missing

// The version is that of the winning record.
pub data Repair { fault: Fault, value: Text, show: Text, version: Version }

// What an index that's built from just these records has for a value and a show.
pub spec fn rebuilt_entry(winners: Catalog, field: Field, value: Str, show: Str) -> Entry? {
  record = try winners.get(show)
  if record.matches(field, value) { Entry { version: record.version, is_live: true } } else { none }
}

// Says whether the records include every edit that the index has heard of, or one that beats it.
pub spec fn Index.is_covered_by(self, winners: Catalog) -> Bool {
  (every value: Text, show: Text {
    if @entry(value, show) is some(entry) { winners.has_reached(show, entry.version) }
  }) and (every show, version in @repaired { winners.has_reached(show, version) })
}

// Returns the stray entries that it removed and the missing ones that it added.
pub fn Index.repair(edit self, winners: Catalog) -> List<Repair> {
  // The index ends up exactly as if it were rebuilt, with the same versions and no tombstones.
  claim if (old self).is_covered_by(winners) {
    every value: Text, show: Text {
      @entry(value, show) == rebuilt_entry(winners, @field, value, show)
    }
  }

  // A sweep that's been overtaken by an edit never removes that edit's entry or its tombstone.
  claim every value: Text, show: Text {
    if (old self).entry(value, show) is some(held) and not winners.has_reached(show, held.version) {
      @entry(value, show) == held
    }
  }

  // Although tombstones are dropped, an update that was too late before is still too late, and so
  // is any that's no newer than the winning record. No other update is.
  claim every value: Text, show: Text, version: Version {
    @is_past(value, show, version)
      == ((old self).is_past(value, show, version) or winners.has_reached(show, version))
  }

  claim @field == old @field
  claim @follows(old self)
  claim every show, record in winners.records { @has_repaired(show, record.version) }
  claim every history: History {
    if (old self).is_true_to(history) and history.has_all(winners) { @is_true_to(history) }
  }

  claim reports_changes(result, old self, self) and has_winning_versions(result, winners)

  repairs = @repair_slots(@entries.slots() + slots_wanted(winners, @field), winners)
  @mark_repaired(winners)
  repairs
}

// Repairs one show, as a sweep that found just this record would.
pub fn Index.catch_up(edit self, record: Record) -> List<Repair> {
  // It leaves other shows alone, and all that newer edits have put there.
  claim every value: Text, show: Text {
    if show != record.show or (old self).is_ahead(value, show, record.version) {
      @entry(value, show) == (old self).entry(value, show)
    }
  }

  // Otherwise the show has just this record's entries, and no tombstones.
  claim every value: Text {
    if not (old self).is_ahead(value, record.show, record.version) {
      @entry(value, record.show)
        == if record.matches(@field, value) {
          some(Entry { version: record.version, is_live: true })
        } else {
          none
        }
    }
  }

  claim every value: Text, show: Text, version: Version {
    @is_past(value, show, version)
      == ((old self).is_past(value, show, version)
        or (show == record.show and record.version >= version))
  }

  claim @follows(old self) and @has_repaired(record.show, record.version)
  claim every history: History {
    if (old self).is_true_to(history) and history.has(record) { @is_true_to(history) }
  }

  claim reports_changes(result, old self, self)
  claim every repair in result { repair.version == record.version }

  var winners = Catalog()
  winners.merge(record)
  @entries.start_keeping_values_by_show()
  repairs = @repair_slots(@entries.slots_of(record.show) + slots_wanted(winners, @field), winners)
  @mark_repaired(winners)
  repairs
}

// Says whether the repairs are exactly the entries that came or went, once each.
spec fn reports_changes(repairs: [Repair], before: Index, after: Index) -> Bool {
  (every repair in repairs { repair.is_change(before, after) })
    and has_no_repeats(repairs)
    and every value: Text, show: Text {
      if after.lists(value, show) != before.lists(value, show) {
        any repair in repairs { repair.value == value and repair.show == show }
      }
    }
}

spec fn Repair.is_change(self, before: Index, after: Index) -> Bool {
  before.lists(@value, @show) == (@fault == :stray)
    and after.lists(@value, @show) == (@fault == :missing)
}

spec fn has_winning_versions(repairs: [Repair], winners: Catalog) -> Bool {
  every repair in repairs { winners.get(repair.show)?.version == repair.version }
}

spec fn has_no_repeats(repairs: [Repair]) -> Bool {
  every later in 0..repairs.size, earlier in 0..later {
    repairs[earlier].value != repairs[later].value or repairs[earlier].show != repairs[later].show
  }
}

// What a repair leaves in one slot.
spec fn Index.repaired_entry(self, winners: Catalog, value: Str, show: Str) -> Entry? {
  if winners.get(show) is some(record) and not @is_ahead(value, show, record.version) {
    rebuilt_entry(winners, @field, value, show)
  } else {
    @entry(value, show)
  }
}

// Says whether the index has heard of an edit that beats this version.
fn Index.is_ahead(self, value: Str, show: Str, version: Version) -> Bool {
  (@entry(value, show) is some(entry) and entry.version > version)
    or (@repaired.get(show) is some(repaired) and repaired > version)
}

// A slot may be listed twice, and the second visit changes nothing.
fn Index.repair_slots(edit self, slots: [Slot], winners: Catalog) -> List<Repair> {
  claim @field == old @field and identical(@repaired, old @repaired)
  claim every value: Text, show: Text {
    @entry(value, show)
      == if slots.has(Slot { value, show }) {
        (old self).repaired_entry(winners, value, show)
      } else {
        (old self).entry(value, show)
      }
  }

  claim reports_changes(result, old self, self) and has_winning_versions(result, winners)

  var repairs = List<Repair>()
  for at, slot in slots {
    invariant @field == old @field and identical(@repaired, old @repaired)
    invariant every value: Text, show: Text {
      @entry(value, show)
        == if slots[..at].has(Slot { value, show }) {
          (old self).repaired_entry(winners, value, show)
        } else {
          (old self).entry(value, show)
        }
    }

    invariant reports_changes(repairs, old self, self) and has_winning_versions(repairs, winners)

    if @repair_slot(slot, winners) is some(repair) { repairs.push(repair) }
  }

  repairs
}

fn Index.repair_slot(edit self, slot: Slot, winners: Catalog) -> Repair? {
  claim @field == old @field and identical(@repaired, old @repaired)
  claim @entry(slot.value, slot.show) == (old self).repaired_entry(winners, slot.value, slot.show)
  claim every value: Text, show: Text {
    slot == Slot { value, show } or @entry(value, show) == (old self).entry(value, show)
  }

  claim match result {
    some(repair) => repair.value == slot.value
      and repair.show == slot.show
      and repair.is_change(old self, self)
      and has_winning_versions([repair], winners)
    none => @lists(slot.value, slot.show) == (old self).lists(slot.value, slot.show)
  }

  Slot { value, show } = slot
  record = try winners.get(show)
  version = record.version
  if @is_ahead(value, show, version) { return none }
  was_listed = @lists(value, show)
  belongs = record.matches(@field, value)
  if belongs {
    @entries.put(value, show, Entry { version, is_live: true })
  } else {
    @entries.drop(value, show)
  }

  if belongs == was_listed { return none }
  Repair { fault: if belongs { :missing } else { :stray }, value, show, version }
}

fn Index.mark_repaired(edit self, winners: Catalog) {
  claim @field == old @field and identical(@entries, old @entries)
  claim every show, version in old @repaired {
    @repaired.get(show) is some(repaired) and repaired >= version
  }

  claim every show, record in winners.records {
    @repaired.get(show) is some(repaired) and repaired >= record.version
  }

  claim every show, version in @repaired {
    (old @repaired).get(show) == version or winners.has_reached(show, version)
  }

  for show, record in winners.records {
    if @repaired.get(show) is some(repaired) and repaired > record.version { continue }
    @repaired[show] = record.version
  }
}

fn slots_wanted(winners: Catalog, field: Field) -> List<Slot> {
  claim every value: Text, show: Text {
    if rebuilt_entry(winners, field, value, show) is not none { result.has(Slot { value, show }) }
  }

  var slots = List<Slot>()
  for show, record in winners.records {
    invariant every value: Text, done: Text {
      if not _rest.has(done) and rebuilt_entry(winners, field, value, done) is not none {
        slots.has(Slot { value, show: done })
      }
    }

    slots.append(record.values(field).map(value => Slot { value, show }))
  }

  slots
}
