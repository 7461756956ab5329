// The shows that a region owes the indexes, each with the region's present record of it.
import ./groups { Groups }
import ./messages { batch_size }
import ./records { Field, Record, ShowVersion }
import ./turns { Turns }

// A region's debts to both indexes, in the order of Field.
pub type Backlog { by_field: [Debts; 2] = [Debts(:performer), Debts(:genre)] }
  claim every field: Field { @by_field[Int(field)].field == field }

pub fn Backlog.new() -> Backlog { Backlog {} }

pub fn Backlog.to(self, field: Field) -> edit Debts { @by_field[Int(field)] }

pub fn Backlog.is_empty(self) -> Bool { @by_field.all(debts => debts.records.is_empty()) }

// A region's debts to one index.
pub type Debts {
  pub readonly field: Field,
  pub readonly records: Map<Text, Record> = Map(),
  shows_by_value: Groups = Groups(),  // So that a lookup needn't go through the whole backlog.
  turns: Turns = Turns(),
}
  claim every show, record in @records { record.show == show }
  claim every value: Text, show: Text {
    @shows_by_value.has(value, show)
      == (@records.get(show) is some(record) and record.matches(@field, value))
  }
  claim every method { @field == old @field }

pub fn Debts.new(field: Field) -> Debts { Debts { field } }

// Owes the record, in place of any other of its show.
pub fn Debts.owe(edit self, record: Record) {
  claim every show: Text {
    identical(
      @records.get(show),
      if show == record.show { some(record) } else { (old @records).get(show) },
    )
  }

  if @records.put(record.show, record) is some(replaced) {
    ungroup(edit @shows_by_value, replaced, @field)
  }

  group(edit @shows_by_value, record, @field)
}

// A late confirmation of an earlier record says nothing about the present one.
pub fn Debts.confirm(edit self, repaired: ShowVersion) {
  claim every show: Text {
    if show == repaired.show
        and (old @records).get(show) is some(owed)
        and owed.version == repaired.version {
      not @records.has(show)
    } else {
      identical(@records.get(show), (old @records).get(show))
    }
  }

  if @records.get(repaired.show)?.version == repaired.version { @end(repaired.show) }
}

// Ends the debts that a sweep has covered. It may have found a record that beats the one that's
// owed, but if it only found an older one, the debt stays.
pub fn Debts.end_swept(edit self, shows: [ShowVersion]) {
  claim every show: Text {
    if (old @records).get(show) is some(owed)
        and any swept in shows { swept.show == show and swept.version >= owed.version } {
      not @records.has(show)
    } else {
      identical(@records.get(show), (old @records).get(show))
    }
  }

  for swept in shows {
    if @records.get(swept.show)?.version is some(owed) and owed <= swept.version {
      @end(swept.show)
    }
  }
}

// The shows whose records have this performer or genre.
pub fn Debts.matching(self, value: Str) -> Set<Text> {
  claim every show: Text {
    result.has(show) == (@records.get(show) is some(record) and record.matches(@field, value))
  }

  @shows_by_value.get(value)
}

// Returns the next batch to send, which is all the records if they fit.
pub fn Debts.take_turn(edit self) -> List<Record> {
  claim identical(@records, old @records)
  claim every record in result { identical(@records.get(record.show), some(record)) }
  claim if @records.size <= batch_size { identical(result, @records.values()) }

  @turns.next(@records.size).map(at => copy @records.value_at(at))
}

fn Debts.end(edit self, show: Str) {
  if @records.swap_remove(show) is some(paid) { ungroup(edit @shows_by_value, paid, @field) }
}

fn group(edit shows_by_value: Groups, record: Record, field: Field) {
  claim every value: Text, show: Text {
    shows_by_value.has(value, show)
      == ((old shows_by_value).has(value, show)
        or (show == record.show and record.matches(field, value)))
  }

  values = record.values(field)
  for at, value in values {
    invariant every done: Text, show: Text {
      shows_by_value.has(done, show)
        == ((old shows_by_value).has(done, show)
          or (show == record.show and values.keys()[..at].has(done)))
    }

    shows_by_value.add(value, record.show)
  }
}

fn ungroup(edit shows_by_value: Groups, record: Record, field: Field) {
  claim every value: Text, show: Text {
    shows_by_value.has(value, show)
      == ((old shows_by_value).has(value, show)
        and not (show == record.show and record.matches(field, value)))
  }

  values = record.values(field)
  for at, value in values {
    invariant every done: Text, show: Text {
      shows_by_value.has(done, show)
        == ((old shows_by_value).has(done, show)
          and not (show == record.show and values.keys()[..at].has(done)))
    }

    shows_by_value.remove(value, record.show)
  }
}
