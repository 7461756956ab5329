// The shows that a region owes one index, each with the region's present record of it.
import ./groups { Groups }
import ./messages { batch_size }
import ./records { Field, Record, Version }

pub type Debts {
  pub readonly field: Field,
  pub readonly records: Map<Text, Record> = Map(),
  shows_by_value: Groups = Groups(),  // So that a lookup needn't go through the whole backlog.
  turn_start: Size = 0,               // The position at which the last turn began.
}
  claim every show, record in @records { record.show == show }
  claim every value: Text, show: Text {
    @shows_by_value.has(value, show)
      == (@records.get(show) is some(record) and record.matches(@field, value))
  }
  claim every method { @field == old @field }

pub fn Debts.new(field: Field) -> Debts { Debts { field } }

// Owes the record, in place of any other of its show.
pub fn Debts.owe(edit self, record: Record) {
  if @records.put(record.show, record) is some(replaced) {
    ungroup(edit @shows_by_value, replaced, @field)
  }

  for value in record.values(@field) { @shows_by_value.add(value, record.show) }
}

// A late confirmation of an earlier record says nothing about the present one.
pub fn Debts.confirm(edit self, show: Str, version: Version) {
  if @records.get(show)?.version == version and @records.swap_remove(show) is some(paid) {
    ungroup(edit @shows_by_value, paid, @field)
  }
}

// The shows whose records have this performer or genre.
pub fn Debts.matching(self, value: Str) -> Set<Text> { @shows_by_value.get(value) }

// Returns the next batch to send, which is all the records if they fit. Turns go from the last
// position toward the first. A new debt comes at the end, and a removal only moves the last one, so
// neither can make a show miss its turn.
pub fn Debts.take_turn(edit self) -> List<Record> {
  size = @records.size
  if size <= batch_size { return @records.values() }
  @turn_start = (min(@turn_start, size) - batch_size).floor_mod(size)
  List.filled_by(batch_size, at => copy @records.value_at((@turn_start + at) % size))
}

fn ungroup(edit shows_by_value: Groups, record: Record, field: Field) {
  for value in record.values(field) { shows_by_value.remove(value, record.show) }
}
