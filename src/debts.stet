// The shows that a region owes one index, each with the region's present record of it.
import ./messages { batch_size }
import ./records { Field, Record, Version }

pub type Debts {
  pub readonly field: Field,
  pub readonly records: Map<Text, Record> = Map(),
  turn_start: Size = 0,  // The position at which the last turn began.
}
  claim every show, record in @records { record.show == show }
  claim every method { @field == old @field }

pub fn Debts.new(field: Field) -> Debts { Debts { field } }

// Owes the record, in place of any other of its show.
pub fn Debts.owe(edit self, record: Record) { @records[record.show] = record }

// A late confirmation of an earlier record says nothing about the present one.
pub fn Debts.confirm(edit self, show: Str, version: Version) {
  if @records.get(show)?.version == version { @records.swap_remove(show) }
}

// The shows whose records have this performer or genre.
pub fn Debts.matching(self, value: Str) -> Set<Text> {
  Set.of(@records.filter((_, record) => record.matches(@field, value)).keys())
}

// Returns the next batch to send, which is all the records if they fit. Turns go from the last
// position toward the first. A new debt comes at the end, and a removal only moves the last one, so
// neither can make a show miss its turn.
pub fn Debts.take_turn(edit self) -> List<Record> {
  size = @records.size
  if size <= batch_size { return @records.values() }
  @turn_start = (min(@turn_start, size) - batch_size).floor_mod(size)
  List.filled_by(batch_size, at => copy @records.value_at((@turn_start + at) % size))
}
