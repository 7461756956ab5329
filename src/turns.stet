// Picks what to send at each retry from a Set or a Map of things that await a confirmation.
import ./messages { batch_size }

pub type Turns { start: Size = 0 }  // The position at which the last turn began.

pub fn Turns.new() -> Turns { Turns {} }

// Returns the positions of the next batch among `size` items, which is all of them if they fit.
// A round of turns goes from the last position to the first. A new item comes at the end, and a
// removal only moves the last one, so a round misses no item that was there when it began.
pub fn Turns.next(edit self, size: Size) -> List<Size> {
  claim result.size == min(size, batch_size) and every at in result { at < size }
  claim if size <= batch_size {
    every at in 0..size { result[at] == at }
  }

  if size <= batch_size { return List.filled_by(size, at => at) }
  @start = (min(@start, size) - batch_size).floor_mod(size)
  List.filled_by(batch_size, at => (@start + at) % size)
}
