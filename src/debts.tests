import tasks
import ./helpers { harbor, most_turns_to_wait, show_at, version, west }

fn numbered(number: Int) -> Record { Record { ..harbor(version(1), []), show: "{number}" } }

fn debts_of(count: Int) -> Debts {
  var debts = Debts(:performer)
  for number in 0..count { debts.owe(numbered(number)) }
  debts
}

test "a debt only ends when its present version is confirmed" {
  var debts = Debts(:performer)
  debts.owe(harbor(version(1), ["Ada"]))
  debts.owe(harbor(version(1, west), ["Ben"]))
  debts.confirm(show_at("Harbor", version(1)))
  debts.confirm(show_at("Orbit", version(1, west)))
  expect debts.take_turn() == [harbor(version(1, west), ["Ben"])]
  for _ in 0..2 { debts.confirm(show_at("Harbor", version(1, west))) }
  expect debts.take_turn().is_empty()
}

test "up to 64 shows are all sent at every turn" {
  count = each(1, 63, 64)
  var debts = debts_of(count)
  for _ in 0..3 {
    expect debts.take_turn() == List.filled_by(count, number => numbered(number))
  }
}

test "above 64 shows, each is sent once in as few turns as will hold them" {
  count = each(65, 128, 129, 1000)
  var debts = debts_of(count)
  for _ in 0..3 {
    var sent = Set<Text>()
    for _ in 0..count.ceil_div(64) {
      turn = Set.of(debts.take_turn().map(record => copy record.show))
      expect turn.size == 64
      sent.add_all(turn)
    }

    expect sent.size == count
  }
}

// Between two turns, some debts are added and any that's picked is confirmed.
fn expect_no_missed_turn(first_count: u8, changes: List<(u8, List<u16>)>) {
  var debts = debts_of(first_count), count = Int(first_count), most = Int(first_count)
  var waited = Map<Text, Int>()
  for (added, confirmed) in changes + List.filled(16, (0, [])) {
    for record in debts.take_turn() { waited[record.show] = 0 }
    for show, _ in debts.records {
      expect waited.get_or_insert(show, 0) < most_turns_to_wait(most)
      waited.increment(show)
    }

    for number in count..count + added / 2 { debts.owe(numbered(number)) }
    count += added / 2
    most = max(most, debts.records.size)
    for pick in confirmed { debts.confirm(show_at("{pick % (count + 1)}", version(1))) }
  }
}

test "no show misses its turn, however debts come and go" (
  first_count: u8,
  changes: List<(u8, List<u16>)>,
) {
  expect_no_missed_turn(first_count, changes)
}

test "a show that's first in one round of turns may be last in the next" {
  expect_no_missed_turn(209, [(0, []), (0, []), (0, [17])])
}

type ZeroToTwo = Int where 0 <= it <= 2

// A step either owes a record with this cast, or confirms that version of the show.
test "the shows that match are those that a look at every debt would find" (
  steps: List<(ZeroToTwo, ZeroToTwo, List<ZeroToTwo>?)>,
) {
  var debts = Debts(:performer)
  for (number, edits, names) in steps {
    if names is some(cast) {
      debts.owe(Record { ..harbor(version(edits), cast.map(name => "{name}")), show: "{number}" })
    } else {
      debts.confirm(show_at("{number}", version(edits)))
    }

    for name in ["0", "1", "2"] {
      expected = debts.records.filter((_, record) => record.page.performers.has(name)).keys()
      expect debts.matching(name) == Set.of(expected)
    }
  }
}

type ShowCount = Int where 0 <= it <= 3000
type Ending = recast | confirmed | swept

// In each wave, that many shows are owed with the name, and then all but a few stop being so.
test "the shows that match take room for themselves alone, however many once matched" (
  waves: [(ShowCount, Ending, ZeroToTwo); 2],
) {
  set_time_limit(120s)
  var debts = Debts(:performer)
  for (count, ending, kept) in waves {
    shows = List.filled_by(count, number => "{number}")
    for show in shows { debts.owe(Record { ..harbor(version(1), ["Ada"]), show }) }
    for show in shows[min(kept, count)..] {
      match ending {
        :recast => debts.owe(Record { ..harbor(version(2), ["Ben"]), show })
        :confirmed => debts.confirm(show_at(show, version(1)))
        :swept => debts.end_swept([show_at(show, version(1))])
      }
    }
  }

  // A thousand lookups get a kilobyte each.
  noted_count = tasks.isolated(limits: tasks.Limits { memory: 1 << 20 }, () => {
    List.filled_by(1000, _ => debts.matching("Ada")).sum(noted => noted.size)
  })

  expect noted_count == 1000 * debts.records.count((_, record) => record.matches(:performer, "Ada"))
}
