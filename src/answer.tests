import ./helpers { catalog_of, harbor, show_at, version }

fn check_ada(hit_edits: Int, records: [Record], noted: Set<Text> = Set()) -> Answer {
  hit = show_at("Harbor", version(hit_edits))
  check(Term { field: :performer, value: "Ada" }, [hit], noted, catalog_of(records))
}

test "a hit is returned if a record that's as new or newer matches" {
  record = harbor(version(2), ["Ada"])
  answer = check_ada(each(1, 2), [record])
  expect answer.shows == [record] and answer.strays.is_empty() and answer.unchecked.is_empty()
}

test "a hit is a stray if a newer record doesn't match" {
  record = harbor(version(2), ["Ben"])
  answer = check_ada(1, [record])
  expect answer.strays == [record] and answer.shows.is_empty() and answer.unchecked.is_empty()
}

test "an older record, or none, says nothing about a hit" {
  held = [harbor(version(1), [each("Ada", "Ben")])]
  answer = check_ada(2, held[..each(0, 1)])
  expect answer.unchecked.size == 1 and answer.shows.is_empty() and answer.strays.is_empty()
}

test "a noted show that's a hit is treated like any hit" {
  (hit_edits, held) = (each(1, 2, 3), [harbor(version(2), [each("Ada", "Ben")])])
  expect check_ada(hit_edits, held, Set.of(["Harbor"])) == check_ada(hit_edits, held)
}

test "a noted show that isn't a hit is added if it matches, and otherwise isn't mentioned" {
  term = Term { field: :performer, value: "Ada" }
  (kept, dropped) = (harbor(version(1), ["Ada"]), harbor(version(2), ["Ben"]))
  expect check(term, [], Set.of(["Harbor"]), catalog_of([kept]))
    == Answer { term, shows: [kept], added: [kept] }
  expect check(term, [], Set.of(["Harbor"]), catalog_of([dropped])) == Answer { term }
  expect check(term, [], Set(), catalog_of([kept])) == Answer { term }
}
