import ./helpers { catalog_of, east, harbor, show_at, version, west }

fn addition(version: Version) -> Update {
  Update.from_record(harbor(version, ["Ada"]), :performer, "Ada")
}

fn cleanup(version: Version) -> Update {
  Update.from_record(harbor(version, []), :performer, "Ada")
}

test "a cleanup clears the entry of a write that lost" {
  var index = Index(:performer)
  expect index.apply(addition(version(1, east))) == :added
  expect index.hits("Ada") == [show_at("Harbor", version(1, east))]
  expect index.apply(cleanup(version(1, west))) == :cleared
  expect index.hits("Ada").is_empty()
}

test "a late cleanup leaves a newer entry" {
  var index = Index(:performer)
  index.apply(addition(version(1)))
  expect index.apply(addition(version(3))) == :unchanged
  expect index.apply(cleanup(version(2))) == :kept_newer(version(3))
  expect index.hits("Ada") == [show_at("Harbor", version(3))]
}

test "an addition that arrives after its cleanup stays cleared" {
  var index = Index(:performer)
  expect index.apply(cleanup(version(2))) == :unchanged
  expect index.apply(addition(version(1))) == :unchanged
  expect index.hits("Ada").is_empty()
}

// Ada is in the cast at the odd versions.
test "the newest update decides, whatever the order and the repeats" (arrivals: List<u8>) {
  var index = Index(:performer)
  for edits in arrivals {
    index.apply(if edits % 2 == 1 { addition(version(edits)) } else { cleanup(version(edits)) })
  }

  expect index.lists("Ada", "Harbor") == (arrivals.max() is some(newest) and newest % 2 == 1)
}

test "a repair reports the stray and the missing, and leaves nothing else behind" {
  var index = Index(:performer)
  first = harbor(version(1), ["Ada", "Ben"])
  for name in ["Ada", "Ben", "Di"] { index.apply(Update.from_record(first, :performer, name)) }
  winners = catalog_of([harbor(version(2), ["Ben", "Cy"])])
  expect index.repair(winners) == [
    Repair { fault: :stray, value: "Ada", show: "Harbor", version: version(2) },
    Repair { fault: :missing, value: "Cy", show: "Harbor", version: version(2) },
  ]
  expect index.entries.by_value.keys().sorted() == ["Ben", "Cy"]
  expect index.hits("Ben") == [show_at("Harbor", version(2))]
  expect index.repair(winners).is_empty()
}

test "an addition that arrives after a sweep dropped its tombstone stays cleared" {
  var index = Index(:performer)
  index.apply(cleanup(version(2)))
  _ = index.repair(catalog_of([harbor(version(2), [])]))
  expect index.entries.by_value.is_empty()
  expect index.apply(addition(version(1))) == :unchanged
  expect index.apply(addition(version(3))) == :added
}

test "a sweep that read an older record leaves a newer entry, and a newer tombstone" {
  is_live = each(true, false)
  var index = Index(:performer)
  index.apply(if is_live { addition(version(3)) } else { cleanup(version(3)) })
  older = harbor(version(2), if is_live { [] } else { ["Ada"] })
  expect index.repair(catalog_of([older])).is_empty()
  expect index.entry("Ada", "Harbor") == Entry { version: version(3), is_live }
}

test "catching up repairs one show, and leaves the others" {
  var index = Index(:performer)
  first = harbor(version(1), ["Ada", "Ben"])
  for name in ["Ada", "Ben", "Di"] { index.apply(Update.from_record(first, :performer, name)) }
  index.apply(Update.from_record(Record { ..first, show: "Orbit" }, :performer, "Ada"))
  expect index.catch_up(harbor(version(2), ["Ben", "Cy"])) == [
    Repair { fault: :stray, value: "Ada", show: "Harbor", version: version(2) },
    Repair { fault: :missing, value: "Cy", show: "Harbor", version: version(2) },
  ]
  expect index.entry("Di", "Harbor") is none
  expect index.hits("Ada") == [show_at("Orbit", version(1))]
  expect index.hits("Ben") == [show_at("Harbor", version(2))]
}

test "catching up with an older record doesn't undo a newer edit, however that arrived" {
  is_live = each(true, false)
  newer = harbor(version(3), if is_live { ["Ada"] } else { [] })
  var index = Index(:performer)
  if each(true, false) {
    index.apply(Update.from_record(newer, :performer, "Ada"))
  } else {
    _ = index.catch_up(newer)
  }

  expect index.catch_up(harbor(version(2), if is_live { [] } else { ["Ada"] })).is_empty()
  expect index.lists("Ada", "Harbor") == is_live
}

type Digit = Int where 0 <= it <= 7
type Arrival = update(Digit) | sweep | catch_up

// The bits of a record's count of edits say who is in its cast.
test "catching up does just what a sweep of that record would" (
  arrivals: List<(Bool, Digit, Arrival)>,
) {
  var index = Index(:performer)
  for (is_harbor, edits, arrival) in arrivals {
    names = [0, 1, 2].filter(bit => (edits >> bit) % 2 == 1).map(bit => "{bit}")
    show = if is_harbor { "Harbor" } else { "Orbit" }
    record = Record { ..harbor(version(edits), names), show }
    match arrival {
      :update(name) => {
        index.apply(Update.from_record(record, :performer, "{name % 3}"))
      }
      :sweep => { _ = index.repair(catalog_of([record])) }
      :catch_up => {
        var swept = copy index
        expected = swept.repair(catalog_of([record]))
        expect index.catch_up(record).sorted_by(repair => repair.value[..])
          == expected.sorted_by(repair => repair.value[..])
        expect index.has_same_entries(swept) and index.repaired == swept.repaired
      }
    }
  }
}

// A step gives a show a record with or without Ada, which is sometimes older than the one before.
test "the hits are those that a look at every entry would find, in the same order" (
  tombstone_count: u8,
  steps: List<(Digit, Digit, Bool, Arrival)>,
) {
  var index = Index(:performer)
  for number in 0..tombstone_count {
    gone = Record { ..harbor(version(1), []), show: "Gone {number}" }
    index.apply(Update.from_record(gone, :performer, "Ada"))
  }

  for at, (number, age, has_ada, arrival) in steps {
    names: List<Text> = if has_ada { ["Ada"] } else { [] }
    record = Record { ..harbor(version(at - age), names), show: "{number}" }
    match arrival {
      :update(_) => { index.apply(Update.from_record(record, :performer, "Ada")) }
      :sweep => { _ = index.repair(catalog_of([record])) }
      :catch_up => { _ = index.catch_up(record) }
    }

    var expected = List<ShowVersion>()
    if index.entries.by_value.get("Ada") is some(listing) {
      for show, entry in listing.by_show {
        if entry.is_live { expected.push(ShowVersion { show, version: entry.version }) }
      }
    }

    expect index.hits("Ada") == expected
  }
}
