import ./helpers { east, harbor, version, west }

fn addition(version: Version) -> Update {
  Update.from_record(harbor(version, ["Ada"]), :performer, "Ada")
}

fn cleanup(version: Version) -> Update {
  Update.from_record(harbor(version, []), :performer, "Ada")
}

test "a cleanup clears the entry of a write that lost" {
  var index = Index(:performer)
  expect index.apply(addition(version(1, east))) == :added
  expect index.hits("Ada") == [Hit { show: "Harbor", version: version(1, east) }]
  expect index.apply(cleanup(version(1, west))) == :cleared
  expect index.hits("Ada").is_empty()
}

test "a late cleanup leaves a newer entry" {
  var index = Index(:performer)
  index.apply(addition(version(1)))
  expect index.apply(addition(version(3))) == :unchanged
  expect index.apply(cleanup(version(2))) == :kept_newer(version(3))
  expect index.hits("Ada") == [Hit { show: "Harbor", version: version(3) }]
}

test "an addition that arrives after its cleanup stays cleared" {
  var index = Index(:performer)
  expect index.apply(cleanup(version(2))) == :unchanged
  expect index.apply(addition(version(1))) == :unchanged
  expect index.hits("Ada").is_empty()
}

// Ada is in the cast at the odd versions.
test "the newest update decides, whatever the order and the repeats" (arrivals: List<u8>) {
  var index = Index(:performer)
  for edits in arrivals {
    index.apply(if edits % 2 == 1 { addition(version(edits)) } else { cleanup(version(edits)) })
  }

  expect index.lists("Ada", "Harbor") == (arrivals.max() is some(newest) and newest % 2 == 1)
}
