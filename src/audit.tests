import ./helpers { catalog_of, east, harbor, version, west }
import ./index { Update }
import ./records { Record }

fn index_after(records: [Record]) -> Index {
  var index = Index(:performer)
  for record in records { index.apply(Update.from_record(record, :performer, "Ada")) }
  index
}

test "it finds the region that lacks the winner, and what the index has wrong" {
  loser = harbor(version(1, east), ["Ada"])
  winner = harbor(version(1, west), ["Ben"])
  found = compare([catalog_of([loser]), catalog_of([winner])], [index_after([loser])])
  expect found.lagging == [east]
  expect found.verdicts is [(:performer, :wrong([stray, missing]))]
    and (stray.fault, stray.value) == (:stray, "Ada")
    and (missing.fault, missing.value) == (:missing, "Ben")
}

test "an older version or a tombstone keeps an index from being exact" {
  (first, second) = (harbor(version(1), ["Ada"]), harbor(version(2), ["Ada"]))
  deleted = harbor(version(3), [])
  expect judge(index_after([first, second]), catalog_of([second])) == :exact
  expect judge(index_after([first]), catalog_of([second])) == :outdated
  expect judge(index_after([deleted]), catalog_of([deleted])) == :outdated
}
