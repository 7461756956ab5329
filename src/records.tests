import ./helpers { catalog_of, east, harbor, version, west }

test "more edits win, and a tie goes to the later region, in either order of arrival" {
  (loser, winner) = each(
    (harbor(version(1, west), ["Ada"]), harbor(version(2, east), ["Ben"])),
    (harbor(version(2, east), ["Ada"]), harbor(version(2, west), ["Ben"])),
  )
  expect catalog_of([loser, winner]).get("Harbor") == winner
  expect catalog_of([winner, loser, winner, loser]).get("Harbor") == winner
}

test "an edit counts on from the record that its author has" {
  catalog = catalog_of([harbor(version(4, west), [])])
  expect catalog.next_version("Harbor", east) == version(5, east)
  expect catalog.next_version("Orbit", west) == version(1, west)
}

test "a performer isn't a genre" {
  record = harbor(version(1), ["Ada"])
  expect record.matches(:performer, "Ada")
  expect not record.matches(:genre, "Ada") and not record.matches(:performer, "Ben")
}
