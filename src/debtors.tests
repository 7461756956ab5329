import ./helpers { east, version, west }

test "a region is a debtor until each of its own debts is confirmed" {
  var debtors = Debtors()
  debtors.add(east, [("Harbor", version(1)), ("Orbit", version(1))])
  debtors.add(west, [("Harbor", version(1))])
  debtors.confirm(east, "Harbor", version(1))
  expect debtors.regions() == Set.of([east, west])
  debtors.confirm(east, "Orbit", version(1))
  expect debtors.regions() == Set.of([west])
}

test "a confirmation counts if it's as new as the debt, in whatever order they come" {
  var debtors = Debtors()
  (edits, is_read_first) = (each(1..=3), each(true, false))
  if is_read_first { debtors.add(east, [("Harbor", version(2))]) }
  debtors.confirm(east, "Harbor", version(edits))
  debtors.confirm(east, "Harbor", version(1))
  if not is_read_first { debtors.add(east, [("Harbor", version(2))]) }
  expect debtors.regions().has(east) == (edits == 1)
}
