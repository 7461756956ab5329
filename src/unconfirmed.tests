import ./helpers { east, west }

fn Unconfirmed.next_turn(edit self) -> List<(RegionId, Text)> {
  var sent = List<(RegionId, Text)>()
  @take_turn((peer, show) => sent.push((peer, show)))
  sent
}

test "each peer is resent a show once a turn, until that peer has confirmed it" {
  var unconfirmed = Unconfirmed()
  for peer in [east, west, west] { unconfirmed.add(peer, "Harbor") }
  expect unconfirmed.next_turn() == [(east, "Harbor"), (west, "Harbor")]
  unconfirmed.remove(east, "Harbor")
  unconfirmed.remove(west, "Orbit")
  expect unconfirmed.next_turn() == [(west, "Harbor")] and not unconfirmed.is_empty()
  for _ in 0..2 { unconfirmed.remove(west, "Harbor") }
  expect unconfirmed.next_turn().is_empty() and unconfirmed.is_empty()
}
