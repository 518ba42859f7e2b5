expect brightness(36) == 380_000

test "ink of any form dims the room that it's in, and no other" {
  // Two drops are in the lobby's west room, one is in the top east room, and one is in the shaft.
  places = [(20.0, 700.0), (130.0, 650.0), (400.0, 40.0), (350.0, 300.0)]
  var drops = places.filter_map(((x, y)) => Drop.at(x, y))
  drops[2].become(each(drop.Form.all))

  var expected = List.filled(27, 1_000_000)
  expected[0] = 720_000
  expected[26] = 739_459
  expect by_room(Darkness(drops)) == expected
}
