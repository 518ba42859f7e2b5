import ./drop { Form }
import ./staging { puddle }

test "of 100 drops, a room's five are ringed, and neither a room's six nor one on the stairs" {
  five = puddle(2, 220.0, 5, 1, form: each(Form.all))
  drops = puddle(0, 220.0, 11, 8) + five + puddle(2, 400.0, 6, 1) + puddle(4, 150.0, 1, 1)
  expect drops.size == 100
  expect last(drops).map(drop => (drop.x, drop.y)) == five.map(drop => (drop.x, drop.y))
}

test "the tower's last 20 drops are all ringed, even on the stairs, but not its last 21" {
  twenty = puddle(0, 220.0, 9, 2) + puddle(4, 150.0, 1, 1) + puddle(0, 350.0, 1, 1)
  expect last(twenty).size == 20
  expect last(twenty + puddle(0, 300.0, 1, 1)).is_empty()
  expect last([]).is_empty()
}
