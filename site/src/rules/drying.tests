import ./staging { count, deserted, placed, puddle, staffed }

test "a shallow puddle dries where it lies" {
  var world = deserted(puddle(2, 240.0, 8, 1))
  staging.run(edit world, 240)
  expect count(world, :dried) == 8 and staging.ink_on(world, 2) == 8
}

test "ink that's buried or watery doesn't dry" {
  var drop = puddle(2, 240.0, 1, 1)[0], dice = Dice(1)
  if each(true, false) { drop.is_buried = true } else { drop.thinness = 0.5 }
  for _ in 0..50_000 { advance(edit drop, edit dice) }
  expect drop.form == :wet
}

test "a cleaner scrubs a stain wet again, on the floor or high on the wall" {
  var world = staffed([placed(:dried, 280.0, each(717.0, 655.0))], :cleaner, 0, 250.0)
  staging.run(edit world, 3)
  expect count(world, :wet) == 1
}
