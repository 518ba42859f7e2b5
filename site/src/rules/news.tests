import ./drop { Form }
import ./staging { puddle }

fn news_for(drops: [Drop], open: [Int]) -> News {
  var world = staging.deserted(drops)
  for window in open { world.windows.toggle(window) }
  latest(world.darkness, world.windows)
}

test "ink is too low only if it's on a lower floor than every open window" {
  ink = puddle(3, 240.0, 1, 1) + puddle(8, 240.0, 1, 1)
  expect news_for(ink, [each(8, 9, 17, 19)]) == :too_low
  expect news_for(ink, [each(0, 6, 7), 8]) == :mopping
}

test "a skylight is above all of the top floor's ink but foam and soot" {
  form = each(Form.all)
  news = news_for(puddle(8, 240.0, 1, 1, form: form), [each(18, 19)])
  expect news == (if form is :foam | :soot { News.mopping } else { News.too_low })
}

test "the most pressing line comes first" {
  on_stairs = puddle(1, 150.0, 1, 1, form: :dried)
  expect news_for([], []) == :spotless
  expect news_for(on_stairs, []) == :shut_in
  expect news_for(on_stairs, [4]) == :too_low
  expect news_for(on_stairs + puddle(0, 350.0, 1, 1, form: :dried), [0]) == :between_rooms
  expect news_for(on_stairs + puddle(0, 250.0, 1, 1, form: :dried), [0]) == :drying
}

test "a last stain in a stairwell is reported, until the crew throw it out" {
  var world = staging.staffed(puddle(4, 150.0, 1, 1, form: :dried), :cleaner, 0, 250.0)
  world.windows.set_all(true)
  expect light.by_room(world.darkness) == List.filled(27, light.fully_lit)
  expect latest(world.darkness, world.windows) == :between_rooms
  expect staging.finishes_within(edit world, 120)
  expect latest(world.darkness, world.windows) == :spotless
}
