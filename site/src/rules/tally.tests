import ./drop { Form }
import ./staging { puddle }

test "each form is counted under its own heading" {
  // There's one drop of the first form, two of the second, and so on.
  drops = Form.all.flat_map(form => puddle(0, 20.0, Int(form) + 1, 1, form: form))
  expected = Tally {
    wet: 1,
    waxed: 2 + 3,
    dried: 4,
    foam: 6,
    soot: 5 + 7,
    on_staff: 8 + 9,
    sky: 4618,
  }

  expect Tally(Darkness(drops)) == expected
}
