test "people on one floor take turns, and say something that suits them" (seed: Int) {
  var people = [Person(:cleaner, 2, 100.0), Person(:supervisor, 2, 120.0)]
  for edit person in people { person.begin(:stuck) }
  var remarks = List<Remark>(), dice = Dice(seed), ticks_of_talk = 0
  for _ in 0..600 {
    advance(edit remarks, people, edit dice)
    expect remarks.size <= 1
    expect remarks.all(remark => lines(people[remark.speaker].role, :stuck).has(remark.words))
    ticks_of_talk += remarks.size
  }

  expect ticks_of_talk > 300
}
