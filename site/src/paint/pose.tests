test "a mop is on the floor only while it's pushing ink" {
  cleaner = Person(:cleaner, 0, 250.0)
  expect of(cleaner).mop_head.y > -5.0
  expect of(Person { ..cleaner, is_going_back: true }).mop_head.y < hip.y
}
