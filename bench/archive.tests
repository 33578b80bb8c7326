// The scheduler gave this digest before it was tuned.
test "the busy archive gets the same answers as it always has" {
  expect run(30_000) == 9128176024696952225
}
