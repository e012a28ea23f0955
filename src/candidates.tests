test "each candidate is tried once" {
  expect candidates_for(Convention.parse("RUB:m")).size == 48 * 5
  expect candidates_for(Convention.parse("RUB")).size == 48 * 21
}
