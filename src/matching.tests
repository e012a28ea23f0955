import ./fixtures { Small, exact, sample_from }

test "the nearest are just those with the least worst miss, in the candidates' order" (
  known: Convention,
  first: [Small; 3],
  second: [Small; 3],
) {
  samples = [Sample { first: exact(first), second: exact(second) }, sample_from("1 2 3", "-2 1 3")]
  listed = nearest(known, samples)
  least = listed[0].worst_miss
  expected = candidates_for(known)
    .map(conversion => Measurement.of(conversion, samples))
    .filter(measured => measured.worst_miss.is_at_most(least))
  expect listed.map(measured => measured.conversion)
    == expected.map(measured => measured.conversion)
  expect (listed + expected).all(measured => measured.worst_miss.equals(least))
}

test "misses tie only if they're exactly equal, however they're written" {
  (z, count) = each(("0.8", 2), ("80.00e-2", 2), ("0.800000000000000000000001", 1))
  samples = [sample_from("9 5 0", "9 3.4 0"), sample_from("0 0 0.8", "0 0 {z}")]
  expect nearest(Convention.parse("RUB:m"), samples).size == count
}
