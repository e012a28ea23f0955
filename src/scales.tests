type Small = Int where -4 <= it <= 4

test "a scale is kept just when it brings every pair near" (
  pairs: [(Small, Small); 2],
  slack: Small,
) {
  // The numbers are in halves, and the scales are in thirds.
  var scales = Scales.unlimited
  for (first, second) in pairs {
    scales =
      scales.intersection(Scales.of(Number.of(first, 2), Number.of(second, 2), Number.of(slack, 2)))
  }

  for thirds in -25..=25 {
    expect scales.has(Number.of(thirds, 3))
      == pairs.all(((first, second)) => (second * thirds - first * 3).abs() <= slack * 3)
  }
}
