import ./fixtures { sample_from }

test "the default tolerance is 1% of the first tool's largest coordinate, wherever it is" {
  large = sample_from(each("-50 1 2", "1 -50 2", "1 2 -50", "50 -49 0"), "900 900 900")
  small = sample_from("3 4 5", "900 900 900")
  expect default_tolerance([large, small]).text() == "0.5"
  expect default_tolerance([small, large]).text() == "0.5"
}
