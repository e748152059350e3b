import ./helpers { input_of, n, test_of }

test "changing a size or the text of an input clears every result" {
  edited = each(input_of(11), Input { ..input_of(10), text: "1 2 3" }, Input {})
  var test = test_of(10, "AW")
  test.set_input(edited)
  expect test.results.is_empty()
}

test "saving the same input, or filling in a new size, keeps the results" {
  var test = test_of(10, "AW")
  test.set_input(input_of(10))
  test.set_input(Input { sizes: Map.of_pairs([(DimensionId(2), Amount(7)), (n, Amount(10))]) })
  expect test.accepts(SolutionId(0), none) and test.catches(SolutionId(1), none)
}
