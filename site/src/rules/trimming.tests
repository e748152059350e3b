import ./helpers { group_up_to, test_of }
import ./solution { Intent }

// Tries to drop every test in order, and returns the names of those that are left.
fn left_of(tests: [TestCase]) -> List<Text> {
  groups = [group_up_to(10, 30), group_up_to(100, 70)]
  solutions =
    [0, 1].map(i => Solution { id: SolutionId(i), name: "", intent: Intent { kind: :wrong } })
  trim(tests, tests.map(test => test.id), groups, solutions, none).map(test => test.name)
}

test "one of two tests that catch the same mistake is kept" {
  expect left_of([test_of(1, "AW"), test_of(2, "AW"), test_of(3, "AA")]) == ["n2"]
}

test "a large test can't stand in for a small one" {
  expect left_of([test_of(1, "AW"), test_of(2, "AA"), test_of(50, "AW")]) == ["n1"]
}

test "a group keeps a test even if everything passes it" {
  expect left_of([test_of(1, "AA"), test_of(2, "AA"), test_of(50, "AW")]) == ["n2", "n50"]
}

test "every test whose missing result could decide a group is kept" {
  expect left_of([test_of(1, "A."), test_of(2, "A."), test_of(3, "AA")]) == ["n1", "n2"]
  expect left_of([test_of(1, "A."), test_of(2, "A."), test_of(3, "AW")]) == ["n3"]
}

test "a test that's pinned, or in no group, is kept" {
  var pinned = test_of(1, "AA")
  pinned.is_pinned = true
  expect left_of([pinned, test_of(2, "AW"), test_of(500, "AA")]) == ["n1", "n2", "n500"]
}
