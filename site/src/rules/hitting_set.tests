type Item = Int where 0 <= it < 8

fn meets(items: [Size], needs: [Need]) -> Bool {
  needs.all(need => need.any(item => items.has(item)))
}

fn fewest_by_trying_all(needs: [Need]) -> Int {
  var fewest = 8
  for bits in 0..256 {
    var items = List<Size>()
    for item in 0..8 {
      if (bits >> item) & 1 == 1 { items.push(item) }
    }

    if meets(items, needs) { fewest = min(fewest, items.size) }
  }

  fewest
}

test "the answer is as small as the best of all subsets" (drawn: List<(Item, Item, Item)>) {
  needs: List<Need> = drawn.map(((a, b, c)) => Set.of([Size(a), Size(b), Size(c)]).keys())
  found = smallest(needs)
  expect found.is_smallest and meets(found.items, needs)
  expect found.items.size == fewest_by_trying_all(needs)
}

// Item 0 meets the most needs, but any answer that has it takes three more.
const greedy_trap: List<Need> = [[0, 1], [0, 2], [0, 3], [1, 4], [2, 5], [3, 6]]

test "the most useful item isn't always picked" {
  expect smallest(greedy_trap).items.sorted() == [1, 2, 3]
}

test "a search that's cut short still meets every need, and says that it may not be the smallest" {
  found = smallest(greedy_trap, effort: 0)
  expect meets(found.items, greedy_trap) and not found.is_smallest
}
