pub fn positions_where<T>(items: [T], is_wanted: fn(T) -> Bool) -> List<Size> {
  claim every at in result { at < items.size and is_wanted(items[at]) }
  claim every at, item in items { not is_wanted(item) or result.has(at) }

  var found = List<Size>()
  for at, item in items {
    if is_wanted(item) { found.push(at) }
  }

  found
}

expect positions_where([5, 6, 7], number => number != 6) == [0, 2]
