pub fn positions_where<T>(items: [T], is_wanted: fn(T) -> Bool) -> List<Size> {
  var found = List<Size>()
  for at, item in items {
    if is_wanted(item) { found.push(at) }
  }

  found
}

expect positions_where([5, 6, 7], number => number != 6) == [0, 2]
