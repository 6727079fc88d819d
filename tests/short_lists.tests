// For the tests that try every short input.

// Every list of these items that has up to `longest` of them, including the empty one.
pub fn lists_of<T: Owned + Copy>(items: [T], longest: Int) -> List<List<T>> {
  var lists: List<List<T>> = [[]], latest: List<List<T>> = [[]]
  for _ in 0..longest {
    latest = latest.flat_map(list => items.map(item => list + [item]))
    lists.extend(latest)
  }

  lists
}

expect lists_of([1, 2], 2) == [[], [1], [2], [1, 1], [1, 2], [2, 1], [2, 2]]
