test by_first_appearance {
  ["q"]                     => [1]
  ["z", "a", "z", "m", "a"] => [1, 2, 1, 3, 2]
  ["", "", " "]             => [1, 1, 2]
}

expect by_first_appearance(List<Text>()).is_empty()

// With so few keys, generated lists are full of repeats.
type Small = Int where 0 <= it <= 5

test "a key's number counts the different keys up to its first appearance" (keys: List<Small>) {
  expected = keys.map(key => Set.of(keys[..=(keys.find(key) else panic("it's in the list"))]).size)
  expect by_first_appearance(keys) == expected
}

test by_rank {
  [7]                                   => [1]
  [30, 10, 30, 20]                      => [3, 1, 3, 2]
  [5, 5, 5]                             => [1, 1, 1]
  [Int.max_value(), 0, Int.min_value()] => [3, 2, 1]
}

expect by_rank(List<Int>()).is_empty()
expect by_rank([0.0, F64.infinity(), -0.0, -1.5]) == [2, 3, 2, 1]
expect not is_orderable([1.0, 0.0 / 0.0]) and not is_orderable([(1, 0.0 / 0.0)])

test "a key's rank counts the different keys that aren't greater" (keys: List<Small>) {
  expect by_rank(keys) == keys.map(key => Set.of(keys.filter(other => other <= key)).size)
}
