test by_first_appearance {
  ["q"]                     => [1]
  ["z", "a", "z", "m", "a"] => [1, 2, 1, 3, 2]
  ["", "", " "]             => [1, 1, 2]
}

expect by_first_appearance(List<Text>()).is_empty()

// With so few keys, generated lists are full of repeats.
type Small = Int where 0 <= it <= 5

test "a key's number counts the different keys up to its first appearance" (keys: List<Small>) {
  expected = keys.map(key => Set.of(keys[..=(keys.find(key) else panic("it's in the list"))]).size)
  expect by_first_appearance(keys) == expected
}
