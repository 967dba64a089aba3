// Turns a list of volatile keys into a list of numbers that keeps only their pattern.

// Placeholders count from 1.
pub type Number = Int where it >= 1

// Gives equal keys the same number, and each new key the next one.
pub fn by_first_appearance<K: Key + Copy>(keys: [K]) -> List<Number> {
  claim keeps_repeats(keys, result) and counts_up(result)

  var seen = Map<K, Number>(), numbers = List<Number>()
  for at, key in keys {
    invariant numbers.size == at and counts_up(numbers)
    invariant every i in 0..at { seen.get(keys[i]) == numbers[i] }
    invariant every _, number in seen { number <= seen.size and numbers.has(number) }
    invariant seen.size == 0 or numbers.has(seen.size)
    invariant every a, m in seen {
      every b, n in seen { a == b or m != n }
    }

    next = seen.size + 1
    numbers.push(seen.get_or_insert(key, next))
  }

  numbers
}

// Two places have the same item in one list exactly when they do in the other.
pub spec fn keeps_repeats<A: Exact + Equal, B: Exact + Equal>(a: [A], b: [B]) -> Bool {
  a.size == b.size and every i in 0..a.size {
    every j in 0..a.size { (a[i] == a[j]) == (b[i] == b[j]) }
  }
}

// A number other than 1 only appears after the number below it has.
pub spec fn counts_up(numbers: [Int]) -> Bool {
  every i, number in numbers { number == 1 or numbers[..i].has(number - 1) }
}
