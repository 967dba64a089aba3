// Turns a list of volatile keys into a list of numbers that keeps only their pattern.

// Placeholders count from 1.
pub type Number = Int where it >= 1

// Gives equal keys the same number, and each new key the next one.
pub fn by_first_appearance<K: Key + Copy>(keys: [K]) -> List<Number> {
  claim keeps_repeats(keys, result) and counts_up(result)

  var seen = Map<K, Number>(), numbers = List<Number>()
  for at, key in keys {
    invariant numbers.size == at and counts_up(numbers)
    invariant every i in 0..at { seen.get(keys[i]) == numbers[i] }
    invariant every _, number in seen { number <= seen.size and numbers.has(number) }
    invariant seen.size == 0 or numbers.has(seen.size)
    invariant every a, m in seen {
      every b, n in seen { a == b or m != n }
    }

    next = seen.size + 1
    numbers.push(seen.get_or_insert(key, next))
  }

  numbers
}

// Gives the least key the number 1, equal keys the same number, and each greater key the next one.
pub fn by_rank<K: Ordered>(keys: [K]) -> List<Number> {
  require is_orderable(keys)
  claim keeps_order(keys, result) and has_no_gaps(result)

  order = keys.sorted_indexes((a, b) => a < b)
  var numbers = List<Number>.filled(keys.size, 1), rank = 1
  for at in 1..order.size {
    invariant at > order.size or numbers[order[at - 1]] == rank

    // The keys that are still to come have their starting number.
    invariant every i in at..order.size { numbers[order[i]] == 1 }
    invariant every i in 0..min(at, order.size) {
      every j in 0..min(at, order.size) {
        (keys[order[i]] < keys[order[j]]) == (numbers[order[i]] < numbers[order[j]])
      }
    }

    invariant every i in 0..min(at, order.size) {
      numbers[order[i]] == 1 or any j in 0..i { numbers[order[j]] == numbers[order[i]] - 1 }
    }

    if keys[order[at - 1]] < keys[order[at]] { rank += 1 }
    numbers[order[at]] = rank
  }

  numbers
}

// A NaN, or a key that holds one, isn't before, after or equal to anything, including itself.
pub fn is_orderable<K: Ordered>(keys: [K]) -> Bool { keys.all(key => key == key) }

// Two places have the same item in one list exactly when they do in the other.
pub spec fn keeps_repeats<A: Exact + Equal, B: Exact + Equal>(a: [A], b: [B]) -> Bool {
  a.size == b.size and every i in 0..a.size {
    every j in 0..a.size { (a[i] == a[j]) == (b[i] == b[j]) }
  }
}

// A number other than 1 only appears after the number below it has.
pub spec fn counts_up(numbers: [Int]) -> Bool {
  every i, number in numbers { number == 1 or numbers[..i].has(number - 1) }
}

// One place comes before another in one list exactly when it does in the other. So ties match too.
pub spec fn keeps_order<A: Exact + Ordered, B: Exact + Ordered>(a: [A], b: [B]) -> Bool {
  a.size == b.size and every i in 0..a.size {
    every j in 0..a.size { (a[i] < a[j]) == (b[i] < b[j]) }
  }
}

// A number other than 1 only appears if the number below it does.
pub spec fn has_no_gaps(numbers: [Int]) -> Bool {
  every number in numbers { number == 1 or numbers.has(number - 1) }
}
