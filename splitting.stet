// Splits a list in two, in place, as building a tree of halves needs.

import sorted

// Puts first the half of the items whose keys are lowest, and returns the median. `select_nth`
// could do that itself, but the prover can't show that it keeps every item.
pub inline fn split_at_median<T: Plain>(edit items: [T], key: fn(T) -> F64) -> F64 {
  require not items.is_empty()

  claim is_permutation(items, old items)

  half = items.size / 2
  var keys = items.map(key)
  sorted.select_nth(edit keys, half, (a, b) => a < b)
  median = keys[half]
  below = move_to_front(edit items, 0, item => key(item) < median)
  if below < half {
    _ = move_to_front(edit items, below, item => key(item) == median)
  }

  median
}

// Gathers at `start` the items from there on that pass the test, and returns where they end.
pub inline fn move_to_front<T: Plain>(edit items: [T], start: Size, passes: fn(T) -> Bool) -> Size {
  claim is_permutation(items, old items)

  var end = start
  for at in start..items.size {
    if passes(items[at]) {
      items.swap(at, end)
      end += 1
    }
  }

  end
}
