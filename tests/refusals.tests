// Examples of what each call refuses.

import rankbounds { InvalidBounds, InvalidCount, InvalidTotal, NoSuchItem, votes_to_clinch }

import ./support/examples { items_of, no_limit, pooled, ranked }

test "the first item with crossed bounds is refused" {
  expect ranked([(1, 2), (4, 3), (9, 0)]) fails InvalidBounds { index: 1 }
  expect "{InvalidBounds { index: 1 }}".starts_with("the item at index 1 has a low bound above")
}

test "a NaN is refused, even inside a tuple" {
  nan = 0.0 / 0.0
  expect ranked([(0.0, 1.0), each((nan, 1.0), (0.0, nan), (nan, nan))]) fails InvalidBounds {
    index: 1,
  }

  expect ranked([((1, nan), (2, 0.0))]) fails InvalidBounds { index: 0 }
  expect ranked([((1, 0.0), (2, nan))]) fails InvalidBounds { index: 0 }
}

test "when the lowest wins, the first item with crossed bounds or a NaN is refused" {
  expect ranked([(5, 9), (4, 2), (8, 1)], places: 1, winner: :lowest) fails InvalidBounds {
    index: 1,
  }

  with_nan = [(9.75, F64.infinity()), (9.5, 9.5), (9.25, 0.0 / 0.0)]
  expect ranked(with_nan, places: 2, winner: :lowest) fails InvalidBounds { index: 2 }
}

test "the first bad item is refused, ahead of a bad total" {
  expect pooled([(5, 9), (-1, 3), (4, 2)], 1, 0) fails InvalidCount { index: 1 }
  expect pooled([(5, 9), (4, 2), (-1, 3)], 1, 0) fails InvalidCount { index: 1 }
  expect pooled([(Int.min_value(), no_limit)], 1, no_limit) fails InvalidCount { index: 0 }
  expect "{InvalidCount { index: 1 }}"
    == "the item at index 1 has a low bound that is negative, or above its high one"
}

test "a total below the sum of the low bounds is refused" {
  expect pooled([(10, 100), (12, 20)], 1, 21) fails InvalidTotal { total: 21 }
  expect pooled([(1, 1)], 1, Int.min_value()) fails InvalidTotal { .. }
  expect "{InvalidTotal { total: 21 }}" == "the total of 21 is below the sum of the low bounds"
}

test "there may be no items, but the total still can't be negative" {
  ranking = pooled([], 1, 0)
  expect ranking.standings.is_empty() and ranking.is_decided()
  expect pooled([], 1, -1) fails InvalidTotal { total: -1 }
}

test "asking about an item that isn't in the list is refused" {
  items = items_of([(40, 50), (34, 44), (34, 44)])
  asked = each(3, -1, no_limit, Int.min_value())
  expect votes_to_clinch(items, 2, 118, asked) fails NoSuchItem { index } and index == asked
  expect "{NoSuchItem { index: 3 }}" == "there is no item at index 3"
}

test "a bad item or total is refused, whichever item is asked about" {
  asked = each(0, 2)
  expect votes_to_clinch(items_of([(5, 9), (-1, 3)]), 1, 0, asked) fails InvalidCount { index: 1 }
  expect votes_to_clinch(items_of([(5, 9), (1, 3)]), 1, 5, asked) fails InvalidTotal { total: 5 }
}
