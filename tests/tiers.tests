// Examples of tiers.

import ./support/examples { letters, ranked }

test "tiers come from the top down" {
  expect ranked([(40, 60), (0, 10), (90, 99), (50, 70)]).tiers().map(letters) == ["C", "AD", "B"]
}

test "a chain of overlaps is one tier, though its ends are in a settled order" {
  expect ranked([(0, 4), (3, 7), (6, 9)]).tiers().map(letters) == ["BCA"]
}

test "one wide item joins the tiers that it spans" {
  expect ranked([(9, 9), (5, 5), (1, 1), (0, 10)]).tiers().map(letters) == ["ADBC"]
}

test "the tie rule settles tiers too" {
  expect ranked([(5, 5), (5, 5), (0, 5)]).tiers().map(letters) == ["A", "B", "C"]
  expect ranked([(0, 5), (5, 5), (5, 5)]).tiers().map(letters) == ["ABC"]
}

test "no items make no tiers" { expect ranked<Int>([]).tiers().is_empty() }
