// Examples of the votes to clinch.

import rankbounds { Item, votes_to_clinch }

import ./support/examples { items_of, no_limit, quintillion, to_clinch }

test "an item that is certainly in needs no votes, and one that loses ties needs more" {
  expect to_clinch([(40, 50), (34, 44), (34, 44)], 2, 118) == [0, 5, 6]
  expect to_clinch([(35, 45), (35, 45), (40, 50)], 2, 120) == [5, 5, 1]
  expect to_clinch([(35, 45), (40, 50), (35, 45)], 2, 120) == [5, 0, 6]
}

test "no votes are enough for an item that is certainly out" {
  bounds = [50, 44, 43, 42, 20].map(count => (count, count + 10))
  expect to_clinch(bounds, 3, 219) == [0, 6, 7, 8, none]
}

test "an undecided item may be unable to clinch by its own votes" {
  expect to_clinch([(20, 30), (19, 20), (18, 20), (15, 25), (14, 24)], 2, 92) == [0, 1, none, 6, 6]
}

test "a smaller pool takes fewer votes to clinch" {
  expect to_clinch([(10, 100), (12, 20)], 1, 120) == [10, none]
  expect to_clinch([(10, 100), (12, 20)], 1, 27) == [4, 2]
}

test "items that share an id each have their own votes to clinch" {
  items = items_of([(40, 50), (34, 44), (34, 44)]).map(item => Item { ..item, id: 7 })
  indexes = [0, 1, 2]
  expect indexes.map(index => votes_to_clinch(items, 2, 118, index)) == [0, 5, 6]
  expect indexes.map(index => votes_to_clinch(items, 0, 118, index)) == [none, none, none]
  expect indexes.map(index => votes_to_clinch(items, 3, 118, index)) == [0, 0, 0]
}

test "the votes to clinch may be as large as an Int" {
  bounds = [3 * quintillion, 0, 0, 0, 0].map(low => (low, no_limit))
  expect to_clinch(bounds, 2, 9 * quintillion)[..3] == [0, 3 * quintillion, 3 * quintillion + 1]
  expect to_clinch([(0, no_limit), (0, no_limit)], 1, no_limit) == [1 << 62, 1 << 62]
  expect to_clinch([(no_limit, no_limit), (0, no_limit)], 1, no_limit) == [0, none]
}
