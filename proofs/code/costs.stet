// What it costs to get some rivals past an item. The proofs of both ways to a worst rank use this.

import ../../marks { Mark, is_ahead }

pub spec fn cost(rival: Mark<Int>, own: Mark<Int>) -> Int {
  max(own.score - rival.score + Int(own.index < rival.index), 0)
}

pub spec fn total_cost(rivals: [Mark<Int>], own: Mark<Int>) -> Int {
  rivals.sum(rival => cost(rival, own))
}

// How many of these marks belong to the item at this index.
pub spec fn times_in(marks: [Mark<Int>], index: Int) -> Int {
  marks.count(mark => mark.index == index)
}

// Whether there's one mark for each item, in the order given.
pub spec fn are_by_index(marks: [Mark<Int>]) -> Bool {
  every index, mark in marks { mark.index == index }
}

pub spec fn are_among(marks: [Mark<Int>], lows: [Mark<Int>]) -> Bool {
  every mark in marks { 0 <= mark.index < lows.size and mark == lows[mark.index] }
}

// A list of different rivals can be counted and added up by their indexes instead.
pub proof fn add_up_by_index(rivals: [Mark<Int>], lows: [Mark<Int>], own: Mark<Int>) {
  require are_among(rivals, lows), every index in 0..lows.size { times_in(rivals, index) <= 1 }
  claim rivals.size == range_list(0, lows.size).count(index => times_in(rivals, index) > 0)
  claim total_cost(rivals, own)
    == range_list(0, lows.size)
      .sum(index => if times_in(rivals, index) > 0 { cost(lows[index], own) } else { 0 })

  if rivals.last() is some(last) {
    rest = rivals[..rivals.size - 1]

    add_up_by_index(rest, lows, own)
    count_differs_at(
      range_list(0, lows.size),
      last.index,
      index => times_in(rivals, index) > 0,
      index => times_in(rest, index) > 0,
    )
  }
}

// Sorting leaves one mark for each item.
pub proof fn each_is_there_once(sorted: [Mark<Int>], marks: [Mark<Int>]) {
  require are_by_index(marks), is_permutation(sorted, marks)
  claim are_among(sorted, marks)
  claim every index in 0..marks.size { times_in(sorted, index) == 1 }
}
