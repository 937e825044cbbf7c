fn group_of(lows: [Int]) -> Group {
  Group.new(List.filled_by(lows.size, index => Mark { score: lows[index], index }))
}

test "only a member that is listed later needs more than a tie" {
  var group = group_of([7, 10, 6, 1])
  own = Mark { score: 10, index: 1 }
  expect group.votes_to_pass(own) == 0
  group.set(0, true)
  expect group.votes_to_pass(own) == 3
  group.set(2, true)
  expect group.votes_to_pass(own) == 3 + 5
  group.set(0, false)
  expect group.votes_to_pass(own) == 5
}

test "the votes needed may not fit in an Int" {
  var group = group_of([Int.max_value(), 0, 0])
  for index in [1, 2] { group.set(index, true) }
  expect group.votes_to_pass(Mark { score: Int.max_value(), index: 0 }) == i128(1) << 64
}
