test "a set counts as a list of flags does" (size: u8, changes: List<(u8, Bool)>) {
  var set = IndexSet.new(size), flags = List.filled(size, false)
  for (index, is_member) in changes.filter(change => change.0 < size) {
    set.set(index, is_member)
    flags[index] = is_member
  }

  for end in 0..=flags.size {
    expect set.count_below(end) == flags[..end].count(flag => flag)
  }
}

test "adding or removing an index twice counts once" {
  var set = IndexSet.new(8)
  for is_member in [true, true, false, false] {
    set.set(2, is_member)
    expect set.count_below(8) == Int(is_member)
  }
}
