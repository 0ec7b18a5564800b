import ./samples { sample }

// The first and third share nothing, and the last is tied to each of them.
fn groups_with(sides: [Side?]) -> List<Group> {
  var split = Split(
    [
      sample("a", "lab", "ann"),
      sample("b", "yard", "cy"),
      sample("c", "hall", "bob"),
      sample("d", "lab", "bob"),
    ],
    Set(),
  )

  for side in Side.all { split.place_all(side, sides.map(each => each == side)) }
  find(split)
}

test "recordings that are connected only through others form one group" {
  expect groups_with([:tuning, :tuning, :tuning, :tuning]).map(group => group.members)
    == [[0, 2, 3], [1]]
}

test "a recording that's held out connects nothing" {
  expect groups_with([:tuning, :tuning, :tuning, none]).map(group => group.members)
    == [[0], [1], [2]]
}

test "a group has its members' side" {
  expect groups_with([:evaluation, :tuning, :evaluation, :evaluation]).map(group => group.side)
    == [:evaluation, :tuning]
}
