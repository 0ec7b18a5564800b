import ./samples { sample }

// The first and third share nothing, and the last is tied to each of them.
fn chain() -> Split {
  Split(
    [
      sample("a", "lab", "ann"),
      sample("b", "yard", "cy"),
      sample("c", "hall", "bob"),
      sample("d", "lab", "bob"),
    ],
    Set(),
  )
}

test "recordings that are connected only through others form one group" {
  expect find(chain(), _ => true).map(group => group.members) == [[0, 2, 3], [1]]
}

test "a recording that's left out connects nothing" {
  expect find(chain(), index => index != 3).map(group => group.members) == [[0], [1], [2]]
}

test "a group takes the side of any member that's placed" {
  var split = chain()
  split.place(2, :evaluation)
  expect find(split, _ => true).map(group => group.side) == [:evaluation, none]
}
