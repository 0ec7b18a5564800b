import ./samples { sample }

test "a recording is refused a side if it's tied to the other" {
  var split = Split([sample("a", "lab", "ann"), sample("b", "hall", "ann")], Set())
  split.place(0, :tuning)
  split.place(1, :evaluation)
  expect split.sides == [:tuning, none]
  expect split.side_of(:room("hall")) is none

  split.place(1, :tuning)
  expect split.sides == [:tuning, :tuning]
}

test "a room that was once tuned on is closed to evaluation" {
  var split = Split([sample("a", "lab", "ann")], Set.of([Tie.room("lab")]))
  split.place(0, :evaluation)
  expect split.sides == [none]
}

test "a room and a wearer with the same name aren't a tie" {
  var split = Split([sample("a", "paris", "ann"), sample("b", "lab", "paris")], Set())
  split.place(0, :tuning)
  split.place(1, :evaluation)
  expect split.sides == [:tuning, :evaluation]
}
