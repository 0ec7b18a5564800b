import ./samples { sample }

fn tune(edit history: History, name: Str, room: Str) {
  var split = Split([sample(name, room, "ann")], Set())
  split.place(0, :tuning)
  history.record(split)
}

test "a recording's old ties are kept when it's described differently" {
  var history = History()
  tune(edit history, "a", "lab")
  tune(edit history, "a", "hall")
  expect history.tuned_ties()
    == Set.of([Tie.room("lab"), :room("hall"), :wearer("ann"), :original("a")])
}

test "a saved history reads back" (history: History) {
  expect json.decode_saved<History>(json.encode(history)) == history
}

test "a history that lacks a part isn't taken for an empty one" {
  expect json.decode_saved<History>(each("", `{}`, `{"evaluation": []}`)) fails json.Error { .. }
}
