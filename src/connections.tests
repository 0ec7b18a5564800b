import ./plan
import ./samples { sample }
import ./targets { Targets }

fn founders() -> List<Recording> { [sample("t", "0", "0"), sample("e", "1", "1")] }

fn founded() -> History {
  var split = Split(founders(), Set()), history = History()
  split.place(0, :tuning)
  split.place(1, :evaluation)
  history.record(split)
  history
}

// Returns what connects the first of these recordings to a side.
fn hops_to(side: Side, recordings: [Recording]) -> List<Hop> {
  split = plan.make(recordings, founded(), Targets {})
  Connections(split, founded(), side).from_recording(recordings[0])
}

test "a connection is followed through newcomers to an earlier recording" {
  recordings = [sample("a", "1", "cy"), sample("b", "0", "cy"), sample("c", "0", "cy")] + founders()
  expect hops_to(:evaluation, recordings)
    == [Hop { tie: :room("1"), name: "e", standing: :earlier }]
  expect hops_to(:tuning, recordings) == [
    Hop { tie: :wearer("cy"), name: "b", standing: :newcomer },
    Hop { tie: :room("0"), name: "t", standing: :earlier },
  ]
}

test "the shortest connection is the one that's given" {
  newcomers = [sample("a", "yard", "0"), sample("b", "yard", "cy"), sample("c", "0", "cy")]
  expect hops_to(:tuning, newcomers + founders())
    == [Hop { tie: :wearer("0"), name: "t", standing: :earlier }]
}

test "a connection may end at a tuning recording that's gone" {
  expect hops_to(:tuning, [sample("a", "1", "0"), sample("e", "1", "1")])
    == [Hop { tie: :wearer("0"), name: "t", standing: :former }]
}

type Label = Int where 0 <= it < 6

test "each held-out newcomer has a real chain to each side" (pairs: List<(Label, Label)>) {
  newcomers = List.filled_by(pairs.size, at => sample("{at}", "{pairs[at].0}", "{pairs[at].1}"))
  recordings = newcomers + founders()
  split = plan.make(recordings, founded(), Targets {})
  for (side, founder) in [(Side.tuning, "t"), (:evaluation, "e")] {
    connections = Connections(split, founded(), side)
    for held in 0..newcomers.size {
      if split.sides[held] is not none { continue }
      var at = held
      for hop in connections.from_recording(recordings[held]) {
        expect recordings[at].ties.has(hop.tie)
        at = recordings.find_where(recording => recording.name == hop.name)
          else panic("no such name")
        expect recordings[at].ties.has(hop.tie) and split.sides[at] == side
      }

      expect recordings[at].name == founder
    }
  }
}
