import ./plan
import ./samples { founded, founders, numbered_sample, sample }
import ./targets { Targets }

// Returns what connects the first of these recordings to a side.
fn hops_to(side: Side, recordings: [Recording]) -> List<Hop> {
  split = plan.make(recordings, founded(), Targets {})
  Connections(split, founded(), side).from_recording(recordings[0])
}

test "a connection is followed through newcomers to an earlier recording" {
  recordings =
    [sample("a", "hall", "cy"), sample("b", "lab", "cy"), sample("c", "lab", "cy")] + founders()
  expect hops_to(:evaluation, recordings)
    == [Hop { tie: :room("hall"), name: "e1", standing: :earlier }]
  expect hops_to(:tuning, recordings) == [
    Hop { tie: :wearer("cy"), name: "b", standing: :newcomer },
    Hop { tie: :room("lab"), name: "t1", standing: :earlier },
  ]
}

test "the shortest connection is the one that's given" {
  newcomers = [sample("a", "yard", "ann"), sample("b", "yard", "cy"), sample("c", "lab", "cy")]
  expect hops_to(:tuning, newcomers + founders())
    == [Hop { tie: :wearer("ann"), name: "t1", standing: :earlier }]
}

test "a connection may end at a tuning recording that's gone" {
  expect hops_to(:tuning, [sample("a", "hall", "ann"), sample("e1", "hall", "bob")])
    == [Hop { tie: :wearer("ann"), name: "t1", standing: :former }]
}

// The same, if the first recording is held out, and the other newcomers go to evaluation.
fn hops_to_evaluation(recordings: [Recording]) -> List<Hop> {
  split = plan.make_by(recordings, founded(), (_, _) => recordings.map(_ => some(Side.evaluation)))
  expect split.sides[0] is none
  Connections(split, founded(), :evaluation).from_recording(recordings[0])
}

test "with no chain, a connection is by the first tie, to the first newcomer that has it" {
  ties: List<Tie> = [:room("lab"), :room("yard"), :room("attic"), :wearer("cy"), :original("b")]
  others = [sample("b", "attic", "cy"), sample("c", "yard", "cy"), sample("d", "yard", "cy")]
  (first, name) = each((1, "c"), (2, "b"), (3, "b"), (4, "b"))
  held = Recording { ..sample("a", "lab", "cy"), ties: ties[..1] + ties[first..] }
  expect hops_to_evaluation([held] + others + founders())
    == [Hop { tie: ties[first], name, standing: :arrival }]
}

test "a chain to an earlier recording comes before a first tie that has none" {
  ties: List<Tie> = [:room("lab"), :room("yard"), :wearer("cy")]
  held = Recording { ..sample("a", "lab", "cy"), ties }
  expect hops_to_evaluation(
    [held, sample("b", "yard", "di"), sample("c", "hall", "cy")] + founders()
  )
    == [
      Hop { tie: :wearer("cy"), name: "c", standing: :newcomer },
      Hop { tie: :room("hall"), name: "e1", standing: :earlier },
    ]
}

type Label = Int where 0 <= it < 6

test "each held-out newcomer has a real chain to each side" (pairs: List<(Label, Label)>) {
  newcomers = List.filled_by(pairs.size, at => numbered_sample("{at}", pairs[at].0, pairs[at].1))
  recordings = newcomers + founders()
  split = plan.make(recordings, founded(), Targets {})
  for (side, founder) in [(Side.tuning, "t1"), (:evaluation, "e1")] {
    connections = Connections(split, founded(), side)
    for held in 0..newcomers.size {
      if split.sides[held] is not none { continue }
      var at = held
      for hop in connections.from_recording(recordings[held]) {
        expect recordings[at].ties.has(hop.tie)
        at = recordings.find_where(recording => recording.name == hop.name)
          else panic("no such name")
        expect recordings[at].ties.has(hop.tie) and split.sides[at] == side
      }

      expect recordings[at].name == founder
    }
  }
}
