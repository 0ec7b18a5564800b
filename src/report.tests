import ./balance_table { read_balance }
import ./plan
import ./recording { Recording }
import ./samples { sample }

// Returns the report on these recordings, and records them as a build does.
fn build(edit history: History, recordings: [Recording], targets: Targets = Targets {}) -> Text {
  split = plan.make(recordings, history, targets)
  text = describe(split, history, targets, untangled: none, excluded: [])
  history.record(split)
  text
}

fn first_batch() -> List<Recording> {
  [
    sample("e1", "hall", "bob", "dim"),
    sample("t1", "lab", "ann"),
    sample("t2", "lab", "amy", "dim"),
    sample("t3", "lab", "amy", "dim", "fast"),
  ]
}

test "a first report has the newcomers, the balance and the oversized groups" {
  var history = History()
  expect build(edit history, first_batch(), Targets { lighting: Map.of_pairs([("dark", 10)]) })
    == """
      New
        tuning: t1, t2, t3
        evaluation: e1

      Balance
                         tuning       evaluation        target
        all recordings        3  75%           1   25%     20%
        lighting bright       1  33%           0    0%     23%  missing from evaluation
        lighting dark         0   0%           0    0%     10%  no recordings
        lighting dim          2  67%           1  100%     68%
        motion fast           1  33%           0    0%     25%  missing from evaluation
        motion slow           2  67%           1  100%     75%

      Oversized groups
        t1 and 2 more, in tuning. The smaller side has room for 1.
          3 share room "lab"
          2 share wearer "amy"

      4 recordings: 3 for tuning and 1 for evaluation in 2 groups, and 0 held out.

      """
}

test "a held-out newcomer's connection to each side is spelled out" {
  var history = History()
  _ = build(edit history, first_batch())
  newcomers = [sample("a", "hall", "cy"), sample("b", "lab", "cy"), sample("c", "lab", "cy")]
  expect build(edit history, first_batch() + newcomers).contains("""
    Held out
      a would join the two sides:
        it shares wearer "cy" with b, which shares room "lab" with t1, which is in tuning
        it shares room "hall" with e1, which is in evaluation

    7 recordings: 5 for tuning and 1 for evaluation in 2 groups, and 1 held out.
    """)
}

test "a connection through a take is named as one" {
  var history = History(), crop = sample("crop", "hall", "bob")
  _ = build(edit history, first_batch())
  crop.ties.push(:original("t1"))
  expect build(edit history, first_batch() + [crop])
    .contains(`it shares take "t1" with t1, which is in tuning`)
}

test "the balance leaves out what's held out, and notes a condition that tuning lacks" {
  var history = History()
  _ = build(edit history, first_batch())
  newcomers = [sample("e2", "hall", "bob", "dark"), sample("held", "lab", "bob", "strobe")]
  expect build(edit history, first_batch() + newcomers).contains("""
    Balance
                       tuning       evaluation        target
      all recordings        3  60%           2   40%     20%
      lighting bright       1  33%           0    0%     20%  missing from evaluation
      lighting dark         0   0%           1   50%     20%  missing from tuning
      lighting dim          2  67%           1   50%     60%
    """)
}

test "oversized groups come largest first, and are measured against the smaller side" {
  var history = History()
  recordings = [
    sample("a1", "hall", "bob"),
    sample("a2", "hall", "bea"),
    sample("b1", "lab", "ann"),
    sample("b2", "lab", "ann"),
    sample("b3", "lab", "ann"),
    sample("b4", "lab", "amy"),
    sample("b5", "lab", "amy"),
    sample("c1", "yard", "cy"),
  ]

  expect build(edit history, recordings, Targets { evaluation: 90 }).contains("""
    Oversized groups
      b1 and 4 more, in evaluation. The smaller side has room for 1.
        5 share room "lab"
        3 share wearer "ann"
        2 share wearer "amy"
      a1 and 1 more, in evaluation. The smaller side has room for 1.
        2 share room "hall"

    8 recordings
    """)
}

test "a withdrawal is explained, even if nothing is left on either side" {
  var history = History()
  _ = build(edit history, first_batch())
  expect build(edit history, [sample("e1", "hall", "ann")]).ends_with("""
    Held out
      e1 is withdrawn from evaluation:
        it shares wearer "ann" with t1, as it was when it was used for tuning

    1 recording: 0 for tuning and 0 for evaluation in 0 groups, and 1 held out.

    """)
}

test "a name can't add a line or move the cursor" {
  var history = History()
  text = build(edit history, [sample("a\nb\u{1b}[2J", "lab", "ann")])
  expect text.contains("a\u{fffd}b\u{fffd}[2J")
}

test "a target is shown as it was written, even for a few recordings" {
  var history = History()
  targets = Targets { evaluation: 10, lighting: Map.of_pairs([("dim", 34)]) }
  expect build(edit history, first_batch(), targets).contains("""
      lighting bright       1  33%           0    0%     66%  missing from evaluation
      lighting dim          2  67%           1  100%     34%
    """)
}

type Share = Int where 1 <= it <= 99

test "any targets are shown as they were written" (evaluation: Share, dim: Share, fast: Share) {
  var history = History()
  targets = Targets {
    evaluation,
    lighting: Map.of_pairs([("dim", dim)]),
    motion: Map.of_pairs([("fast", fast)]),
  }

  shown = read_balance(build(edit history, first_batch(), targets))
  expect shown.overall.target == evaluation
  expect shown.mix.map(row => row.target) == [100 - dim, dim, fast, 100 - fast]
}
