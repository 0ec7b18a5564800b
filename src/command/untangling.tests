// Which split is chosen with --untangle.
import server/scenarios { run_command, write_file }
import ../main { describe_crop, describe_session, refusal, snapshot, success, with_tool }

// Bob's visit to the lab and its crop make these one group.
fn describe_one_visit() {
  describe_session("lab", "ann", "dim bright dim bright")
  describe_session("lab", "amy", "dim bright dim bright")
  describe_session("hall", "bob", "dim bright")
  describe_session("lab", "bob", "dim")
  describe_crop("lab-bob-2", "lab", "bob", "lab-bob-1", "dim", "fast")
}

test "with no allowed split, untangling is refused and nothing changes" with scenarios {
  with_tool(() => {
    describe_one_visit()
    disk = snapshot(".")
    expect run_command("{each("preview in", "build in out")} --untangle {each(0, 1)}") == refusal(
      "found no allowed split with recordings on both sides and evaluation within 5 points of 20%. "
        + "Give a larger --untangle, set another target in split-targets.json, "
        + "or leave the option out"
    )
    expect snapshot(".") == disk
  })
}

test "--untangle takes a whole number from 0 up" with scenarios {
  with_tool(() => {
    describe_one_visit()
    for wrong in ["", "=", " -1", " 1.5", " 1e3", " two"] {
      result = run_command("preview in --untangle{wrong}")
      expect result.exit_code == 2 and result.stdout == "" and result.stderr.contains("--untangle")
    }

    huge = "9".repeat(30)
    expect run_command("preview in --untangle {huge}").stdout.contains("2 more, of {huge} allowed")
  })
}

test "an untangled build lasts, and a later batch can be untangled too" with scenarios {
  with_tool(() => {
    describe_one_visit()
    expect run_command("build in out --untangle 5") == success("""
      New
        tuning: lab-amy-1, lab-amy-2, lab-amy-3, lab-amy-4, lab-ann-1, lab-ann-2, lab-ann-3, lab-ann-4
        evaluation: hall-bob-1, hall-bob-2

      Balance
                         tuning        evaluation        target
        all recordings        8   80%           2   20%     20%
        lighting bright       4   50%           1   50%     50%
        lighting dim          4   50%           1   50%     50%
        motion fast           8  100%           2  100%    100%

      Oversized groups
        lab-amy-1 and 7 more, in tuning. The smaller side has room for 2.
          8 share room "lab"
          4 share wearer "amy"
          4 share wearer "ann"

      Held out
        lab-bob-1 would join the two sides:
          it shares room "lab" with lab-amy-1, which is in tuning
          it shares wearer "bob" with hall-bob-1, which is in evaluation
        lab-bob-2 would join the two sides:
          it shares room "lab" with lab-amy-1, which is in tuning
          it shares wearer "bob" with hall-bob-1, which is in evaluation

      Untangling
        Held out 2 more, of 5 allowed. Evaluation goes from 0% to 20%.

      12 recordings: 8 for tuning and 2 for evaluation in 2 groups, and 2 held out.
      """)

    expect run_command("build in out") == success("""
      Balance
                         tuning        evaluation        target
        all recordings        8   80%           2   20%     20%
        lighting bright       4   50%           1   50%     50%
        lighting dim          4   50%           1   50%     50%
        motion fast           8  100%           2  100%    100%

      Oversized groups
        lab-amy-1 and 7 more, in tuning. The smaller side has room for 2.
          8 share room "lab"
          4 share wearer "amy"
          4 share wearer "ann"

      Held out
        lab-bob-1 would join the two sides:
          it shares room "lab" with lab-amy-1, which is in tuning
          it shares wearer "bob" with hall-bob-1, which is in evaluation
        lab-bob-2 would join the two sides:
          it shares room "lab" with lab-amy-1, which is in tuning
          it shares wearer "bob" with hall-bob-1, which is in evaluation

      12 recordings: 8 for tuning and 2 for evaluation in 2 groups, and 2 held out.
      """)

    describe_session("yard", "cy", "dim bright dim bright")
    describe_session("yard", "ann", "dim")
    write_file("in/split-targets.json", `{"evaluation": 40}`)
    expect run_command("preview in --untangle 1") == success("""
      New
        evaluation: yard-cy-1, yard-cy-2, yard-cy-3, yard-cy-4

      Balance
                         tuning        evaluation        target
        all recordings        8   57%           6   43%     40%
        lighting bright       4   50%           3   50%     50%
        lighting dim          4   50%           3   50%     50%
        motion fast           8  100%           6  100%    100%

      Oversized groups
        lab-amy-1 and 7 more, in tuning. The smaller side has room for 6.
          8 share room "lab"
          4 share wearer "amy"
          4 share wearer "ann"

      Held out
        lab-bob-1 would join the two sides:
          it shares room "lab" with lab-amy-1, which is in tuning
          it shares wearer "bob" with hall-bob-1, which is in evaluation
        lab-bob-2 would join the two sides:
          it shares room "lab" with lab-amy-1, which is in tuning
          it shares wearer "bob" with hall-bob-1, which is in evaluation
        yard-ann-1 would join the two sides:
          it shares wearer "ann" with lab-ann-1, which is in tuning
          it shares room "yard" with yard-cy-1, which is in evaluation

      Untangling
        Held out 1 more, of 1 allowed. Evaluation goes from 13% to 43%.

      17 recordings: 8 for tuning and 6 for evaluation in 3 groups, and 3 held out.
      """)
  })
}

// Bob visits the lab once, and has only dim recordings. Cy visits twice, and has a better mix.
fn describe_two_visitors(evaluation: Int) {
  describe_session("lab", "ann", "bright bright bright dim bright")
  describe_session("hall", "bob", "dim dim")
  describe_session("lab", "bob", "dim")
  describe_session("yard", "cy", "dim bright")
  describe_session("lab", "cy", "dim dim")
  write_file("in/split-targets.json", "\{\"evaluation\": {evaluation}}")
}

test "a good mix is worth holding out more, if that's allowed" with scenarios {
  with_tool(() => {
    describe_two_visitors(evaluation: 17)
    expect run_command("preview in --untangle 1") == success("""
      New
        tuning: lab-ann-1, lab-ann-2, lab-ann-3, lab-ann-4, lab-ann-5, lab-cy-1, lab-cy-2, yard-cy-1, yard-cy-2
        evaluation: hall-bob-1, hall-bob-2

      Balance
                         tuning        evaluation        target
        all recordings        9   82%           2   18%     17%
        lighting bright       5   56%           0    0%     45%  missing from evaluation
        lighting dim          4   44%           2  100%     55%
        motion fast           9  100%           2  100%    100%

      Oversized groups
        lab-ann-1 and 8 more, in tuning. The smaller side has room for 2.
          7 share room "lab"
          5 share wearer "ann"
          4 share wearer "cy"

      Held out
        lab-bob-1 would join the two sides:
          it shares room "lab" with lab-ann-1, which is in tuning
          it shares wearer "bob" with hall-bob-1, which is in evaluation

      Untangling
        Held out 1 more, of 1 allowed. Evaluation goes from 0% to 18%.

      12 recordings: 9 for tuning and 2 for evaluation in 2 groups, and 1 held out.
      """)

    expect run_command("preview in --untangle 2") == success("""
      New
        tuning: hall-bob-1, hall-bob-2, lab-ann-1, lab-ann-2, lab-ann-3, lab-ann-4, lab-ann-5, lab-bob-1
        evaluation: yard-cy-1, yard-cy-2

      Balance
                         tuning        evaluation        target
        all recordings        8   80%           2   20%     17%
        lighting bright       4   50%           1   50%     50%
        lighting dim          4   50%           1   50%     50%
        motion fast           8  100%           2  100%    100%

      Oversized groups
        hall-bob-1 and 7 more, in tuning. The smaller side has room for 2.
          6 share room "lab"
          5 share wearer "ann"
          3 share wearer "bob"

      Held out
        lab-cy-1 would join the two sides:
          it shares room "lab" with lab-ann-1, which is in tuning
          it shares wearer "cy" with yard-cy-1, which is in evaluation
        lab-cy-2 would join the two sides:
          it shares room "lab" with lab-ann-1, which is in tuning
          it shares wearer "cy" with yard-cy-1, which is in evaluation

      Untangling
        Held out 2 more, of 2 allowed. Evaluation goes from 0% to 20%.

      12 recordings: 8 for tuning and 2 for evaluation in 2 groups, and 2 held out.
      """)
  })
}

test "untangling keeps what's named with --tuned, and exactly 5 points is within" with scenarios {
  with_tool(() => {
    describe_two_visitors(evaluation: 13)
    expect run_command("preview in --untangle 2 --tuned yard-cy-1 --tuned lab-ann-1") == success("""
      New
        tuning: lab-ann-2, lab-ann-3, lab-ann-4, lab-ann-5, lab-cy-1, lab-cy-2, yard-cy-2
        evaluation: hall-bob-1, hall-bob-2

      Balance
                         tuning        evaluation        target
        all recordings        9   82%           2   18%     13%
        lighting bright       5   56%           0    0%     45%  missing from evaluation
        lighting dim          4   44%           2  100%     55%
        motion fast           9  100%           2  100%    100%

      Oversized groups
        lab-ann-1 and 8 more, in tuning. The smaller side has room for 2.
          7 share room "lab"
          5 share wearer "ann"
          4 share wearer "cy"

      Held out
        lab-bob-1 would join the two sides:
          it shares room "lab" with lab-ann-1, which is in tuning
          it shares wearer "bob" with hall-bob-1, which is in evaluation

      Untangling
        Held out 1 more, of 2 allowed. Evaluation goes from 0% to 18%.

      12 recordings: 9 for tuning and 2 for evaluation in 2 groups, and 1 held out.
      """)
  })
}

test "untangling holds out nothing if there's no need" with scenarios {
  with_tool(() => {
    describe_session("lab", "ann", "dim dim")
    describe_session("lab", "cy", "dim")
    describe_session("yard", "cy", "dim")
    describe_session("hall", "bob", "dim")
    expect run_command("preview in --untangle 3") == success("""
      New
        tuning: lab-ann-1, lab-ann-2, lab-cy-1, yard-cy-1
        evaluation: hall-bob-1

      Balance
                        tuning        evaluation        target
        all recordings       4   80%           1   20%     20%
        lighting dim         4  100%           1  100%    100%
        motion fast          4  100%           1  100%    100%

      Oversized groups
        lab-ann-1 and 3 more, in tuning. The smaller side has room for 1.
          3 share room "lab"
          2 share wearer "ann"
          2 share wearer "cy"

      Untangling
        Held out 0 more, of 3 allowed. Evaluation goes from 20% to 20%.

      5 recordings: 4 for tuning and 1 for evaluation in 2 groups, and 0 held out.
      """)
  })
}
