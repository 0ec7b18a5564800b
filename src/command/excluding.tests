// Recordings that are marked "exclude".
import io
import server/scenarios { read_file, run_command, write_file }
import ../main {
  blaming, build_before_changes, build_founders, describe, describe_crop, describe_founders,
  describe_session, exclude, linked, refusal, snapshot, success, with_tool,
}

test "a build unlinks an excluded recording, which returns once the mark is off" with scenarios {
  with_tool(() => {
    build_founders()
    exclude("t2")
    exclude("e1")
    expect run_command("build in out").exit_code == 0
    expect linked("tuning") == ["t1"] and linked("evaluation") == []

    describe_founders()
    expect not run_command("build in out").stdout.contains("New")
    expect linked("tuning") == ["t1", "t2"] and linked("evaluation") == ["e1"]
  })
}

test "an excluded recording is listed, and is in no other part of the report" with scenarios {
  with_tool(() => {
    describe("lab-ann", "lab", "ann", "dim", "fast")
    describe("lab-amy", "lab", "amy", "bright", "slow")
    describe("yard-amy", "yard", "amy", "bright", "fast")
    describe("yard-cy", "yard", "cy", "dim", "slow")
    describe("hall-bob", "hall", "bob", "dim", "fast")
    describe("hall-bea", "hall", "bea", "bright", "slow")
    describe("lab-bob", "lab", "bob", "dark", "fast")
    exclude("lab-bob")
    write_file("in/split-targets.json", `{"evaluation": 33}`)
    expect run_command("build in out") == success("""
      New
        tuning: lab-amy, lab-ann, yard-amy, yard-cy
        evaluation: hall-bea, hall-bob

      Excluded
        lab-bob

      Balance
                         tuning       evaluation       target
        all recordings        4  67%           2  33%     33%
        lighting bright       2  50%           1  50%     50%
        lighting dim          2  50%           1  50%     50%
        motion fast           2  50%           1  50%     50%
        motion slow           2  50%           1  50%     50%

      Oversized groups
        lab-amy and 3 more, in tuning. The smaller side has room for 2.
          2 share room "lab"
          2 share wearer "amy"
          2 share room "yard"

      6 recordings: 4 for tuning and 2 for evaluation in 2 groups, and 0 held out.
      """)

    describe("lab-bob", "lab", "bob", "dark", "fast")
    exclude("lab-bob", "false")
    expect run_command("preview in") == success("""
      Balance
                         tuning       evaluation       target
        all recordings        4  67%           2  33%     33%
        lighting bright       2  50%           1  50%     50%
        lighting dim          2  50%           1  50%     50%
        motion fast           2  50%           1  50%     50%
        motion slow           2  50%           1  50%     50%

      Oversized groups
        lab-amy and 3 more, in tuning. The smaller side has room for 2.
          2 share room "lab"
          2 share wearer "amy"
          2 share room "yard"

      Held out
        lab-bob would join the two sides:
          it shares room "lab" with lab-amy, which is in tuning
          it shares wearer "bob" with hall-bob, which is in evaluation

      7 recordings: 4 for tuning and 2 for evaluation in 2 groups, and 1 held out.
      """)

    describe("lab-bob", "lab", "bob", "dark", "fast")
    exclude("lab-bob")
    exclude("hall-bea")
    expect run_command("build in out") == success("""
      Excluded
        hall-bea
        lab-bob

      Balance
                         tuning       evaluation        target
        all recordings        4  80%           1   20%     33%
        lighting bright       2  50%           0    0%     40%  missing from evaluation
        lighting dim          2  50%           1  100%     60%
        motion fast           2  50%           1  100%     60%
        motion slow           2  50%           0    0%     40%  missing from evaluation

      Oversized groups
        lab-amy and 3 more, in tuning. The smaller side has room for 2.
          2 share room "lab"
          2 share wearer "amy"
          2 share room "yard"

      5 recordings: 4 for tuning and 1 for evaluation in 2 groups, and 0 held out.
      """)

    describe("hall-bea", "hall", "bea", "bright", "slow")
    expect run_command("build in out") == success("""
      Excluded
        lab-bob

      Balance
                         tuning       evaluation       target
        all recordings        4  67%           2  33%     33%
        lighting bright       2  50%           1  50%     50%
        lighting dim          2  50%           1  50%     50%
        motion fast           2  50%           1  50%     50%
        motion slow           2  50%           1  50%     50%

      Oversized groups
        lab-amy and 3 more, in tuning. The smaller side has room for 2.
          2 share room "lab"
          2 share wearer "amy"
          2 share room "yard"

      6 recordings: 4 for tuning and 2 for evaluation in 2 groups, and 0 held out.
      """)
  })
}

test "an excluded recording doesn't count toward --untangle" with scenarios {
  with_tool(() => {
    describe_session("lab", "ann", "dim bright dim bright")
    describe_session("lab", "amy", "dim bright dim bright")
    describe_session("hall", "bob", "dim bright")
    describe_session("lab", "bob", "dim dim")
    exclude("lab-bob-2")
    expect run_command("preview in --untangle 1") == success("""
      New
        tuning: lab-amy-1, lab-amy-2, lab-amy-3, lab-amy-4, lab-ann-1, lab-ann-2, lab-ann-3, lab-ann-4
        evaluation: hall-bob-1, hall-bob-2

      Excluded
        lab-bob-2

      Balance
                         tuning        evaluation        target
        all recordings        8   80%           2   20%     20%
        lighting bright       4   50%           1   50%     50%
        lighting dim          4   50%           1   50%     50%
        motion fast           8  100%           2  100%    100%

      Oversized groups
        lab-amy-1 and 7 more, in tuning. The smaller side has room for 2.
          8 share room "lab"
          4 share wearer "amy"
          4 share wearer "ann"

      Held out
        lab-bob-1 would join the two sides:
          it shares room "lab" with lab-amy-1, which is in tuning
          it shares wearer "bob" with hall-bob-1, which is in evaluation

      Untangling
        Held out 1 more, of 1 allowed. Evaluation goes from 0% to 20%.

      11 recordings: 8 for tuning and 2 for evaluation in 2 groups, and 1 held out.
      """)
  })
}

test "an excluded description still has to be readable" with scenarios {
  with_tool(() => {
    describe("lab-ann", "lab", "ann", "dim", "fast")
    describe("hall-bob", "hall", "bob", "dim", "fast")
    describe("dock-di", "dock", "di", "dim", "fast")
    exclude("dock-di", `"yes"`)
    expect run_command("build in out")
      == refusal(`in/dock-di/recording.json: "exclude": must be true or false`)

    write_file("in/dock-di/recording.json", `{"exclude": true}`)
    expect run_command("preview in") == refusal(`in/dock-di/recording.json: "room": is needed`)
  })
}

test "if every recording is excluded, the command is refused and nothing changes" with scenarios {
  with_tool(() => {
    describe("lab-ann", "lab", "ann", "dim", "fast")
    describe("hall-bob", "hall", "bob", "dim", "fast")
    if each(false, true) { expect run_command("build in out").exit_code == 0 }
    exclude("lab-ann")
    exclude("hall-bob")
    disk = snapshot(".")
    expect run_command(each("preview in", "build in out", "build in out --untangle 1"))
      == refusal("in: all of the recordings are excluded")
    expect snapshot(".") == disk
  })
}

test "what was tuned on still counts once it's excluded" with scenarios {
  with_tool(() => {
    build_founders()
    exclude("t2")
    describe("bridge", "hall", "amy")
    expect run_command("build in out").stdout
      .contains(`it shares wearer "amy" with t2, as it was when it was used for tuning`)
    expect linked("tuning") == ["t1"] and linked("evaluation") == ["e1"]
  })
}

test "an excluded recording can be named with --tuned, and is then tuned on for good"
    with scenarios {
  with_tool(() => {
    build_before_changes()
    name = each("new", "e1")
    describe(name, "barn", "cy")
    exclude(name)
    expect run_command("build in out --tuned {name}").stdout
      .contains("it shares wearer \"cy\" with {name}, as it was when it was used for tuning")
    expect linked("tuning") == ["t1"]
      and not linked("evaluation").any(each => each == name or each == "e2")

    describe(name, "barn", "cy")
    expect run_command("build in out").exit_code == 0
    expect linked("tuning") == [name, "t1"]
  })
}

test "excluded recordings that are named with --tuned stay uncounted" with scenarios {
  with_tool(() => {
    write_file("in/split-targets.json", `{"evaluation": 60}`)
    describe("t1", "lab", "ann", "dim", "fast")
    describe("t2", "lab", "amy", "dim", "fast")
    describe("e1", "hall", "bob", "dim", "fast")
    describe("e2", "yard", "cy", "dim", "fast")
    describe("e3", "attic", "eve", "dim", "fast")
    expect run_command("build in out --tuned t1").exit_code == 0

    describe("t1", "hall", "di", "dim", "fast")
    describe("n", "dock", "di", "dim", "fast")
    describe("x", "barn", "cy", "dim", "fast")
    exclude("t1")
    exclude("x")
    expect run_command("build in out") == blaming([("t1", `room "hall"`, "e1")])
    expect run_command("build in out --tuned t1 --tuned x") == success("""
      New
        tuning: n

      Excluded
        t1
        x

      Balance
                        tuning        evaluation        target
        all recordings       2   67%           1   33%     60%
        lighting dim         2  100%           1  100%    100%
        motion fast          2  100%           1  100%    100%

      Held out
        e1 is withdrawn from evaluation:
          it shares room "hall" with t1, as it was when it was used for tuning
        e2 is withdrawn from evaluation:
          it shares wearer "cy" with x, as it was when it was used for tuning

      5 recordings: 2 for tuning and 1 for evaluation in 3 groups, and 2 held out.
      """)
    expect linked("tuning") == ["n", "t2"] and linked("evaluation") == ["e3"]
  })
}

test "a correction to an excluded tuning recording is remembered" with scenarios {
  with_tool(() => {
    build_before_changes()
    describe("t1", "attic", "ann")
    exclude("t1")
    expect run_command("build in out").exit_code == 0

    io.remove_tree("in/t1")
    describe("bridge", "attic", "bob")
    expect run_command("build in out").stdout
      .contains(`it shares room "attic" with t1, as it was when it was used for tuning`)
    expect linked("tuning") == [] and linked("evaluation") == ["e1", "e2"]
  })
}

test "a changed folder is refused though it's excluded" with scenarios {
  with_tool(() => {
    build_before_changes()
    (room, source, tie, withdrawn) =
      each(("hall", "t1", `room "hall"`, "e1"), ("lab a", "e2", `take "e2"`, "e2"))
    describe_crop("t1", room, "ann", source)
    exclude("t1")
    disk = snapshot(".")
    expect run_command(each("preview in", "build in out")) == blaming([("t1", tie, withdrawn)])
    expect snapshot(".") == disk
  })
}

test "a changed folder is blamed for a take that leads through an excluded one" with scenarios {
  with_tool(() => {
    build_before_changes()
    describe_crop("middle", "attic", "di", "e2")
    exclude("middle")
    describe_crop("t1", "lab a", "ann", "middle")
    expect run_command("build in out") == blaming([("t1", `take "middle"`, "e2")])
  })
}

test "a crop is held out for the take of its excluded source" with scenarios {
  with_tool(() => {
    write_file(
      "in/split-history.json",
      `{"tuning": {"t": [{"room": "lab"}, {"wearer": "ann"}, {"original": "t"}]},`
        + `"evaluation": ["e"], "sources": {"t": ["t"], "e": ["e"]}}`,
    )
    describe("t", "lab", "ann", "dim", "fast")
    describe("e", "hall", "bob", "dim", "fast")
    describe_crop("mid", "yard", "cy", "t", "dim", "fast")
    exclude("mid")
    describe_crop("crop", "hall", "bob", "mid", "dim", "fast")
    expect run_command("build in out") == success("""
      Excluded
        mid

      Balance
                        tuning        evaluation        target
        all recordings       1   50%           1   50%     20%
        lighting dim         1  100%           1  100%    100%
        motion fast          1  100%           1  100%    100%

      Held out
        crop would join the two sides:
          it shares take "t" with t, which is in tuning
          it shares room "hall" with e, which is in evaluation

      3 recordings: 1 for tuning and 1 for evaluation in 2 groups, and 1 held out.
      """)
  })
}

test "a crop of an excluded crop of a tuning take isn't evaluated" with scenarios {
  with_tool(() => {
    build_founders()
    if each(false, true) {
      describe("crop", "hall", "bob")
      expect run_command("build in out").stdout.starts_with("New\n  evaluation: crop\n")
    }

    describe_crop("crop", "yard", "cy", "t1")
    exclude("crop")
    describe_crop("recrop", "hall", "bob", "crop")
    expect run_command("build in out").stdout.contains(`it shares take "t1" with t1`)
    expect linked("evaluation") == ["e1"]

    io.remove_tree("in/crop")
    expect run_command("build in out").stdout.contains("recrop would join the two sides")
    expect linked("evaluation") == ["e1"]
  })
}

test "an excluded recording doesn't tie its own takes together, unless it has a crop"
    with scenarios {
  with_tool(() => {
    build_founders()
    write_file(
      "in/montage/recording.json",
      `{"room": "lab", "wearer": "bob", "take": ["t1", "e1"], "lighting": "dim", "motion": "slow"}`,
    )
    exclude("montage")
    expect run_command("build in out").stdout.ends_with("in 2 groups, and 0 held out.\n")

    describe_crop("crop", "yard", "cy", "montage")
    expect run_command("build in out").stdout.contains("crop would join the two sides")
    expect linked("tuning") == ["t1", "t2"] and linked("evaluation") == ["e1"]
  })
}

test "a take that a build has seen isn't forgotten until the mark is off" with scenarios {
  with_tool(() => {
    build_founders()
    describe_crop("crop", "hall", "bob", "t1")
    describe_crop("recrop", "hall", "bob", "crop")
    expect run_command("build in out").exit_code == 0

    describe("crop", "hall", "bob")
    exclude("crop")
    expect run_command("build in out").stdout.contains("recrop would join the two sides")
    history = read_file("in/split-history.json")
    expect run_command("build in out").exit_code == 0
    expect read_file("in/split-history.json") == history

    describe("crop", "hall", "bob")
    expect run_command("build in out").exit_code == 0
    expect linked("evaluation") == ["crop", "e1", "recrop"]
  })
}
