// Names that are spelled in several ways.
import server/scenarios { run_command, write_file }
import ../main { describe, describe_crop, linked, refusal, saved_history, success, with_tool }

test "a room that's pasted with odd spaces or invisible characters stays on one side"
    with scenarios {
  with_tool(() => {
    for at, room in ["lab a", "lab  a", "lab\u{a0}a", "lab a\u{200b}"] {
      describe("r{at}", room, "wearer {at}")
    }

    describe("unrelated", "hall", "bob")
    expect run_command("build in out").exit_code == 0
    expect linked("tuning") == ["r0", "r1", "r2", "r3"] and linked("evaluation") == ["unrelated"]
  })
}

test "look-alike names match in descriptions and targets, and are shown plainly" with scenarios {
  with_tool(() => {
    write_file(
      "in/split-history.json",
      `{"tuning": {"t1": [{"room": "lab a"}, {"wearer": "ann"}, {"original": "t1"}]},`
        + `"evaluation": ["e1"], "sources": {"t1": ["t1"], "e1": ["e1"]}}`,
    )
    write_file("in/split-targets.json", `{"lighting": {"Low\u00a0light": 40}}`)
    describe("t1", "lab a", "ann", "low light", "fast")
    describe("e1", "hall", "bob", "low  light", "fast")
    describe("n1", "lab  a", "bob", "dim", "fast")
    describe("n2", "Lab\u{a0}A", "di", "dim", "fast")
    describe("n3", "lab a\u{200b}", "b\u{ad}ob", "dim", "fast")
    describe("n4", "lab-a", "bob", "dim", "fast")
    describe("n5", "laba", "bob", "dim", "fast")
    expect run_command("preview in") == success("""
      New
        tuning: n2
        evaluation: n4, n5

      Balance
                            tuning        evaluation        target
        all recordings           2   40%           3   60%     20%
        lighting dim             1   50%           2   67%     60%
        lighting low light       1   50%           1   33%     40%
        motion fast              2  100%           3  100%    100%

      Oversized groups
        e1 and 2 more, in evaluation. The smaller side has room for 1.
          3 share wearer "bob"
        n2 and 1 more, in tuning. The smaller side has room for 1.
          2 share room "lab a"

      Held out
        n1 would join the two sides:
          it shares room "lab a" with t1, which is in tuning
          it shares wearer "bob" with e1, which is in evaluation
        n3 would join the two sides:
          it shares room "lab a" with t1, which is in tuning
          it shares wearer "bob" with e1, which is in evaluation

      7 recordings: 2 for tuning and 3 for evaluation in 2 groups, and 2 held out.
      """)
  })
}

test "look-alike names in an older history withdraw what they tie to tuning" with scenarios {
  with_tool(() => {
    write_file(
      "in/split-history.json",
      `{"tuning": {"t1": [{"room": "lab\u00a0a"}, {"wearer": "ann"}, {"original": "t1"}],`
        + `"t0": [{"room": "attic"}, {"wearer": "c\u200by"}, {"original": "t0"}]},`
        + `"evaluation": ["e1", "e2", "e3"]}`,
    )
    describe("t1", "lab\u{a0}a", "ann", "dim", "fast")
    describe("e1", "lab a", "bob", "dim", "fast")
    describe("e2", "yard", "cy", "dim", "fast")
    describe("e3", "hall", "di", "dim", "fast")
    expect run_command("build in out") == success("""
      Balance
                        tuning        evaluation        target
        all recordings       1   50%           1   50%     20%
        lighting dim         1  100%           1  100%    100%
        motion fast          1  100%           1  100%    100%

      Held out
        e1 is withdrawn from evaluation:
          it shares room "lab a" with t1, which is in tuning
        e2 is withdrawn from evaluation:
          it shares wearer "cy" with t0, as it was when it was used for tuning

      4 recordings: 1 for tuning and 1 for evaluation in 2 groups, and 2 held out.
      """)
  })
}

test "a Turkish name stays on one side in any case" with scenarios {
  with_tool(() => {
    (one, other) = each(("Işık", "IŞIK"), ("İpek", "ipek"))
    describe("a", "lab", one)
    describe("b", "hall", other)
    describe("c", "yard", "cy")
    write_file("in/split-targets.json", `{"evaluation": 33}`)
    expect run_command("build in out").stdout.starts_with("New\n  tuning: a, b\n  evaluation: c\n")
  })
}

test "Turkish names in an older history match, and are shown with i" with scenarios {
  with_tool(() => {
    write_file(
      "in/split-history.json",
      `{"tuning": {"t1": [{"room": "lab"}, {"wearer": "işık"}, {"original": "t1"}],`
        + `"t2": [{"room": "barn"}, {"wearer": "i\u0307pek"}, {"original": "t2"}]},`
        + `"evaluation": ["e1", "e2"]}`,
    )
    write_file("in/split-targets.json", `{"evaluation": 70}`)
    describe("t1", "lab", "Işık", "dim", "fast")
    describe("e1", "hall", "IŞIK", "dim", "fast")
    describe("e2", "yard", "cy", "dim", "fast")
    describe("n", "dock", "ipek", "dim", "fast")
    expect run_command("preview in") == success("""
      New
        tuning: n

      Balance
                        tuning        evaluation        target
        all recordings       2   67%           1   33%     70%
        lighting dim         2  100%           1  100%    100%
        motion fast          2  100%           1  100%    100%

      Held out
        e1 is withdrawn from evaluation:
          it shares wearer "işik" with t1, which is in tuning

      4 recordings: 2 for tuning and 1 for evaluation in 3 groups, and 1 held out.
      """)
  })
}

test "a name with nothing visible in it is blank" with scenarios {
  with_tool(() => {
    describe("a", "lab", "ann")
    describe("b", "hall", "\u{200b} \u{feff}")
    expect run_command("preview in") == refusal(`in/b/recording.json: "wearer": can't be blank`)
  })
}

test "a folder's name is plain as a take, and is otherwise kept as it is" with scenarios {
  with_tool(() => {
    odd = "Walk\u{a0} 1\u{200b}"
    describe_crop(odd, "lab", "ann", "original")
    describe_crop("crop", "yard", "cy", "walk 1")
    describe("e1", "hall", "bob")
    expect run_command("build in out").stdout.starts_with("New\n  tuning: {odd}, crop\n")
    expect linked("tuning") == [odd, "crop"]
    expect saved_history().tuning.keys() == [odd, "crop"]
  })
}
