// A new description under a tuning recording's name.
import io
import server/scenarios { run_command }
import ../main {
  blaming, build_before_changes, describe, describe_crop, linked, long_chain_refusal, refusal,
  snapshot, success, with_tool,
}

test "a changed folder that would withdraw a recording is refused, and nothing changes"
    with scenarios {
  with_tool(() => {
    build_before_changes()
    (room, wearer, source, tie, withdrawn) = each(
      ("hall", "di", "t1", `room "hall"`, "e1"),
      ("attic", "Cy", "t1", `wearer "cy"`, "e2"),
      ("lab a", "ann", "e2", `take "e2"`, "e2"),
    )

    describe_crop("t1", room, wearer, source)
    disk = snapshot(".")
    expect run_command(each("preview in", "build in out", "build in other"))
      == blaming([("t1", tie, withdrawn)])
    expect snapshot(".") == disk
  })
}

test "a changed folder goes ahead once it's named with --tuned" with scenarios {
  with_tool(() => {
    build_before_changes()
    describe("t1", "hall", "di", "dim", "fast")
    expect run_command("build in out").exit_code == 1
    expect run_command("build in out --tuned t1") == success("""
      Balance
                         tuning        evaluation        target
        all recordings        1   50%           1   50%     20%
        lighting bright       0    0%           1  100%     50%  missing from tuning
        lighting dim          1  100%           0    0%     50%  missing from evaluation
        motion fast           1  100%           1  100%    100%

      Held out
        e1 is withdrawn from evaluation:
          it shares room "hall" with t1, which is in tuning

      3 recordings: 1 for tuning and 1 for evaluation in 2 groups, and 1 held out.
      """)
    expect run_command("build in out").exit_code == 0
  })
}

test "a changed folder is a newcomer once it's renamed" with scenarios {
  with_tool(() => {
    build_before_changes()
    describe_crop("t1", "hall", "di", "another")
    expect run_command("build in out").exit_code == 1
    io.rename("in/t1", "in/new")
    expect run_command("build in out").exit_code == 0
    expect linked("tuning") == [] and linked("evaluation") == ["e1", "e2", "new"]
  })
}

test "renumbering the folders to close a gap is refused" with scenarios {
  with_tool(() => {
    for at in 0..15 {
      describe_crop("r{at}", "room {at / 3}", "wearer {at}", "take {at}")
    }

    expect run_command("build in out --tuned r0 --tuned r3 --tuned r9 --tuned r12").exit_code == 0
    expect linked("evaluation") == ["r6", "r7", "r8"]

    io.remove_tree("in/r0")
    for at in 1..15 { io.rename("in/r{at}", "in/r{at - 1}") }
    disk = snapshot(".")
    expect run_command("build in out") == blaming([("r5", `room "room 2"`, "r6")])
    expect snapshot(".") == disk
  })
}

test "each changed folder that's to blame is named, and no other" with scenarios {
  with_tool(() => {
    for name in ["t2", "t3", "t4", "t5"] { describe(name, "lab a", "ann") }
    build_before_changes()
    describe_crop("middle", "attic", "di", "e2")
    describe_crop("t1", "lab a", "ann", "middle")
    describe("t2", "hall", "ann")
    describe("t3", "lab a", "bob")
    describe("t4", "cellar", "ann")
    describe_crop("t5", "lab a", "ann", "t1")
    expect run_command("preview in") == blaming([
      ("t1", `take "middle"`, "e2"),
      ("t2", `room "hall"`, "e1"),
      ("t3", `wearer "bob"`, "e1"),
    ])

    // Once t2 is confirmed, e1 is withdrawn whatever t3 says.
    expect run_command("preview in --tuned t2") == blaming([("t1", `take "middle"`, "e2")])
    expect run_command("preview in --tuned t2 --tuned t1").exit_code == 0
  })
}

test "a long chain is refused first, then an unknown --tuned name, and then a changed folder"
    with scenarios {
  run_as_written()
  with_tool(() => {
    build_before_changes()
    describe("t1", "hall", "di")
    command = "preview in --tuned e2 --tuned y --tuned x"
    expect run_command(command) == refusal("--tuned y: no recording has that name")

    for number in 1..=102 {
      describe_crop("rec-{number}", "dock", "eve", "rec-{number + 1}")
    }

    expect run_command(command) == long_chain_refusal("rec-1")
  })
}

test "a changed folder that withdraws nothing goes ahead" with scenarios {
  with_tool(() => {
    build_before_changes()
    describe("t1", "attic", "di", "dim", "fast")
    expect run_command("build in out") == success("""
      Balance
                         tuning        evaluation        target
        all recordings        1   33%           2   67%     20%
        lighting bright       0    0%           1   50%     33%  missing from tuning
        lighting dim          1  100%           1   50%     67%
        motion fast           1  100%           2  100%    100%

      3 recordings: 1 for tuning and 2 for evaluation in 3 groups, and 0 held out.
      """)
  })
}

test "a changed folder goes ahead if the recording would leave evaluation anyway" with scenarios {
  with_tool(() => {
    build_before_changes()
    describe("t1", "hall", "ann")
    cause = each("edited", "deleted", "tuned on")
    if cause == "edited" { describe("e1", "hall", "ann") }
    if cause == "deleted" { io.remove_tree("in/e1") }
    options = if cause == "tuned on" { " --tuned e1" } else { "" }
    expect run_command("build in out" + options).exit_code == 0
    expect linked("evaluation") == ["e2"]
  })
}

test "a take that a tuning recording only inherits doesn't make it changed" with scenarios {
  with_tool(() => {
    build_before_changes(source: "mid")
    describe_crop("t1", "lab a", "ann", "mid", "dim", "fast")
    describe_crop("mid", "lab a", "ann", "e1", "dim", "fast")
    expect run_command("build in out") == success("""
      New
        tuning: mid

      Balance
                         tuning        evaluation        target
        all recordings        2   67%           1   33%     20%
        lighting bright       0    0%           1  100%     33%  missing from tuning
        lighting dim          2  100%           0    0%     67%  missing from evaluation
        motion fast           2  100%           1  100%    100%

      Oversized groups
        mid and 1 more, in tuning. The smaller side has room for 1.
          2 share room "lab a"
          2 share wearer "ann"
          2 share take "e1"

      Held out
        e1 is withdrawn from evaluation:
          it shares take "e1" with t1, which is in tuning

      4 recordings: 2 for tuning and 1 for evaluation in 2 groups, and 1 held out.
      """)
  })
}

test "a changed folder is refused with --untangle too" with scenarios {
  with_tool(() => {
    build_before_changes()
    describe("t1", "hall", "di")
    expect run_command("build in out --untangle 3") == blaming([("t1", `room "hall"`, "e1")])
  })
}
