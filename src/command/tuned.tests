// What was tuned on stays in tuning, whether a build put it there or --tuned did.
import io
import server/scenarios { run_command, write_file }
import ../main { build_founders, describe, describe_founders, linked, refusal, snapshot, with_tool }

test "tuning is remembered after a rename, with new targets and a new output folder"
    with scenarios {
  with_tool(() => {
    build_founders()
    io.remove_tree("out")
    io.remove_tree("in/t1")
    io.rename("in/t2", "in/renamed")
    write_file("in/split-targets.json", `{"evaluation": 99}`)
    expect run_command("build in out").exit_code == 0
    expect linked("tuning") == ["renamed"] and linked("evaluation") == ["e1"]
  })
}

test "a recording that was tuned on before the first build stays in tuning" with scenarios {
  with_tool(() => {
    describe_founders()
    expect run_command("build in out --tuned e1").exit_code == 0
    expect run_command("build in out").exit_code == 0
    expect linked("tuning") == ["e1"] and linked("evaluation") == ["t1", "t2"]
  })
}

test "tuning on an evaluation recording moves it, and withdraws its relatives" with scenarios {
  with_tool(() => {
    build_founders()
    describe("e2", "hall", "cy")
    expect run_command("build in out").exit_code == 0
    expect run_command("build in out --tuned e3")
      == refusal("--tuned e3: no recording has that name")
    expect run_command("build in out --tuned e1").stdout.contains("e2 is withdrawn")
    expect linked("tuning") == ["e1", "t1", "t2"] and linked("evaluation") == []
  })
}

test "an unknown name after --tuned is refused, and nothing changes" with scenarios {
  with_tool(() => {
    describe_founders()
    disk = snapshot(".")
    expect run_command("build in out --tuned walk-9")
      == refusal("--tuned walk-9: no recording has that name")
    expect snapshot(".") == disk
  })
}
