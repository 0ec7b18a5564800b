// What the command reads from the folder of recordings, and what it refuses to.
import file_details
import io
import server/scenarios { run_command, write_file }
import ../main { describe, describe_founders, linked, refusal, snapshot, with_tool }

test "each subfolder that isn't hidden is a recording" with scenarios {
  with_tool(() => {
    describe("a", "lab", "ann")
    describe("b", "hall", "bob")
    write_file("in/notes.txt", "")
    write_file("in/.cache/index", "")
    expect run_command("preview in").stdout.contains("\n2 recordings:")
  })
}

test "a link among the recordings is skipped, with a warning" with scenarios {
  with_tool(() => {
    describe_founders()
    file_details.make_symlink("t1", "in/latest")
    expect run_command("build in out").stderr == "splitter: skipped latest, which is a link\n"
    expect linked("tuning") == ["t1", "t2"] and linked("evaluation") == ["e1"]
  })
}

test "every description that can't be read is named" with scenarios {
  with_tool(() => {
    describe("a", "lab", " ")
    describe("b", "hall", "bob")
    write_file("in/c/imu.csv", "")
    expect run_command("preview in") == refusal("""
      in/a/recording.json: "wearer": can't be blank
      splitter: in/c/recording.json: no such file or folder
      """)
  })
}

test "a folder that's missing or has no recordings is refused" with scenarios {
  with_tool(() => {
    expect run_command("preview in") == refusal("in: no such file or folder")
    write_file("in/notes.txt", "")
    expect run_command("preview in") == refusal("in: no subfolders with a recording.json")
    expect run_command("preview").exit_code == 2
  })
}

test "a preview follows the targets" with scenarios {
  with_tool(() => {
    describe_founders()
    expect run_command("preview in").stdout.starts_with("New\n  tuning: t1, t2\n  evaluation: e1\n")
    write_file("in/split-targets.json", `{"evaluation": 70}`)
    expect run_command("preview in").stdout.starts_with("New\n  tuning: e1\n  evaluation: t1, t2\n")
    write_file("in/split-targets.json", `{"evaluation": 100}`)
    expect run_command("preview in")
      == refusal(`in/split-targets.json: "evaluation": must be 1 to 99`)
  })
}

test "targets that can't be read aren't taken for the default ones" with scenarios {
  with_tool(() => {
    describe_founders()
    io.make_folders("in/.targets")
    file_details.make_symlink(".targets", "in/split-targets.json")
    expect run_command("build in out") == refusal("in/split-targets.json: it's a folder")
    expect not io.exists("out")
  })
}

test "a broken link to the targets isn't taken for the default ones" with scenarios {
  with_tool(() => {
    describe_founders()
    file_details.make_symlink("gone", "in/split-targets.json")
    expect run_command("build in out") == refusal("in/split-targets.json: no such file or folder")
    expect not io.exists("out") and not io.exists("in/split-history.json")
  })
}

test "a preview follows the history, and refuses a damaged one" with scenarios {
  with_tool(() => {
    describe_founders()
    write_file(
      "in/split-history.json",
      `{"tuning": {"old": [{"wearer": "bob"}]}, "evaluation": []}`,
    )
    expect run_command("preview in").stdout.starts_with("New\n  tuning: e1\n  evaluation: t1, t2\n")
    write_file("in/split-history.json", `{"tuning": {}}`)
    expect run_command("preview in") == refusal(
      `in/split-history.json is damaged, so restore it from a backup: "evaluation": is needed`
    )
  })
}

test "a history that's cut short is refused, and nothing changes" with scenarios {
  with_tool(() => {
    describe_founders()
    write_file("in/split-history.json", `{"tuning": {"t": [{"room": "la`)
    disk = snapshot(".")
    expect run_command("build in out") == refusal(
      "in/split-history.json is damaged, so restore it from a backup: "
        + "must be JSON, but ends too soon"
    )
    expect snapshot(".") == disk
  })
}

test "a broken link to the history isn't taken for an empty history" with scenarios {
  with_tool(() => {
    describe_founders()
    file_details.make_symlink("gone", "in/split-history.json")
    expect run_command("build in out") == refusal("in/split-history.json: no such file or folder")
    expect not io.exists("out")
  })
}

test "links to the targets and the history are followed, and not called skipped" with scenarios {
  with_tool(() => {
    describe_founders()
    write_file("in/.targets", `{"evaluation": 70}`)
    write_file("in/.history", `{"tuning": {}, "evaluation": []}`)
    file_details.make_symlink(".targets", "in/split-targets.json")
    file_details.make_symlink(".history", "in/split-history.json")
    expect run_command("build in out").stderr == ""
    expect linked("evaluation") == ["t1", "t2"]
  })
}
