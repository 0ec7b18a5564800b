// These tests run the real main on a simulated machine.
import server/scenarios { CommandResult, run_command, write_file }

fn with_tool(scene: fn()) { scenarios.run(main, autostart: false, scene) }

// Adds a recording that's its own take to the folder "in", or describes it again.
fn describe(name: Str, room: Str, wearer: Str, lighting: Str = "bright", motion: Str = "slow") {
  write_file(
    "in/{name}/recording.json",
    """
      \{"room": "{room}", "wearer": "{wearer}", "take": "{name}",
       "lighting": "{lighting}", "motion": "{motion}"}
      """,
  )
}

fn refusal(message: Str) -> CommandResult {
  CommandResult { exit_code: 1, stderr: "splitter: {message}\n" }
}

test "each subfolder that isn't hidden is a recording" with scenarios {
  with_tool(() => {
    describe("a", "lab", "ann")
    describe("b", "hall", "bob")
    write_file("in/notes.txt", "")
    write_file("in/.cache/index", "")
    expect run_command("preview in").stdout.contains("\n2 recordings:")
  })
}

test "every description that can't be read is named" with scenarios {
  with_tool(() => {
    describe("a", "lab", " ")
    describe("b", "hall", "bob")
    write_file("in/c/imu.csv", "")
    expect run_command("preview in") == refusal("""
      in/a/recording.json: "wearer": can't be blank
      splitter: in/c/recording.json: no such file or folder
      """)
  })
}

test "a folder that's missing or has no recordings is refused" with scenarios {
  with_tool(() => {
    expect run_command("preview in") == refusal("in: no such file or folder")
    write_file("in/notes.txt", "")
    expect run_command("preview in") == refusal("in: no subfolders with a recording.json")
    expect run_command("preview").exit_code == 2
  })
}

// The first two go to tuning, and the last to evaluation.
fn describe_founders() {
  describe("t1", "lab", "ann")
  describe("t2", "lab", "amy")
  describe("e1", "hall", "bob")
}

test "a preview follows the targets" with scenarios {
  with_tool(() => {
    describe_founders()
    expect run_command("preview in").stdout.starts_with("New\n  tuning: t1, t2\n  evaluation: e1\n")
    write_file("in/split-targets.json", `{"evaluation": 70}`)
    expect run_command("preview in").stdout.starts_with("New\n  tuning: e1\n  evaluation: t1, t2\n")
    write_file("in/split-targets.json", `{"evaluation": 100}`)
    expect run_command("preview in")
      == refusal(`in/split-targets.json: "evaluation": must be 1 to 99`)
  })
}

test "a preview follows the history, and refuses a damaged one" with scenarios {
  with_tool(() => {
    describe_founders()
    write_file(
      "in/split-history.json",
      `{"tuning": {"old": [{"wearer": "bob"}]}, "evaluation": []}`,
    )
    expect run_command("preview in").stdout.starts_with("New\n  tuning: e1\n  evaluation: t1, t2\n")
    write_file("in/split-history.json", `{"tuning": {}}`)
    expect run_command("preview in") == refusal(
      `in/split-history.json is damaged, so restore it from a backup: "evaluation": is needed`
    )
  })
}
