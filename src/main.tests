// These tests run the real main on a simulated machine.
import server/scenarios { CommandResult, run_command, write_file }

fn with_tool(scene: fn()) { scenarios.run(main, autostart: false, scene) }

// Adds a recording that's its own take to the folder "in", or describes it again.
fn describe(name: Str, room: Str, wearer: Str, lighting: Str = "bright", motion: Str = "slow") {
  write_file(
    "in/{name}/recording.json",
    """
      \{"room": "{room}", "wearer": "{wearer}", "take": "{name}",
       "lighting": "{lighting}", "motion": "{motion}"}
      """,
  )
}

fn refusal(message: Str) -> CommandResult {
  CommandResult { exit_code: 1, stderr: "splitter: {message}\n" }
}

test "each subfolder that isn't hidden is a recording" with scenarios {
  with_tool(() => {
    describe("a", "lab", "ann")
    describe("b", "hall", "bob")
    write_file("in/notes.txt", "")
    write_file("in/.cache/index", "")
    expect run_command("preview in").stdout.starts_with("2 recordings")
  })
}

test "every description that can't be read is named" with scenarios {
  with_tool(() => {
    describe("a", "lab", " ")
    describe("b", "hall", "bob")
    write_file("in/c/imu.csv", "")
    expect run_command("preview in") == refusal("""
      in/a/recording.json: "wearer": can't be blank
      splitter: in/c/recording.json: no such file or folder
      """)
  })
}

test "a folder that's missing or has no recordings is refused" with scenarios {
  with_tool(() => {
    expect run_command("preview in") == refusal("in: no such file or folder")
    write_file("in/notes.txt", "")
    expect run_command("preview in") == refusal("in: no subfolders with a recording.json")
    expect run_command("preview").exit_code == 2
  })
}
