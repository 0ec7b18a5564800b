// Helpers for the tests in command/, which run the real main on a simulated machine. Each file
// there has one subject.
import file_details
import io
import json
import server/scenarios { CommandResult, read_file, run_command, write_file }

pub fn with_tool(scene: fn()) { scenarios.run(main, autostart: false, scene) }

// Adds a recording that's its own take to the folder "in", or describes it again.
pub fn describe(name: Str, room: Str, wearer: Str, lighting: Str = "bright", motion: Str = "slow") {
  describe_crop(name, room, wearer, name, lighting, motion)
}

pub fn describe_crop(
  name: Str,
  room: Str,
  wearer: Str,
  source: Str,
  lighting: Str = "bright",
  motion: Str = "slow",
) {
  write_file(
    "in/{name}/recording.json",
    """
      \{"room": "{room}", "wearer": "{wearer}", "take": "{source}",
       "lighting": "{lighting}", "motion": "{motion}"}
      """,
  )
}

// Describes fast recordings named PREFIX-1, PREFIX-2 and so on, one for each of the lightings.
pub fn describe_series(prefix: Str, room: Str, wearer: Str, lightings: [Str]) {
  for at, lighting in lightings {
    describe("{prefix}-{at + 1}", room, wearer, lighting, "fast")
  }
}

// A series such as lab-ann-1 and lab-ann-2, with a recording for each word of `lightings`.
pub fn describe_session(room: Str, wearer: Str, lightings: Str) {
  describe_series("{room}-{wearer}", room, wearer, lightings.words().list())
}

// Gives a recording's description the field "exclude", which it mustn't have yet.
pub fn exclude(name: Str, value: Str = "true") {
  path = "in/{name}/recording.json"
  description = read_file(path) else panic("{name} isn't described")
  write_file(path, "{description.trim_suffix("}")}, \"exclude\": {value}}")
}

// The first two go to tuning, and the last to evaluation.
pub fn describe_founders() {
  describe("t1", "lab", "ann")
  describe("t2", "lab", "amy")
  describe("e1", "hall", "bob")
}

pub fn build_founders() {
  describe_founders()
  expect run_command("build in out").exit_code == 0
}

// Puts t1 in tuning, and e1 and e2 in evaluation.
pub fn build_before_changes(source: Str = "t1") {
  write_file("in/split-targets.json", `{"evaluation": 67}`)
  describe_crop("t1", "lab a", "ann", source)
  describe("e1", "hall", "bob", "dim", "fast")
  describe("e2", "yard", "cy", "bright", "fast")
  expect run_command("build in out --tuned t1").exit_code == 0
  expect linked("evaluation") == ["e1", "e2"]
  io.remove("in/split-targets.json")
}

pub fn success(report: Str) -> CommandResult { CommandResult { stdout: "{report}\n" } }

pub fn refusal(message: Str) -> CommandResult {
  CommandResult { exit_code: 1, stderr: "splitter: {message}\n" }
}

// What standard error says of each folder, given its new tie and what that would withdraw.
pub fn blaming(changes: [(Str, Str, Str)]) -> CommandResult {
  lines = changes.map(((folder, tie, withdrawn)) => {
    "{folder} is in tuning, and its new {tie} would withdraw {withdrawn} from evaluation. "
      + "If it's a different recording, rename the folder. "
      + "If it's the one that was tuned on, give --tuned {folder}"
  })

  refusal(lines.join("\nsplitter: "))
}

pub fn long_chain_refusal(name: Str) -> CommandResult {
  refusal(
    "{name} inherits a take only by way of more than 100 other recordings, so the folders may "
      + "have been renumbered. Put their names back, or give the original take in its description"
  )
}

pub fn linked(side: Str, out: Str = "out") -> List<Text> {
  io.list_names("./{out}/{side}") catch io.Error { reason: :missing, .. } { [] }
}

pub fn saved_history() -> History { json.decode_saved<History>(io.read("in/split-history.json")) }

// A file, a folder or a link, with all that a change to it would show in.
pub data Trace { stat: io.Stat, mode: Int?, contents: List<u8> }

// Returns everything on the disk below a folder, by its path there.
pub fn snapshot(folder: Path) -> Map<Text, Trace> {
  Map.of(io.walk(folder, _ => true), entry => {
    contents = match entry.stat.kind {
      :file => io.read(entry.path)
      :link => file_details.link_target(entry.path)
      else => []
    }

    mode = file_details.metadata(entry.path, follow: false)?.mode
    (entry.name, Trace { stat: entry.stat, mode, contents })
  })
}

// A save that's cut short may leave its hidden draft of the history behind.
pub fn snapshot_of_recordings() -> Map<Text, Trace> {
  var traces = snapshot("in")
  traces.retain((name, _) => not name.contains("split-history.json"))
  traces
}
