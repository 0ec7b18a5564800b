// The folder of recordings, which also holds the targets and the history.
import io
import json
import ./history { History }
import ./recording { Recording }
import ./targets { Targets }

// Mistakes that the user has to mend, with a message for each.
pub data Problems { messages: List<Text> }

pub fn problem(take message: Text) -> Problems { Problems { messages: [message] } }

// Returns the recordings in order of name. Each subfolder that isn't hidden is one. If any
// descriptions can't be read, it fails with a message for each of them.
pub fn read_recordings(folder: Path) -> List<Recording> {
  var recordings = List<Recording>(), messages = List<Text>()
  for entry in io.list(folder) {
    if entry.name.starts_with(".") { continue }

    // A link such as "latest" could be in tuning today, and lead to an evaluation recording
    // tomorrow.
    if entry.stat.kind is :link { Log.line("splitter: skipped {entry.name}, which is a link") }
    if entry.stat.kind is not :folder { continue }

    path: Path = "{folder}/{entry.name}/recording.json"
    recordings.push(recording.parse(entry.name, io.read(path))) catch e {
      messages.push(match e {
        io.Error(failure) => failure.unquoted()
        json.Error(failure) => "{path.display()}: {failure}"
      })
    }
  }

  if not messages.is_empty() { fail Problems { messages } }
  if recordings.is_empty() {
    fail problem("{folder.display()}: no subfolders with a recording.json")
  }

  recording.inherit_takes(edit recordings)
  recordings
}

pub fn read_targets(folder: Path) -> Targets {
  path: Path = "{folder}/split-targets.json"
  contents = io.read(path) catch io.Error { reason: :missing, .. } { return Targets {} }
  targets.parse(contents) catch e { fail problem("{path.display()}: {e}") }
}

// The history is kept with the recordings, so that it outlasts the folders of links.
fn history_path(folder: Path) -> Path { "{folder}/split-history.json" }

pub fn read_history(folder: Path) -> History {
  path = history_path(folder)

  // A broken link is a history that's been lost, and not an empty one.
  if io.stat_no_follow(path) is none { return History() }
  contents = io.read(path)
  json.decode_saved<History>(contents) catch e {
    fail problem("{path.display()} is damaged, so restore it from a backup: {e}")
  }
}

pub fn save_history(folder: Path, history: History) {
  // It writes the history's file, and no other.
  claim never uses files except [io.save]
  claim before io.save(path, _, _) { path == history_path(folder) }

  io.save(history_path(folder), json.pretty(json.encode(history)) + "\n")
}
