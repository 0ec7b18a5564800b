// The folder of recordings, which also holds the targets and the history.
import io
import json
import ./history { History }
import ./recording { Recording }
import ./targets { Targets }

// Mistakes that the user has to mend, with a message for each.
pub data Problems { messages: List<Text> }

pub fn problem(take message: Text) -> Problems { Problems { messages: [message] } }

// Returns the recordings in order of name, as they're described. If any descriptions can't be read,
// it fails with a message for each of them. It also fails if there are none to split.
pub fn read_recordings(folder: Path) -> List<Recording> {
  // Each subfolder that isn't hidden is a recording, and none is left out.
  claim if succeeds {
    last io.list(listed) returned entries
      and listed == folder
      and result.map(each => each.name) == entries.filter(is_recording).map(entry => entry.name)
  }

  // Each has what was parsed from the description in its own folder.
  claim if succeeds {
    every described in result { was_read(folder, described) }
  }

  claim if succeeds {
    any described in result { not described.is_excluded }
  }

  var recordings = List<Recording>(), messages = List<Text>()
  entries = io.list(folder)
  for at, entry in entries {
    invariant if messages.is_empty() {
      recordings.map(each => each.name) == entries[..at].filter(is_recording).map(each => each.name)
    }

    if entry.name.starts_with(".") { continue }

    // A link such as "latest" could be in tuning today, and lead to an evaluation recording
    // tomorrow.
    if entry.stat.kind is :link and not is_own_file(entry.name) {
      Log.line("splitter: skipped {entry.name}, which is a link")
    }

    if entry.stat.kind is not :folder { continue }

    path = description_path(folder, entry.name)
    recordings.push(recording.parse(entry.name, io.read(path))) catch e {
      messages.push(match e {
        io.Error(failure) => failure.unquoted()
        json.Error(failure) => "{path.display()}: {failure}"
      })
    }
  }

  if not messages.is_empty() { fail Problems { messages } }
  if recordings.is_empty() {
    fail problem("{folder.display()}: no subfolders with a recording.json")
  }

  if recordings.all(each => each.is_excluded) {
    fail problem("{folder.display()}: all of the recordings are excluded")
  }

  recordings
}

fn is_own_file(name: Str) -> Bool { name is "split-targets.json" | "split-history.json" }

spec fn is_recording(entry: io.Entry) -> Bool {
  entry.stat.kind is :folder and not entry.name.starts_with(".")
}

spec fn was_read(folder: Path, described: Recording) -> Bool {
  any io.read(path, _) returned contents {
    path == description_path(folder, described.name)
      and recording.parse(described.name, contents) returned described
  }
}

fn description_path(folder: Path, name: Str) -> Path { "{folder}/{name}/recording.json" }

fn targets_path(folder: Path) -> Path { "{folder}/split-targets.json" }

pub fn read_targets(folder: Path) -> Targets {
  // They're what the file says, and are only the default ones if nothing has the file's name.
  claim if succeeds {
    (io.stat_no_follow(targets_path(folder)) returned none and identical(result, Targets {}))
      or any io.read(path, _) returned contents {
        path == targets_path(folder) and targets.parse(contents) returned result
      }
  }

  path = targets_path(folder)
  if io.stat_no_follow(path) is none { return Targets {} }
  contents = io.read(path)
  targets.parse(contents) catch e { fail problem("{path.display()}: {e}") }
}

// The history is kept with the recordings, so that it outlasts the folders of links.
fn history_path(folder: Path) -> Path { "{folder}/split-history.json" }

pub fn read_history(folder: Path) -> History {
  // It's what the file says, in plain form, and is only taken to be empty if nothing has the file's
  // name.
  claim if succeeds {
    (io.stat_no_follow(history_path(folder)) returned none and result == History())
      or any io.read(path, _) returned contents {
        path == history_path(folder) and any json.decode_saved<History>(decoded) returned saved {
          decoded == contents and result.is_plain_form_of(saved)
        }
      }
  }

  path = history_path(folder)

  // A broken link is a history that's been lost, and not an empty one.
  if io.stat_no_follow(path) is none { return History() }
  contents = io.read(path)
  var history = json.decode_saved<History>(contents) catch e {
    fail problem("{path.display()} is damaged, so restore it from a backup: {e}")
  }

  history.make_plain()
  history
}

pub fn save_history(folder: Path, history: History) {
  // It writes the history's file, and no other.
  claim never uses files except [io.save]
  claim before io.save(path, _, _) { path == history_path(folder) }

  // When it returns, that file is safely on the disk, and reads back as this history.
  claim if succeeds {
    any io.save(_, contents, durable) returned _ {
      durable and json.means_as_saved(contents, history)
    }
  }

  laid_out = json.pretty(json.encode(history))

  // Neither the layout nor the last newline changes what the text means.
  prove json.means_as_saved(laid_out, history)
  io.save(history_path(folder), laid_out + "\n")
}
