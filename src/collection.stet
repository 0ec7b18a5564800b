// Reads the folder of recordings.
import io
import json
import ./recording { Recording }

// Mistakes that the user has to mend, with a message for each.
pub data Problems { messages: List<Text> }

// Returns the recordings in order of name. Each subfolder that isn't hidden is one. If any
// descriptions can't be read, it fails with a message for each of them.
pub fn read_recordings(folder: Path) -> List<Recording> {
  var recordings = List<Recording>(), messages = List<Text>()
  for entry in io.list(folder) {
    if entry.name.starts_with(".") or entry.stat.kind is not :folder | :link { continue }
    path: Path = "{folder}/{entry.name}/recording.json"
    recordings.push(recording.parse(entry.name, io.read(path))) catch e {
      messages.push(match e {
        io.Error(failure) => failure.unquoted()
        json.Error(failure) => "{path.display()}: {failure}"
      })
    }
  }

  if not messages.is_empty() { fail Problems { messages } }
  if recordings.is_empty() {
    fail Problems { messages: ["{folder.display()}: no subfolders with a recording.json"] }
  }

  recordings
}
