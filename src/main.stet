// The command line.
import cli
import io
import system
import ./collection { Problems, problem }
import ./links
import ./plan
import ./report

// Divides headset recordings into tuning and evaluation, keeping related ones on the same side.
type Command =
  | preview(recordings: cli.File)               // show the split, and change nothing
  | build(recordings: cli.File, out: cli.File)  // record the split, and link to it from OUT

Command is cli.Cli

// The saved history never forgets anything.
claim before collection.save_history(_, saved) {
  last collection.read_history returned earlier and saved.keeps(earlier)
}

// No split is linked until a history that has all of it is saved.
claim before links.update(_, _, split) {
  last collection.save_history(_, saved) returned _ and saved.covers(split)
}

claim never uses files except [
  files.read,
  lock_collection,
  collection.save_history,
  links.prepare,
  links.update,
]

fn preview(folder: Path) {
  claim never uses files except [files.read]

  recordings = collection.read_recordings(folder)
  targets = collection.read_targets(folder)
  history = collection.read_history(folder)
  split = plan.make(recordings, history, targets)
  io.write_stdout(report.describe(split, history, targets))
}

// Builds take turns, or one could save over what another has added to the history.
fn lock_collection(folder: Path) -> io.Lock { io.Folder.open_to_edit(folder).lock() }

fn build(folder: Path, out: Path) {
  _lock = lock_collection(folder)
  if io.is_within(out, folder) {
    fail problem("the output can't be inside the folder of recordings")
  }

  recordings = collection.read_recordings(folder)
  targets = collection.read_targets(folder)
  var history = collection.read_history(folder)
  split = plan.make(recordings, history, targets)
  description = report.describe(split, history, targets)

  links.prepare(out, history)
  history.record(split)
  collection.save_history(folder, history)
  links.update(out, io.real_path(folder), split)
  io.write_stdout(description)
}

fn run(command: Command) {
  match command {
    :preview(recordings) => preview(recordings.path())
    :build(recordings, out) => build(recordings.path(), out.path())
  }
}

fn print_problem(message: Str) { Log.line("splitter: {system.unquoted_line(message)}") }

fn main() -> u8 {
  command = cli.read<Command>("splitter") catch e { return cli.report(e) }
  run(command) catch e {
    match e {
      Problems(problems) => for message in problems.messages { print_problem(message) }
      io.Error(failure) => print_problem(failure.unquoted())
    }

    return 1
  }

  0
}
