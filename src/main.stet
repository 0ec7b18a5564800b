// The command line.
import cli
import io
import system
import ./collection { Problems }
import ./plan
import ./report

// Divides headset recordings into tuning and evaluation, keeping related ones on the same side.
type Command =
  | preview(recordings: cli.File)  // show the split, and change nothing

Command is cli.Cli

fn preview(folder: Path) {
  claim never uses files except [files.read]

  recordings = collection.read_recordings(folder)
  targets = collection.read_targets(folder)
  history = collection.read_history(folder)
  split = plan.make(recordings, history, targets)
  io.write_stdout(report.describe(split, history, targets))
}

fn run(command: Command) {
  match command {
    :preview(recordings) => preview(recordings.path())
  }
}

fn print_problem(message: Str) { Log.line("splitter: {system.unquoted_line(message)}") }

fn main() -> u8 {
  command = cli.read<Command>("splitter") catch e { return cli.report(e) }
  run(command) catch e {
    match e {
      Problems(problems) => for message in problems.messages { print_problem(message) }
      io.Error(failure) => print_problem(failure.unquoted())
    }

    return 1
  }

  0
}
