// The command line.
import cli
import io
import system
import ./collection { Problems }

// Divides headset recordings into tuning and evaluation, keeping related ones on the same side.
type Command =
  | preview(recordings: cli.File)  // show the split, and change nothing

Command is cli.Cli

fn preview(folder: Path) {
  recordings = collection.read_recordings(folder)
  Console.print(recordings.size.with_noun("recording", "recordings"))
}

fn run(command: Command) {
  match command {
    :preview(recordings) => preview(recordings.path())
  }
}

fn print_problem(message: Str) { Log.line("splitter: {system.unquoted_line(message)}") }

fn main() -> u8 {
  command = cli.read<Command>("splitter") catch e { return cli.report(e) }
  run(command) catch e {
    match e {
      Problems(problems) => for message in problems.messages { print_problem(message) }
      io.Error(failure) => print_problem(failure.unquoted())
    }

    return 1
  }

  0
}
