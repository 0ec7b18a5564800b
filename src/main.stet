// The command comes first, and then what's proved of it.
import big { Nat }
import cli
import io
import system
import ./changes
import ./collection { Problems, problem }
import ./cuts { Sources, are_traced, is_noted, is_tuning_traced }
import ./exclusion { excluded_of, included_of, to_check_of, unused_of }
import ./history { History }
import ./intake { Intake }
import ./links
import ./recording { Recording }
import ./refusals
import ./report
import ./split { Side, Split }
import ./untangling { Decision, decide }

// Divides headset recordings into tuning and evaluation, keeping related ones on the same side.
type Command =
  // show the split, and change nothing
  | preview(recordings: cli.File, Options)
  // record the split, and link to it from OUT
  | build(recordings: cli.File, out: cli.File, Options)

data Options {
  tuned: List<Text>,  // this recording has been tuned on, so keep it in tuning for good
  untangle: Nat?,     // hold out up to N more newcomers, to bring evaluation near its target
}

Command is cli.Cli
Options is cli.Cli { tuned as "--tuned NAME", untangle as "--untangle N" }

// A split that hasn't been saved, and the history that it was planned from.
data Draft { split: Split, history: History, report: Text }

fn make_draft(folder: Path, options: Options) -> Draft {
  described = collection.read_recordings(folder)
  targets = collection.read_targets(folder)
  earlier = collection.read_history(folder)
  Intake { recordings, history, excluded_names } = intake.take_in(described, earlier, options.tuned)
  Decision { split, untangling } = decide(recordings, history, targets, options.untangle)
    else fail refusals.no_allowed_split(targets)
  description = report.describe(split, history, targets, untangling, excluded_names)
  draft = Draft { split, history, report: description }
  refuse_one_group(draft)
  draft
}

// Going ahead would tie the whole collection to one side for good. The report shows what joins it.
fn refuse_one_group(draft: Draft) {
  if draft.history.has_no_placements() and not Side.all.all(side => draft.split.sides.has(side)) {
    io.write_stdout(draft.report)
    fail refusals.one_group()
  }
}

fn preview(folder: Path, options: Options) {
  claim never uses files except [files.read]

  io.write_stdout(make_draft(folder, options).report)
}

// Builds take turns, or one could save over what another has added to the history.
fn lock_collection(folder: Path) -> io.Lock {
  claim never uses files except [io.Folder.open_to_edit, io.Folder.lock]

  io.Folder.open_to_edit(folder).lock()
}

fn build(folder: Path, out: Path, options: Options) {
  _lock = lock_collection(folder)
  if io.is_within(out, folder) {
    fail problem("the output can't be inside the folder of recordings")
  }

  var draft = make_draft(folder, options)
  links.prepare(out, draft.history)
  draft.history.record(draft.split)
  collection.save_history(folder, draft.history)
  links.update(out, io.real_path(folder), draft.split)
  io.write_stdout(draft.report)
}

fn run(command: Command) {
  match command {
    :preview(recordings, options) => preview(recordings.path(), options)
    :build(recordings, out, options) => build(recordings.path(), out.path(), options)
  }
}

fn print_problem(message: Str) { Log.line("splitter: {system.unquoted_line(message)}") }

fn main() -> u8 {
  // A build only exits with 0 once its links are finished.
  claim if result == 0 {
    after cli.read<Command> returned :build(_, _, _) { links.update returned _ }
  }

  command = cli.read<Command>("splitter") catch e { return cli.report(e) }
  run(command) catch e {
    match e {
      Problems(problems) => for message in problems.messages { print_problem(message) }
      io.Error(failure) => print_problem(failure.unquoted())
    }

    return 1
  }

  0
}

// The rest of this file never runs. It has the claims about the whole command, grouped by rule,
// which have to be in the same file as main.

// == What is read and planned ==

// The recordings, targets and history all come from the folder that the command line names.
claim before collection.read_recordings(folder) { is_named_folder(folder) }
claim before collection.read_targets(folder) { is_named_folder(folder) }
claim before collection.read_history(folder) { is_named_folder(folder) }
claim before collection.save_history(folder, _) { is_named_folder(folder) }

spec fn is_named_folder(folder: Path) -> Bool {
  last cli.read<Command> returned command and folder == command.folder()
}

// The recordings and targets that are planned are the ones that were read, less those that are
// excluded, and each crop has the takes of its sources.
claim before decide(recordings, history, targets, _) {
  last collection.read_recordings returned described
    and are_traced(recordings, included_of(described), history.sources)
    and last collection.read_targets returned wanted
    and identical(targets, wanted)
}

// A plan is untangled just as far as the command line allows.
claim before decide(_, _, _, allowance) {
  last cli.read<Command> returned command and allowance == command.allowance()
}

// A command decides on one plan.
claim before decide(_, _, _, _) { decide never called }

// == Crops keep the takes of their sources ==

// What a recording was cut from is still known after it's been deleted, renamed or excluded.
claim before decide(_, history, _, _) { has_every_source(history.sources) }
claim before collection.save_history(_, saved) { has_every_source(saved.sources) }

// Whether these are the sources that were read, with what every description says of its takes.
spec fn has_every_source(sources: Sources) -> Bool {
  last cli.read<Command> returned command
    and last collection.read_history returned earlier
    and last collection.read_recordings returned described
    and is_noted(
      sources,
      earlier.sources,
      replacing: to_check_of(described, earlier, command.tuned()),
      adding: unused_of(described, earlier, command.tuned()),
    )
}

// All that a tuned recording was cut from counts as tuned on, even if that recording is gone.
claim before decide(_, history, _, _) { is_tuning_traced(history.tuning, history.sources) }

// == Long chains and changed folders are refused ==

// Nothing is traced, printed or changed until the descriptions have been found to have no chain of
// cuts that's too long.
claim before cuts.inherit(_, _) { has_no_long_chain() }
claim before io.write_stdout(_) { has_no_long_chain() }
claim before collection.save_history(_, _) { has_no_long_chain() }
claim before links.prepare(_, _) { has_no_long_chain() }
claim before links.update(_, _, _) { has_no_long_chain() }

spec fn has_no_long_chain() -> Bool {
  last cuts.find_long_chain(checked, sources) returned none
    and are_all_to_check(checked)
    and has_every_source(sources)
}

// No report is printed and nothing is changed until the descriptions have been found to cost no
// evaluation recording without the user's word.
claim before io.write_stdout(_) { has_no_losses() }
claim before collection.save_history(_, _) { has_no_losses() }
claim before links.prepare(_, _) { has_no_losses() }
claim before links.update(_, _, _) { has_no_losses() }

spec fn has_no_losses() -> Bool {
  last cli.read<Command> returned command
    and any changes.find_losses(checked, known, tuned) returned [] {
      are_all_to_check(checked) and is_history_as_read(known) and tuned == command.tuned()
    }
}

// Whether these are the recordings that were read, less the excluded ones that weren't tuned on.
spec fn are_all_to_check(recordings: [Recording]) -> Bool {
  last cli.read<Command> returned command
    and last collection.read_history returned earlier
    and last collection.read_recordings returned described
    and recordings == to_check_of(described, earlier, command.tuned())
}

// Whether this has the placements that were read, and every source.
spec fn is_history_as_read(known: History) -> Bool {
  last collection.read_history returned earlier
    and identical(known.tuning, earlier.tuning)
    and identical(known.evaluation, earlier.evaluation)
    and has_every_source(known.sources)
}

// == What was tuned on stays in tuning ==

// A plan takes a recording to have been tuned on only if the history or --tuned says so.
claim before decide(_, history, _, _) {
  last cli.read<Command> returned command
    and last collection.read_history returned earlier
    and history.adds_tuned(earlier, command.tuned())
}

// Each name that's given with --tuned is in the saved history, and is linked in tuning unless it's
// excluded.
claim before collection.save_history(_, saved) {
  last cli.read<Command> returned command
    and every name in command.tuned() { saved.tuning.has(name) }
}

claim before links.update(_, _, split) {
  last cli.read<Command> returned command
    and last collection.read_recordings returned described
    and every name in command.tuned() {
      split.has_named(:tuning, name)
        or any own in described { own.name == name and own.is_excluded }
    }
}

// Evaluation has no room, wearer or take that a tuning recording's description gives, whether or
// not that recording is excluded.
claim before links.update(_, _, split) {
  last collection.read_recordings returned described
    and last decide(_, used, _, _) returned some(_)
    and every own in described {
      if used.tuning.has(own.name) { not split.is_tied_to(:evaluation, own) }
    }
}

// == An excluded recording is listed, and never linked ==

// Only a recording that isn't excluded is given a link, or keeps one.
claim before links.update(_, _, split) {
  last collection.read_recordings returned described and every recording in split.recordings {
    any own in described { own.name == recording.name and not own.is_excluded }
  }
}

// The report is given the name of each excluded recording, and no other.
claim before report.describe(_, _, _, _, names) {
  last collection.read_recordings returned described
    and names == excluded_of(described).map(each => each.name)
}

// == The history only gains what was planned ==

// The history that's planned from and the one that's saved forget no placement, and nothing that
// was tuned on.
claim before decide(_, history, _, _) {
  last collection.read_history returned earlier and history.keeps(earlier)
}

claim before collection.save_history(_, saved) {
  last collection.read_history returned earlier and saved.keeps(earlier)
}

// The saved history gains no name that the plan didn't place or --tuned didn't give, so a hold-out
// stays a newcomer.
claim before collection.save_history(_, saved) {
  last cli.read<Command> returned command
    and last collection.read_history returned earlier
    and last decide returned some(planned)
    and saved.adds_only(earlier, planned.split, command.tuned())
}

// It's the history that was planned from, with the plan's placements and no other ties.
claim before collection.save_history(_, saved) {
  last decide(_, used, _, _) returned some(planned) and saved.is_record_of(planned.split, used)
}

// == The report and the links are the plan's ==

// The report that's printed is about the plan.
claim before io.write_stdout(text) {
  any report.describe(split, history, targets, untangled, _) returned description {
    text == description.bytes
      and last decide(_, used, wanted, _) returned some(planned)
      and identical(used, history)
      and identical(wanted, targets)
      and identical(planned.split, split)
      and planned.untangling == untangled
  }
}

// The split that's linked is the one that was planned from the saved history.
claim before links.update(_, _, split) {
  last decide returned some(planned) and identical(split, planned.split)
}

// No split is linked until a history that has all of it is saved.
claim before links.update(_, _, split) {
  last collection.save_history(_, saved) returned _ and saved.covers(split)
}

// With no allowed split, no folder is made. Nor is anything saved, linked or printed, since each of
// those is claimed to follow a plan.
claim before links.prepare(_, _) { last decide returned some(_) }

// == Only a build writes, and only where it's told to ==

// Only a build saves a history or makes folders, and those are the ones of the output that it
// names.
claim before collection.save_history(_, _) { last cli.read<Command> returned :build(_, _, _) }

claim before links.prepare(out, _) {
  last cli.read<Command> returned command and command is :build(_, named, _) and out == named.path()
}

// The links go in the output that the command line names, and lead into the folder that was read.
claim before links.update(out, source, _) {
  last cli.read<Command> returned command
    and command is :build(_, named, _)
    and out == named.path()
    and io.real_path(command.folder()) returned source
}

// The output is only touched once it's been found to lie outside the folder of recordings.
claim before links.prepare(out, _) { is_outside_recordings(out) }
claim before links.update(out, _, _) { is_outside_recordings(out) }

spec fn is_outside_recordings(out: Path) -> Bool {
  last collection.read_recordings(folder) returned _ and io.is_within(out, folder) returned false
}

// Nothing else writes, and each of these says what it may change.
claim never uses files except [
  files.read,
  lock_collection,
  collection.save_history,
  links.prepare,
  links.update,
]

// == What the claims above read from the command line ==

spec fn Command.folder(self) -> Path {
  match self {
    :preview(recordings, _) | :build(recordings, _, _) => recordings.path()
  }
}

spec fn Command.tuned(self) -> [Text] {
  match self {
    :preview(_, options) | :build(_, _, options) => options.tuned
  }
}

spec fn Command.allowance(self) -> Nat? {
  match self {
    :preview(_, options) | :build(_, _, options) => options.untangle
  }
}
