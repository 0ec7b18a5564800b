// Describes a split to the user. What needs attention comes last, where a terminal leaves it in
// view.
import printf
import unicode
import ./connections { Connections, Hop }
import ./groups { Group }
import ./history { History }
import ./recording { Tie }
import ./split { Side, Split }
import ./targets { Condition, Goal, Targets, conditions_of, hundredths, nearest_percent }
import ./untangling { Untangling }

// The number of ties that are blamed for an oversized group.
const ties_shown = 3

// `history` is the one that the split was planned from, and `excluded` names what was left out.
pub fn describe(
  split: Split,
  history: History,
  targets: Targets,
  untangled: Untangling?,
  excluded: [Text],
) -> Text uses nothing {
  found = groups.find(split)
  goals = targets.goals(split.recordings, found.flat_map(group => group.members))
  section("New", new_lines(split, history, found))
    + section("Excluded", excluded)
    + section("Balance", balance_lines(split, goals))
    + section("Oversized groups", oversized_lines(split, found, goals[0]))
    + section("Held out", held_lines(split, history))
    + section("Untangling", untangling_lines(untangled))
    + summary(split, found)
}

fn section(title: Str, lines: [Text]) -> Text {
  if lines.is_empty() { return "" }
  var text = "{title}\n"
  for line in lines { text.add("  {printf.replace_control_chars(line)}\n") }
  text + "\n"
}

fn summary(split: Split, found: [Group]) -> Text {
  total = split.sides.size.with_noun("recording", "recordings")
  tuning = split.sides.count(side => side == :tuning)
  evaluation = split.sides.count(side => side == :evaluation)
  held = split.sides.count(side => side is none)
  "{total}: {tuning} for tuning and {evaluation} for evaluation in "
    + "{found.size.with_noun("group", "groups")}, and {held} held out.\n"
}

// Gives each group's newcomers a line.
fn new_lines(split: Split, history: History, found: [Group]) -> List<Text> {
  var lines = List<Text>()
  for group in found.sorted_by(group => Int(group.side)) {
    names = group.members.map(index => copy split.recordings[index].name)
    newcomers = names.filter(name => history.is_newcomer(name))
    if not newcomers.is_empty() { lines.push("{group.side.name}: {newcomers.join(", ")}") }
  }

  lines
}

fn balance_lines(split: Split, goals: [Goal]) -> List<Text> {
  (tuning, evaluation) = (counts_on(split, :tuning), counts_on(split, :evaluation))
  var rows: List<List<Text>> = [["", "tuning", "", "evaluation", "", "target"]]
  for goal in goals {
    var row: List<Text> = [condition_text(goal.condition)]
    row += count_cells(tuning, goal)
    row += count_cells(evaluation, goal)
    row.push("{goal.percent}%")
    if goal.total == 0 {
      row.push("no recordings")
    } else if not tuning.has(goal.condition) {
      row.push("missing from tuning")
    } else if not evaluation.has(goal.condition) {
      row.push("missing from evaluation")
    }

    rows.push(row)
  }

  table_text = unicode.format_table(rows, [:left, :right, :right, :right, :right, :right])
  table_text.lines().map(line => Text(line))
}

// The overall share is of all the placed recordings, and a condition's is of its side.
fn count_cells(counts: Map<Condition, Int>, goal: Goal) -> List<Text> {
  count = counts.get(goal.condition) else 0
  whole = if goal.condition is :overall { goal.total } else { counts.get(:overall) else 0 }
  ["{count}", percent(count, whole)]
}

fn counts_on(split: Split, side: Side) -> Map<Condition, Int> {
  var counts = Map<Condition, Int>()
  for index, recording in split.recordings {
    if split.sides[index] != side { continue }
    for condition in conditions_of(recording) { counts.increment(condition) }
  }

  counts
}

fn percent(part: Int, whole: Int) -> Text {
  if whole == 0 { "-" } else { "{nearest_percent(part, whole)}%" }
}

// A group is oversized if it alone would overfill the smaller side.
fn oversized_lines(split: Split, found: [Group], overall: Goal) -> List<Text> {
  room = min(overall.wanted, overall.total * hundredths - overall.wanted).ceil_div(hundredths)
  oversized = found.filter(group => group.members.size > room)
  var lines = List<Text>()
  for group in oversized.sorted_by(group => -group.members.size) {
    members = "{split.recordings[group.members[0]].name} and {group.members.size - 1} more"
    lines.push("{members}, in {group.side.name}. The smaller side has room for {room}.")
    for (tie, count) in commonest_ties(split, group) {
      lines.push("  {count} share {tie_text(tie)}")
    }
  }

  lines
}

fn commonest_ties(split: Split, group: Group) -> List<(Tie, Int)> {
  var counts = Map<Tie, Int>()
  for member in group.members {
    for tie in split.recordings[member].ties { counts.increment(tie) }
  }

  var shared_ties = counts.map((tie, count) => (copy tie, count)).filter(((_, count)) => count > 1)
  shared_ties.sort_by(((_, count)) => -count)
  shared_ties.truncate(ties_shown)
  shared_ties
}

fn held_lines(split: Split, history: History) -> List<Text> {
  to_tuning = Connections(split, history, :tuning)
  to_evaluation = Connections(split, history, :evaluation)
  var lines = List<Text>()
  for index, recording in split.recordings {
    if split.sides[index] is not none { continue }
    is_newcomer = history.is_newcomer(recording.name)
    reason = if is_newcomer { "would join the two sides" } else { "is withdrawn from evaluation" }
    lines.push("{recording.name} {reason}:")
    lines.push(chain_text(to_tuning.from_recording(recording), :tuning))
    if is_newcomer {
      lines.push(chain_text(to_evaluation.from_recording(recording), :evaluation))
    }
  }

  lines
}

fn chain_text(hops: [Hop], side: Side) -> Text {
  steps = hops.map(hop => {
    ending = match hop.standing {
      :newcomer => ""
      :earlier | :arrival => ", which is in {side.name}"
      :former => ", as it was when it was used for tuning"
    }

    "shares {tie_text(hop.tie)} with {hop.name}{ending}"
  })

  "  it " + steps.join(", which ")
}

fn untangling_lines(untangled: Untangling?) -> List<Text> {
  Untangling { extra, allowance, usual_percent, percent: reached } = untangled else return []
  change = "Evaluation goes from {usual_percent}% to {reached}%."
  ["Held out {extra} more, of {allowance} allowed. {change}"]
}

pub table tie_text(tie: Tie) -> Text {
  :room(name)     => "room \"{name}\""
  :wearer(name)   => "wearer \"{name}\""
  :original(name) => "take \"{name}\""
}

table condition_text(condition: Condition) -> Text {
  :overall        => "all recordings"
  :lighting(name) => "lighting {name}"
  :motion(name)   => "motion {name}"
}
