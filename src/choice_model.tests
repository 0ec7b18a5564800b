// A slow, plain statement of which split should be chosen, with --untangle and without. It tries
// both sides and neither for each newcomer, and shares no code with the searches.
import ./history { History }
import ./recording { Recording, Tie }
import ./split { Side, Split }
import ./targets { Targets, conditions_of }

// With --untangle: whether the mix is off, the number held out and the balance. Lower is better.
pub type Preference = (Bool, Int, i128)

// Without it: the number held out, whether a side is empty, how far off the share is, and the
// balance.
pub type UsualPreference = (Int, Bool, (Int, Int), i128)

// `usual` is the split without the option.
pub data Question { usual: Split, history: History, targets: Targets, allowance: Int = 0 }

fn rounded_percent(part: Int, whole: Int) -> Int {
  if whole == 0 { return 0 }
  (F64(100 * part) / F64(whole)).round().to_int() else panic("the whole isn't 0")
}

// Every share within 5 points is as good as another. Beyond that, it's the points that the Balance
// table shows, and then the exact distance.
pub fn share_error(evaluated: Int, placed: Int, target: Int) -> (Int, Int) {
  points = (rounded_percent(evaluated, placed) - target).abs()
  if points <= 5 { (0, 0) } else { (points, (100 * evaluated - target * placed).abs()) }
}

fn Question.touches(self, sides: [Side?], side: Side, recording: Recording) -> Bool {
  if side == :tuning and recording.ties.any(tie => @was_tuned_on(tie)) { return true }
  for at, other in sides {
    if other == side and @usual.recordings[at].ties.any(tie => recording.ties.has(tie)) {
      return true
    }
  }

  false
}

fn Question.was_tuned_on(self, tie: Tie) -> Bool { @history.tuning.any((_, ties) => ties.has(tie)) }

data Outcome {
  held: Int,
  is_side_empty: Bool,
  share_error: (Int, Int),
  is_mix_off: Bool,
  cost: i128,
}

// It's none if the split breaks a rule.
fn Question.outcome(self, sides: [Side?]) -> Outcome? {
  var placed = List<Size>(), evaluated = List<Size>()
  for at, recording in @usual.recordings {
    is_newcomer = @history.is_newcomer(recording.name)
    if not is_newcomer and sides[at] != @usual.sides[at] { return none }
    is_fair = match sides[at] {
      some(:tuning) => not @touches(sides, :evaluation, recording)
      some(:evaluation) => not @touches(sides, :tuning, recording)
      none => not is_newcomer or Side.all.all(side => @touches(sides, side, recording))
    }

    if not is_fair { return none }
    if sides[at] is not none { placed.push(at) }
    if sides[at] == :evaluation { evaluated.push(at) }
  }

  var is_mix_off = false, cost: i128 = 0
  for row, goal in @targets.goals(@usual.recordings, placed) {
    count = evaluated.count(at => conditions_of(@usual.recordings[at]).has(goal.condition))
    points = (rounded_percent(count, evaluated.size) - goal.percent).abs()
    if row > 0 and points > 10 { is_mix_off = true }
    excess = i128(100 * count - goal.wanted)
    if goal.total > 0 { cost += excess * excess * ((1 << 40) / goal.total) }
  }

  Outcome {
    held: sides.size - placed.size,
    is_side_empty: evaluated.is_empty() or evaluated.size == placed.size,
    share_error: share_error(evaluated.size, placed.size, @targets.evaluation),
    is_mix_off,
    cost,
  }
}

// It's none if --untangle doesn't allow the split.
pub fn Question.judge(self, sides: [Side?]) -> Preference? {
  outcome = try @outcome(sides)
  if outcome.held > @usual.sides.count(side => side is none) + @allowance { return none }
  if outcome.is_side_empty or outcome.share_error != (0, 0) { return none }
  (outcome.is_mix_off, outcome.held, outcome.cost)
}

pub fn Question.judge_usual(self, sides: [Side?]) -> UsualPreference? {
  outcome = try @outcome(sides)
  (outcome.held, outcome.is_side_empty, outcome.share_error, outcome.cost)
}

// The best of the splits that begin with these sides, and that `judge` allows.
pub fn Question.best<P: Ordered + Copy + Owned>(
  self,
  chosen: [Side?],
  judge: fn([Side?]) -> P?,
) -> P? {
  next = @usual.recordings.get(chosen.size) else return judge(chosen)
  if not @history.is_newcomer(next.name) {
    return @best(chosen + [@usual.sides[chosen.size]], judge)
  }

  var options: List<Side?> = [none]
  if not @touches(chosen, :evaluation, next) { options.push(:tuning) }
  if not @touches(chosen, :tuning, next) { options.push(:evaluation) }
  options.filter_map(side => @best(chosen + [side], judge)).min()
}
