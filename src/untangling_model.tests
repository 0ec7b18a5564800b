// A slow, plain statement of which split --untangle should choose. It tries both sides and neither
// for each newcomer, and shares no code with the search.
import ./history { History }
import ./recording { Recording, Tie }
import ./split { Side, Split }
import ./targets { Targets, conditions_of }

// Whether the mix is off, the number held out and the balance. Lower is better.
pub type Preference = (Bool, Int, i128)

// `usual` is the split without the option.
pub data Question { usual: Split, history: History, targets: Targets, allowance: Int }

fn rounded_percent(part: Int, whole: Int) -> Int {
  (F64(100 * part) / F64(whole)).round().to_int() else panic("both sides have recordings")
}

fn Question.touches(self, sides: [Side?], side: Side, recording: Recording) -> Bool {
  if side == :tuning and recording.ties.any(tie => @was_tuned_on(tie)) { return true }
  for at, other in sides {
    if other == side and @usual.recordings[at].ties.any(tie => recording.ties.has(tie)) {
      return true
    }
  }

  false
}

fn Question.was_tuned_on(self, tie: Tie) -> Bool { @history.tuning.any((_, ties) => ties.has(tie)) }

// It's none if the split isn't allowed.
pub fn Question.judge(self, sides: [Side?]) -> Preference? {
  var placed = List<Size>(), evaluated = List<Size>()
  for at, recording in @usual.recordings {
    is_newcomer = @history.is_newcomer(recording.name)
    if not is_newcomer and sides[at] != @usual.sides[at] { return none }
    is_fair = match sides[at] {
      some(:tuning) => not @touches(sides, :evaluation, recording)
      some(:evaluation) => not @touches(sides, :tuning, recording)
      none => not is_newcomer or Side.all.all(side => @touches(sides, side, recording))
    }

    if not is_fair { return none }
    if sides[at] is not none { placed.push(at) }
    if sides[at] == :evaluation { evaluated.push(at) }
  }

  held = sides.size - placed.size
  if held > @usual.sides.count(side => side is none) + @allowance { return none }
  if evaluated.is_empty() or evaluated.size == placed.size { return none }
  if (rounded_percent(evaluated.size, placed.size) - @targets.evaluation).abs() > 5 { return none }

  var is_mix_off = false, cost: i128 = 0
  for row, goal in @targets.goals(@usual.recordings, placed) {
    count = evaluated.count(at => conditions_of(@usual.recordings[at]).has(goal.condition))
    points = (rounded_percent(count, evaluated.size) - goal.percent).abs()
    if row > 0 and points > 10 { is_mix_off = true }
    excess = i128(100 * count - goal.wanted)
    if goal.total > 0 { cost += excess * excess * ((1 << 40) / goal.total) }
  }

  (is_mix_off, held, cost)
}

// The best of the allowed splits that begin with these sides.
pub fn Question.best(self, chosen: [Side?]) -> Preference? {
  next = @usual.recordings.get(chosen.size) else return @judge(chosen)
  if not @history.is_newcomer(next.name) { return @best(chosen + [@usual.sides[chosen.size]]) }

  var options: List<Side?> = [none]
  if not @touches(chosen, :evaluation, next) { options.push(:tuning) }
  if not @touches(chosen, :tuning, next) { options.push(:evaluation) }
  options.filter_map(side => @best(chosen + [side])).min()
}
