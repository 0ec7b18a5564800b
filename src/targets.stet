// What evaluation should look like. Tuning gets the rest.
import json { Json }
import ./plain_names { name_of }
import ./recording { Recording }

type Percent = Int where 0 <= it <= 100
type EvaluationPercent = Int where 1 <= it <= 99

// For each named condition, the percentage of evaluation that should have it.
type Mix = Map<Text, Percent>
  where it.values().sum() <= 100, "can't add up to more than 100",
    has_distinct_names(it), "names a condition twice"

fn has_distinct_names(percents: Map<Text, Percent>) -> Bool {
  var names = Set<Text>()
  for name, _ in percents { names.add(name_of(name)) }
  names.size == percents.size
}

// The contents of split-targets.json. `evaluation` is its percentage of all the placed recordings.
pub data Targets { evaluation: EvaluationPercent = 20, lighting: Mix = Map(), motion: Mix = Map() }

Targets is Json

pub fn parse(contents: [u8]) -> Targets { json.decode_strict<Targets>(contents) }

pub type Condition = overall | lighting(Text) | motion(Text)

pub fn conditions_of(recording: Recording) -> [Condition; 3] {
  [:overall, :lighting(recording.lighting), :motion(recording.motion)]
}

// Goals are counted in hundredths of a recording, since a share is seldom a whole number of them.
pub const hundredths = 100

// `total` recordings have the condition, and evaluation should get `wanted` hundredths of one.
// `percent` is the share that was asked for, which can't be worked back from so coarse a number.
pub data Goal { condition: Condition, total: Int, wanted: Int, percent: Int }

pub fn nearest_percent(part: Int, whole: Int) -> Int { (200 * part + whole) / (2 * whole) }

// Returns the goals for the recordings at these indexes. The first is the overall one.
pub fn Targets.goals(self, recordings: [Recording], placed: [Size]) -> List<Goal> {
  var lighting = Map<Text, Int>(), motion = Map<Text, Int>()
  for index in placed {
    lighting.increment(recordings[index].lighting)
    motion.increment(recordings[index].motion)
  }

  wanted = placed.size * @evaluation
  var goals: List<Goal> = [
    Goal { condition: :overall, total: placed.size, wanted, percent: @evaluation },
  ]
  goals += share_out(wanted, @lighting, lighting, name => :lighting(name))
  goals += share_out(wanted, @motion, motion, name => :motion(name))
  goals
}

// The percentages of the conditions that the targets name.
pub fn Targets.named_percents(self) -> Map<Condition, Int> {
  var percents = Map<Condition, Int>()
  for name, percent in @lighting { percents[:lighting(name_of(name))] = percent }
  for name, percent in @motion { percents[:motion(name_of(name))] = percent }
  percents
}

// The part of evaluation that should have a condition, and the whole that it's out of. Those with
// no percentage divide what's left in proportion to their totals.
pub fn share_of(percent: Int?, total: Int, percent_left: Int, unnamed_total: Int) -> (Int, Int) {
  if percent is some(named) { (named, 100) } else { (percent_left * total, 100 * unnamed_total) }
}

// Gives each condition its share of `wanted`.
fn share_out(
  wanted: Int,
  mix: Mix,
  totals: Map<Text, Int>,
  condition_named: fn(Str) -> Condition,
) -> List<Goal> {
  percents = Map.of(mix.keys(), name => (name_of(name), Int(mix[name])))
  percent_left = 100 - mix.values().sum()
  unnamed_total = totals.keys().filter(name => not percents.has(name)).sum(name => totals[name])
  names = Set.of(totals.keys() + percents.keys()).keys().sorted()
  names.map(name => {
    total = totals.get(name) else 0
    (part, whole) = share_of(percents.get(name), total, percent_left, unnamed_total)
    Goal {
      condition: condition_named(name),
      total,
      wanted: wanted * part / whole,
      percent: nearest_percent(part, whole),
    }
  })
}
