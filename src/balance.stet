// Chooses a side for each group, to bring evaluation close to its goals.
import random
import ./groups { Group }
import ./recording { Recording }
import ./split { Side }
import ./tally { share_distance }
import ./targets { Condition, Goal, conditions_of, hundredths }

// Up to this many free groups, every split is tried.
const max_exhaustive_groups = 20

// Beyond that, each attempt starts from a random split and improves it. There are enough attempts
// to visit about this many groups in all.
const search_effort = 20_000

// The number of other groups that each one is tried in a pair with.
const partner_count = 48

// Last, every split of the heaviest few groups is tried, with the rest fitted around it. There are
// fewer of them if that would take more than about this many visits to groups.
const max_heavy_groups = 8
const heavy_effort = 6_000_000

// Whether a side is empty, how far off evaluation's share is, and then the cost. Lower is better.
pub type Score = (Bool, (Int, Int), i128)

pub data Choice { sides: List<Side>, score: Score }

// Chooses a side for each group. One that's tied to a side stays there. The same input always gets
// the same answer, so that a build does what its preview showed.
pub fn choose_sides(recordings: [Recording], groups: [Group], goals: [Goal]) -> Choice {
  var trial = Trial(recordings, groups, goals), free = List<Size>()
  for index, group in groups {
    match group.side {
      none => free.push(index)
      some(:evaluation) => trial.move(index)
      some(:tuning) => {}
    }
  }

  if free.size <= max_exhaustive_groups {
    try_every_split(trial, free)
  } else {
    search(trial, free)
  }
}

// Visits the splits in Gray code order, in which each differs from the last by one move.
fn try_every_split(take trial: Trial, free: [Size]) -> Choice {
  var best = trial.choice()
  for step in 1..1 << free.size {
    trial.move(free[u64(step).trailing_zeros()])
    if trial.score() < best.score { best = trial.choice() }
  }

  best
}

fn search(take trial: Trial, take free: List<Size>) -> Choice {
  var best = copy trial, rng = random.new(1)
  for _ in 0..search_effort.ceil_div(free.size) {
    rng.shuffle(edit free)
    for group in free {
      if rng.chance(0.5) { trial.move(group) }
    }

    while improve(edit trial, free) {}
    if trial.score() < best.score() { best = copy trial }
  }

  best = try_heavy_splits(best, free)
  while improve(edit best, free) {}
  best.choice()
}

// Moving a heavy group may only help once many light ones have made up for it, which `improve`
// never finds. The lightest go first, or a heavier one would take their place.
fn try_heavy_splits(take trial: Trial, free: [Size]) -> Trial {
  var heavy_count = max_heavy_groups
  while heavy_count > 1 and (free.size << heavy_count) > heavy_effort { heavy_count -= 1 }

  var best = copy trial, light = free.sorted_by(group => (trial.weight_of(group), group))
  heavy = light.split_off(light.size - heavy_count)
  for step in 1..1 << heavy.size {
    trial.move(heavy[u64(step).trailing_zeros()])
    while move_singly(edit trial, light) {}
    if trial.score() < best.score() { best = copy trial }
  }

  best
}

// Makes the single moves that help, and returns whether any did.
fn move_singly(edit trial: Trial, free: [Size]) -> Bool {
  start = trial.score()
  for group in free { _ = trial.move_if_below(group, trial.score()) }
  trial.score() < start
}

// Makes the single moves that help, or if there are none, the pairs. Returns whether any did.
fn improve(edit trial: Trial, free: [Size]) -> Bool {
  if move_singly(edit trial, free) { return true }

  start = trial.score()
  for at, group in free {
    before = trial.score()
    trial.move(group)
    partners = free[at + 1..].first_items(partner_count)
    if not partners.any(partner => trial.move_if_below(partner, before)) { trial.move(group) }
  }

  trial.score() < start
}

// `excess` is how many hundredths of a recording evaluation has beyond one goal.
pub type Gauge { excess: Int, weight: Int }

// `total` is the number of placed recordings that have the goal's condition.
pub fn Gauge.new(excess: Int, total: Int) -> Gauge { Gauge { excess, weight: (1 << 40) / total } }

// An excess is squared, and divided by the number of recordings with its condition, so that a rare
// condition isn't sacrificed to a common one.
pub fn Gauge.cost(self) -> i128 { i128(@excess) * @excess * @weight }

// A split that's being tried. For each group, `loads` lists the gauges that it counts toward, each
// with a number of recordings. `evaluated_count` counts recordings too.
type Trial {
  overall: Goal,
  sizes: List<Int>,
  loads: List<List<(Size, Int)>>,
  gauges: List<Gauge>,
  is_evaluated: List<Bool>,
  evaluated_count: Int,
  cost: i128,
}

// Starts with every group in tuning.
fn Trial.new(recordings: [Recording], groups: [Group], goals: [Goal]) -> Trial {
  var gauge_of = Map<Condition, Size>(), gauges = List<Gauge>()
  for goal in goals {
    // No split changes the count of a condition that no recording has.
    if goal.total == 0 { continue }
    gauge_of[goal.condition] = gauges.size
    gauges.push(Gauge(-goal.wanted, goal.total))
  }

  loads = groups.map(group => {
    var counts = Map<Size, Int>()
    for member in group.members {
      for condition in conditions_of(recordings[member]) { counts.increment(gauge_of[condition]) }
    }

    counts.map((gauge, count) => (gauge, count))
  })

  cost = gauges.sum(gauge => gauge.cost())
  Trial {
    overall: goals[0],
    sizes: groups.map(group => Int(group.members.size)),
    loads,
    gauges,
    is_evaluated: List.filled(groups.size, false),
    evaluated_count: 0,
    cost,
  }
}

fn Trial.score(self) -> Score {
  is_side_empty = @evaluated_count == 0 or @evaluated_count == @overall.total
  (is_side_empty, share_distance(@evaluated_count, @overall.total, @overall.percent), @cost)
}

// How far moving this group would upset a perfect split.
fn Trial.weight_of(self, group: Size) -> i128 {
  @loads[group].sum(((index, count)) => Gauge { ..@gauges[index], excess: count }.cost())
}

fn Trial.choice(self) -> Choice {
  sides: List<Side> =
    @is_evaluated.map(is_evaluated => if is_evaluated { :evaluation } else { :tuning })
  Choice { sides, score: @score() }
}

// Moves a group to the other side.
fn Trial.move(edit self, group: Size) {
  @is_evaluated[group] = not @is_evaluated[group]
  direction = if @is_evaluated[group] { 1 } else { -1 }
  @evaluated_count += direction * @sizes[group]
  for (index, count) in @loads[group] {
    @cost -= @gauges[index].cost()
    @gauges[index].excess += direction * count * hundredths
    @cost += @gauges[index].cost()
  }
}

fn Trial.move_if_below(edit self, group: Size, limit: Score) -> Bool {
  @move(group)
  if @score() < limit { return true }
  @move(group)
  false
}
