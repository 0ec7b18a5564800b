import random
import ./balance_table { read_balance }
import ./groups
import ./history { History }
import ./report
import ./samples { draw_targets, sample }
import ./split { Split }
import ./targets { conditions_of }

test "exactly 5 points is within, after rounding" {
  within = [144, 145, 254, 255].map(part => miss_of(part, 1000, 20, share_points) == 0)
  expect within == [false, true, true, false]
}

fn cost_of(goal: targets.Goal, split: Split) -> i128 {
  var count = 0
  for index, recording in split.recordings {
    if split.sides[index] == :evaluation and conditions_of(recording).has(goal.condition) {
      count += 1
    }
  }

  Gauge(100 * count - goal.wanted, goal.total).cost()
}

test "a tally agrees with the Balance table, and with the cost of its goals" (seed: u64) {
  var rng = random.new(seed)
  targets = draw_targets(edit rng)
  recordings = List.filled_by(rng.between(1, 40), at => {
    sample("{at}", "{at}", "{at}", "{rng.below(2) * rng.below(3)}", "{rng.below(2)}")
  })

  var split = Split(recordings, Set()), tally = Tally(recordings, targets)
  for index, recording in recordings {
    side: Side = if rng.below(100) < targets.evaluation { :evaluation } else { :tuning }
    load = tally.load_of(recording)
    tally.add(load, side)
    if rng.chance(0.8) { split.place(index, side) } else { tally.remove(load, side) }
  }

  found = groups.find(split)
  goals = targets.goals(recordings, found.flat_map(group => group.members))
  expect tally.cost() == goals.sum(goal => cost_of(goal, split))
  expect tally.cost()
    == tally.overall_gauge().cost() + tally.row_gauges().sum(gauge => gauge.cost())
  if split.sides.has(:evaluation) {
    shown = read_balance(report.describe(split, History(), targets, untangled: none, excluded: []))
    expect shown.overall.share is not none and shown.mix.all(row => row.share is not none)
    expect (tally.share_miss() == 0) == (shown.overall.is_within(5) and split.sides.has(:tuning))
    expect (tally.mix_miss() == 0) == shown.mix.all(row => row.is_within(10))
  } else {
    expect tally.share_miss() > 0
  }
}
