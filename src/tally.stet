// Keeps the numbers of the Balance table as recordings move, so that many splits can be compared.
// The goals move too, since what's held out doesn't count toward them.
import ./recording { Recording }
import ./split { Side }
import ./targets { Condition, Targets, hundredths, nearest_percent, share_of }

// How far evaluation's share, and each condition in its mix, may be from the target.
pub const share_points = 5
const mix_points = 10

// A miss is counted in these parts of a recording, which is fine enough to be exact.
pub const miss_per_recording = 200

// How far `part` is from a percentage of `whole` that rounds to within `points` of the target.
pub fn miss_of(part: Int, whole: Int, target: Int, points: Int) -> Int {
  claim result >= 0
  claim if part >= 0 and whole > 0 {
    (result == 0) == (target - points <= nearest_percent(part, whole) <= target + points)
  }

  least = whole * (2 * (target - points) - 1)
  most = whole * (2 * (target + points) + 1) - 1
  max(0, max(least - miss_per_recording * part, miss_per_recording * part - most))
}

// How far evaluation's share is from its target: first in the Balance table's points, and then
// exactly, in hundredths of a recording.
pub data ShareDistance { points: Int, exact: Int }

ShareDistance is Ordered

// Every share that's near enough is as good as another.
pub fn share_distance(evaluated: Int, placed: Int, target: Int) -> ShareDistance {
  if placed == 0 or miss_of(evaluated, placed, target, share_points) == 0 {
    return ShareDistance { points: 0, exact: 0 }
  }

  ShareDistance {
    points: (nearest_percent(evaluated, placed) - target).abs(),
    exact: (evaluated * hundredths - placed * target).abs(),
  }
}

// Some recordings, with how many of them count toward each row that any of them does.
pub data Load { size: Int, counts: List<(Size, Int)> }

pub fn Load.add(edit self, other: Load) {
  @size += other.size
  @counts.extend(other.counts)
}

// Leaves one count for each row, which makes the load quicker to move.
pub fn Load.compact(edit self) {
  var totals = Map<Size, Int>()
  for (row, count) in @counts { totals.get_or_insert(row, 0) += count }
  @counts = totals.map((row, count) => (row, count))
}

// The field of a description that a condition comes from.
type Field = lighting | motion

// A lighting or a motion. `percent` is its target if one was named.
data Row { field: Field, percent: Int?, placed: Int = 0, evaluated: Int = 0 }

// What the lightings, or the motions, with no target of their own have between them.
data Unnamed { percent: Int, placed: Int = 0 }

pub type Tally {
  pub readonly target: Int,
  row_of: Map<Condition, Size>,
  rows: List<Row>,
  unnamed: [Unnamed; 2],  // by Field
  pub readonly placed: Int = 0,
  pub readonly evaluated: Int = 0,
}

// Starts with none of the recordings on either side.
pub fn Tally.new(recordings: [Recording], targets: Targets) -> Tally {
  percents = targets.named_percents()
  var conditions = Set.of(percents.keys())
  for recording in recordings { conditions.extend(lighting_and_motion(recording)) }

  var row_of = Map<Condition, Size>(), rows = List<Row>()
  for condition in conditions {
    row_of[condition] = rows.size
    field: Field = if condition is :lighting(_) { :lighting } else { :motion }
    rows.push(Row { field, percent: percents.get(condition) })
  }

  unnamed = [
    Unnamed { percent: 100 - targets.lighting.values().sum() },
    Unnamed { percent: 100 - targets.motion.values().sum() },
  ]

  Tally { target: targets.evaluation, row_of, rows, unnamed }
}

pub fn Tally.load_of(self, recording: Recording) -> Load {
  Load { size: 1, counts: lighting_and_motion(recording).map(condition => (@row_of[condition], 1)) }
}

// The conditions that have rows. The overall counts are kept apart from those.
fn lighting_and_motion(recording: Recording) -> [Condition; 2] {
  [:lighting(recording.lighting), :motion(recording.motion)]
}

pub fn Tally.row_count(self) -> Size { @rows.size }

pub fn Tally.add(edit self, load: Load, side: Side) { @change(load, side, 1) }
pub fn Tally.remove(edit self, load: Load, side: Side) { @change(load, side, -1) }

fn Tally.change(edit self, load: Load, side: Side, sign: Int) {
  evaluated_sign = if side == :evaluation { sign } else { 0 }
  @placed += sign * load.size
  @evaluated += evaluated_sign * load.size
  for (index, count) in load.counts {
    edit row = @rows[index]
    row.placed += sign * count
    row.evaluated += evaluated_sign * count
    if row.percent is none { @unnamed[Int(row.field)].placed += sign * count }
  }
}

// It's 0 if both sides have recordings, and evaluation's share is near enough to its target.
pub fn Tally.share_miss(self) -> Int {
  for_empty_side = if 0 < @evaluated < @placed { 0 } else { miss_per_recording }
  for_empty_side + miss_of(@evaluated, @placed, @target, share_points)
}

// It's 0 if every lighting and motion in the Balance table is near enough to its target.
pub fn Tally.mix_miss(self) -> Int {
  @rows.sum(row => {
    if row.placed == 0 and row.percent is none { return 0 }
    (part, whole) = @share_for(row)
    miss_of(row.evaluated, @evaluated, nearest_percent(part, whole), mix_points)
  })
}

// `excess` is how many hundredths of a recording evaluation has beyond one goal.
pub data Gauge { excess: Int, weight: Int }

// `total` is the number of placed recordings that have the goal's condition.
pub fn Gauge.new(excess: Int, total: Int) -> Gauge {
  Gauge { excess, weight: if total == 0 { 0 } else { (1 << 40) / total } }
}

// An excess is squared, and divided by the number of recordings with its condition, so that a rare
// condition isn't sacrificed to a common one.
pub fn Gauge.cost(self) -> i128 { i128(@excess) * @excess * @weight }

// The measure of the balance. Lower is better.
pub fn Tally.cost(self) -> i128 {
  @overall_gauge().cost() + @rows.sum(row => @gauge_of(row).cost())
}

pub fn Tally.row_gauges(self) -> List<Gauge> { @rows.map(row => @gauge_of(row)) }

// The gauge for all the recordings.
pub fn Tally.overall_gauge(self) -> Gauge {
  Gauge(@evaluated * hundredths - @placed * @target, @placed)
}

fn Tally.gauge_of(self, row: Row) -> Gauge {
  if row.placed == 0 { return Gauge(0, 0) }
  (part, whole) = @share_for(row)
  Gauge(row.evaluated * hundredths - @placed * @target * part / whole, row.placed)
}

fn Tally.share_for(self, row: Row) -> (Int, Int) {
  unnamed = @unnamed[Int(row.field)]
  share_of(row.percent, row.placed, unnamed.percent, unnamed.placed)
}
