import ./choice_model { share_error }
import ./recording { Recording }
import ./split { Split }
import ./targets { Targets, nearest_percent }

// A recording, as its conditions alone.
data Member { is_dim: Bool = false, is_fast: Bool = false }

// A group's recordings, and any side that it's tied to.
data Sketch { members: List<Member>, side: Side? = none }

fn sides_for(sketches: [Sketch], targets: Targets = Targets {}) -> List<Side> {
  var recordings = List<Recording>(), firsts = List<Size>(), earlier = List<Side?>()
  for at, sketch in sketches {
    firsts.push(recordings.size)
    earlier.grow_by(sketch.members.size, sketch.side)
    for member in sketch.members {
      lighting = if member.is_dim { "dim" } else { "bright" }
      motion = if member.is_fast { "fast" } else { "slow" }
      recordings.push(Recording { name: "a", ties: [:room("{at}")], lighting, motion })
    }
  }

  var split = Split(recordings, Set())
  for side in Side.all { split.place_all(side, earlier.map(each => each == side)) }
  (newcomers, bundle_of) = tangle.of_newcomers(split, earlier.map(side => side is none), targets)
  ways = bridges.find(newcomers)
  sides = ways.sides_for(choose_sides(newcomers, ways))
  firsts.map(first => {
    side = if bundle_of[first] is some(bundle) { sides[bundle] } else { earlier[first] }
    side else panic("nothing is held out")
  })
}

fn evaluated(sketches: [Sketch], sides: [Side]) -> List<Member> {
  var members = List<Member>()
  for at, sketch in sketches {
    if sides[at] == :evaluation { members.extend(sketch.members) }
  }

  members
}

fn counts(members: [Member]) -> [Int; 5] {
  (dim, fast) = (members.count(each => each.is_dim), members.count(each => each.is_fast))
  [members.size, dim, members.size - dim, fast, members.size - fast]
}

// A plain measure of how far evaluation is from having a fifth of everything.
fn distance(sketches: [Sketch], sides: [Side]) -> F64 {
  if not sides.has(:tuning) or not sides.has(:evaluation) { return 1e9 }
  totals = counts(sketches.flat_map(sketch => sketch.members))
  var sum = 0.0
  for at, count in counts(evaluated(sketches, sides)) {
    if totals[at] > 0 {
      sum += (F64(count) - F64(totals[at]) / 5.0).powi(2) / F64(totals[at])
    }
  }

  sum
}

fn share_error_of(sketches: [Sketch], sides: [Side]) -> (Bool, (Int, Int)) {
  is_side_empty = not sides.has(:tuning) or not sides.has(:evaluation)
  placed = sketches.sum(sketch => sketch.members.size)
  (is_side_empty, share_error(evaluated(sketches, sides).size, placed, 20))
}

type FewSketches = List<Sketch> where it.size <= 7

test "with few groups, no other split is closer" (drawn: FewSketches) {
  sketches = drawn.filter(sketch => not sketch.members.is_empty())
  chosen = sides_for(sketches)
  for at, sketch in sketches { expect sketch.side is none or sketch.side == chosen[at] }

  for bits in 0..1 << sketches.size {
    other = List<Side>.filled_by(sketches.size, at => {
      sketches[at].side else if ((bits >> at) & 1) == 1 { :evaluation } else { :tuning }
    })

    expect share_error_of(sketches, chosen) <= share_error_of(sketches, other)
    if share_error_of(sketches, chosen) == share_error_of(sketches, other) {
      expect distance(sketches, chosen) <= distance(sketches, other) + 1e-6
    }
  }
}

test "both sides get a group, even if an empty one would be closer" {
  sketches = [10, 9].map(size => Sketch { members: List.filled(size, Member {}) })
  expect sides_for(sketches) == [:tuning, :evaluation]
}

test "a target changes the mix" {
  sketches = List.filled_by(16, at => Sketch { members: [Member { is_dim: at < 8 }] })
  sides = sides_for(sketches, Targets { evaluation: 25, lighting: Map.of_pairs([("dim", 75)]) })
  expect counts(evaluated(sketches, sides)) == [4, 3, 1, 0, 4]
}

test "with many groups, the search gets within one recording of a perfect split" {
  var rng = random.new(each(1, 2, 3)), sketches = List<Sketch>()

  // Five copies of each group make a perfect split possible.
  for _ in 0..each(5, 40) {
    members = List.filled_by(rng.between(1, 30), _ => Member {
      is_dim: rng.chance(0.2),
      is_fast: rng.chance(0.5),
    })

    sketches.grow_by(5, Sketch { members })
  }

  sketches[0].side = :evaluation
  sketches[1].side = :tuning
  sides = sides_for(sketches)
  expect sides[..2] == [:evaluation, :tuning]

  totals = counts(sketches.flat_map(sketch => sketch.members))
  for at, count in counts(evaluated(sketches, sides)) { expect (count - totals[at] / 5).abs() <= 1 }
}

test "an oversized group doesn't crowd thousands of small ones out of evaluation" {
  run_as_written()
  small = List.filled(21_000, Sketch { members: [Member {}] })
  large = Sketch { members: List.filled(15_750, Member {}) }
  sketches = [large, large] + small
  expect evaluated(sketches, sides_for(sketches)).size == 10_500
}

// Members whose mix of conditions is their own.
fn draw_members(edit rng: random.Rng, size: Int) -> List<Member> {
  (dim, fast) = (rng.float(), rng.float())
  List.filled_by(size, _ => Member { is_dim: rng.chance(dim), is_fast: rng.chance(fast) })
}

fn draw_side(edit rng: random.Rng, evaluated_share: F64) -> Side {
  if rng.chance(evaluated_share) { :evaluation } else { :tuning }
}

test "with large groups among thousands of small ones, the search meets goals that can be met" {
  run_as_written()
  set_time_limit(120s)
  var rng = random.new(each(0..12))
  var sketches = List.filled_by(20_000, _ => Sketch { members: draw_members(edit rng, 1) })

  // The targets are those of a split that's drawn here, and the small groups can make up for their
  // rounding. So a perfect split exists.
  small_share = 0.1 + 0.8 * rng.float()
  var planted = sketches.map(_ => draw_side(edit rng, small_share))
  for _ in 0..rng.between(1, 8) {
    size = rng.between(1000, 20_000)
    sketches.push(Sketch { members: draw_members(edit rng, size) })
    planted.push(draw_side(edit rng, 0.3))
  }

  (total, drawn) =
    (sketches.sum(sketch => sketch.members.size), counts(evaluated(sketches, planted)))
  share = nearest_percent(drawn[0], total)
  (dim, fast) = (nearest_percent(drawn[1], drawn[0]), nearest_percent(drawn[3], drawn[0]))
  targets = Targets {
    evaluation: share,
    lighting: Map.of_pairs([("dim", dim)]),
    motion: Map.of_pairs([("fast", fast)]),
  }

  percents = [100, dim, 100 - dim, fast, 100 - fast]
  for at, count in counts(evaluated(sketches, sides_for(sketches, targets))) {
    expect (F64(count) - F64(total * share * percents[at]) / 10_000.0).abs() <= 1.0
  }
}
