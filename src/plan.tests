import random
import ./choice_model { Question, share_error }
import ./samples { draw_batch, draw_targets, first_new_number, founded, founders, sample }

// Returns the sides of these recordings, and records them as a build does.
fn build(edit history: History, recordings: [Recording]) -> List<Side?> {
  split = make(recordings, history, Targets {})
  history.record(split)
  split.sides
}

test "a first build places the founders as the other tests suppose" {
  var history = History()
  expect build(edit history, founders()) == [:tuning, :tuning, :evaluation]
  expect history == founded()
}

test "a newcomer follows its relatives, and one with relatives on both sides is held out" {
  var history = founded()
  newcomers = [sample("a", "lab", "cy"), sample("b", "yard", "bob"), sample("c", "lab", "bob")]
  expect build(edit history, founders() + newcomers)
    == [:tuning, :tuning, :evaluation, :tuning, :evaluation, none]
}

test "of newcomers that join the sides only together, the fewest are held out" {
  var history = founded()
  newcomers = [sample("a", "lab", "cy"), sample("b", "hall", "cy"), sample("c", "hall", "cy")]
  expect build(edit history, founders() + newcomers)[3..] == [none, :evaluation, :evaluation]
}

test "of equally few newcomers, those that leave the better balance are held out" {
  newcomers = [sample("a", "lab", "cy"), sample("b", "hall", "cy"), sample("c", "yard", "cy")]
  recordings = founders() + newcomers
  expect make(recordings, founded(), Targets { evaluation: 20 }).sides[3..]
    == [:tuning, none, :tuning]
  expect make(recordings, founded(), Targets { evaluation: 60 }).sides[3..]
    == [none, :evaluation, :evaluation]
}

test "a deleted tuning recording still keeps its relatives out of evaluation" {
  var history = founded()
  later = [sample("a", "lab", "cy"), sample("b", "yard", "ann"), sample("c", "hall", "amy")]
  expect build(edit history, later + [sample("e1", "hall", "bob")])
    == [:tuning, :tuning, none, :evaluation]
}

test "an evaluation recording is withdrawn while its description ties it to tuning" {
  var history = founded(), edited = founders()
  edited[2] = sample("e1", "hall", "ann")
  expect build(edit history, edited) == [:tuning, :tuning, none]
  expect build(edit history, founders()) == [:tuning, :tuning, :evaluation]
}

test "a withdrawn recording connects nothing" {
  recordings = founders()[..2] + [
    sample("e1", "hall", "ann"),
    sample("a", "hall", "cy"),
    sample("b", "yard", "di"),
    sample("c", "yard", "di"),
  ]

  expect make(recordings, founded(), Targets {}).sides[2..] == [none, :evaluation, :tuning, :tuning]
}

test "held-out newcomers don't count toward the targets" {
  free = List.filled_by(7, at => sample("free {at}", "{at}", "{at}"))
  held = List.filled_by(10, at => sample("held {at}", "lab", "bob"))
  sides = make(founders() + free + held, founded(), Targets { evaluation: 20 }).sides
  expect sides.count(side => side == :tuning) == 8 and sides.count(side => side == :evaluation) == 2
}

test "a proposal is only followed as far as the rules allow" {
  recordings = founders() + [sample("a", "lab", "cy"), sample("b", "lab", "bob")]
  proposed: Side? = each(none, Side.tuning, Side.evaluation)
  expect make_by(recordings, founded(), (_, _) => List.filled(5, proposed)).sides
    == [:tuning, :tuning, :evaluation, :tuning, none]
}

type Label = Int where 0 <= it < 6
type Step = describe(name: Label, room: Label, wearer: Label) | delete(name: Label) | build

fn are_related(a: Recording, b: Recording) -> Bool { a.ties.any(tie => b.ties.has(tie)) }

test "the rules hold through any additions, edits and deletions" (steps: List<Step>) {
  var history = History(), present = Map<Label, Recording>()

  // The test's own memory, apart from the history.
  var ever_tuned = List<Recording>(), ever_evaluated = Set<Text>()
  for step in steps + [:build] {
    match step {
      :describe(name, room, wearer) => present[name] = sample("{name}", "{room}", "{wearer}")
      :delete(name) => _ = present.swap_remove(name)
      :build => {
        recordings = present.values()
        sides = build(edit history, recordings)
        expect build(edit history, recordings) == sides

        var evaluated = List<Recording>()
        for at, recording in recordings {
          if ever_tuned.any(tuned => tuned.name == recording.name) { expect sides[at] == :tuning }
          if ever_evaluated.has(recording.name) { expect sides[at] != :tuning }
          if sides[at] == :tuning { ever_tuned.push(recording) }
          if sides[at] == :evaluation { evaluated.push(recording) }
        }

        for at, recording in recordings {
          touches_tuning = ever_tuned.any(tuned => are_related(tuned, recording))
          touches_evaluation = evaluated.any(other => are_related(other, recording))
          if sides[at] == :evaluation { expect not touches_tuning }
          if sides[at] is none {
            expect touches_tuning and (touches_evaluation or ever_evaluated.has(recording.name))
          }
        }

        ever_evaluated.extend(evaluated.map(recording => recording.name))
      }
    }
  }
}

// Adds recordings in a room and by a wearer of their own, which mostly have one lighting.
fn draw_site(edit rng: random.Rng, edit recordings: List<Recording>, site: Str, count: Int) {
  usual_lighting = rng.below(6)
  for at in 0..count {
    lighting = if rng.chance(0.9) { usual_lighting } else { rng.below(6) }
    recordings.push(sample("{site}-{at}", site, site, "{lighting}", "{rng.below(8) / 7}"))
  }
}

// Returns the founders and some unrelated sites, with the number of recordings in each of those.
fn draw_sites(edit rng: random.Rng, count: Int, largest: Int) -> (List<Recording>, List<Int>) {
  var recordings = founders()
  sizes = List.filled_by(count, _ => if rng.chance(0.3) { 1 } else { rng.between(1, largest) })
  for site, size in sizes { draw_site(edit rng, edit recordings, "site {site}", size) }
  (recordings, sizes)
}

test "with a few groups and nothing to hold out, the split is the one that's preferred" (
  seed: u64,
) {
  var rng = random.new(seed)
  (recordings, sizes) = draw_sites(edit rng, rng.between(1, 7), largest: 20)
  (history, targets) = (founded(), draw_targets(edit rng))
  question = Question { usual: make(recordings, history, targets), history, targets }
  chosen = question.judge_usual(question.usual.sides) else panic("a plan keeps the rules")
  for bits in 0..1 << sizes.size {
    var sides: List<Side?> = [:tuning, :tuning, :evaluation]
    for site, size in sizes {
      sides.grow_by(size, if ((bits >> site) & 1) == 1 { :evaluation } else { :tuning })
    }

    expect question.judge_usual(sides) is some(other) and chosen <= other
  }
}

// The numbers that evaluation could have, with its one founder and any of these groups.
fn possible_counts(sizes: [Int]) -> Set<Int> {
  var counts = Set.of([1])
  for size in sizes { counts.extend(counts.map(count => count + size)) }
  counts
}

test "with up to 20 groups, the share only misses if no split comes nearer" (seed: u64) {
  var rng = random.new(seed)
  (small, sizes) = draw_sites(edit rng, rng.below(20), largest: 10)
  var recordings = small
  (large_size, targets) = (rng.between(1, 300), draw_targets(edit rng))
  draw_site(edit rng, edit recordings, "large", large_size)
  evaluated = make(recordings, founded(), targets).sides.count(side => side == :evaluation)
  errors = possible_counts(sizes + [large_size])
    .map(count => share_error(count, recordings.size, targets.evaluation))
  expect share_error(evaluated, recordings.size, targets.evaluation) == errors.min()
}

// Adds newcomers that lead from tuning to evaluation, each by a wearer or in a room of the last.
// A detour may join it to an earlier route, and a stop may have another recording.
fn draw_route(edit rng: random.Rng, edit recordings: List<Recording>, length: Int) {
  var last = Tie.wearer("ann")
  for step in 1..=length {
    name = "{recordings.size}"
    next: Tie = if step == length { :wearer("bob") } else { :room(name) }
    var ties: List<Tie> = [last, next]
    if rng.chance(0.2) { ties.push(:wearer("detour {rng.below(2)}")) }
    recordings.push(draw_newcomer(edit rng, name, ties))
    if rng.chance(0.3) {
      recordings.push(draw_newcomer(edit rng, "{name} more", [ties[rng.below(ties.size)]]))
    }

    last = next
  }
}

fn draw_newcomer(edit rng: random.Rng, name: Str, ties: [Tie]) -> Recording {
  Recording {
    name,
    ties: ties + [Tie.original(name)],
    lighting: "{rng.below(3)}",
    motion: "{rng.below(2)}",
  }
}

test "with up to 12 newcomers, the split is the one that's preferred" (seed: u64) {
  set_time_limit(120s)
  var rng = random.new(seed), recordings = founders()
  total = founders().size + rng.between(4, 12)
  while recordings.size < total {
    match rng.below(6) {
      0 => draw_batch(edit rng, edit recordings, "batch {recordings.size}-", 3, first_new_number)
      1 => draw_site(edit rng, edit recordings, "site {recordings.size}", rng.between(1, 3))
      else => draw_route(edit rng, edit recordings, rng.between(1, 4))
    }
  }

  recordings.truncate(total)
  rng.shuffle(edit recordings[founders().size..])
  (history, targets) = (founded(), draw_targets(edit rng))
  question = Question { usual: make(recordings, history, targets), history, targets }
  expect question.judge_usual(question.usual.sides)
    == question.best([], sides => question.judge_usual(sides))
}

// Each route holds out one, and can be cut anywhere, so evaluation can get almost any share.
test "with many routes between the sides, the fewest are held out and the share is met" (
  seed: u64,
) {
  var rng = random.new(seed), recordings = founders()
  route_count = rng.between(1, 8)
  for route in 0..route_count {
    var last = Tie.wearer("ann")
    for stop in 0..(60 + rng.below(20)) / route_count {
      site = "site {route}-{stop}"
      draw_site(edit rng, edit recordings, site, rng.between(1, 4))
      recordings.push(draw_newcomer(edit rng, "to {site}", [last, :room(site)]))
      last = :wearer(site)
    }

    recordings.push(draw_newcomer(edit rng, "end {route}", [last, :wearer("bob")]))
  }

  rng.shuffle(edit recordings)
  targets = draw_targets(edit rng)
  sides = make(recordings, founded(), targets).sides
  expect sides.count(side => side is none) == route_count
  evaluated = sides.count(side => side == :evaluation)
  expect share_error(evaluated, sides.size - route_count, targets.evaluation) == (0, 0)
}
