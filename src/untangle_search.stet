// The search that only --untangle makes. Of the splits that are near their targets, it looks for
// the one that holds out the fewest. tangle.stet says how it fits with the other.
import random { Rng }
import ./clusters
import ./layout { Layout }
import ./split { Side, opposite }
import ./tally { miss_per_recording }
import ./tangle { Tangle }

// Up to this many bundles, or this many nodes, every split is tried.
const max_exhaustive = 12

// Beyond that, the best split so far is annealed several times. Each time it cools in stages, and a
// stage ends after a move for each bundle, or after this much work.
const annealing_runs = 4
const stage_count = 100
const stage_work = 50_000

// At a temperature of 1, a move that holds out one more recording is made about a third of the
// time.
const final_temperature = 0.2

// The factor by which the price of a miss changes after each stage.
const price_step = 1.2

// Each attempt clusters the nodes afresh. A large tangle only gets enough attempts to visit about
// this many bundles.
const max_attempts = 6
const attempt_bundles = 200_000

// What has to be near its targets.
pub type Aim = share | share_and_mix

// How far a layout misses its share and its mix, and how many it holds out. Lower is better.
data Shortfall { share_miss: Int, mix_miss: Int, held: Int }

// `cost` measures the balance. Lower is better here too, and the first field that differs decides.
data LayoutScore { shortfall: Shortfall, cost: i128 }

Shortfall is Ordered
LayoutScore is Ordered

fn shortfall_of(layout: Layout, aim: Aim) -> Shortfall {
  mix_miss = if aim == :share { 0 } else { layout.tally.mix_miss() }
  Shortfall { share_miss: layout.tally.share_miss(), mix_miss, held: layout.held }
}

fn score_of(layout: Layout, aim: Aim) -> LayoutScore {
  LayoutScore { shortfall: shortfall_of(layout, aim), cost: layout.tally.cost() }
}

// The best split so far, by the nodes that it evaluates.
data Best { aim: Aim, score: LayoutScore, nodes: List<Bool> }

fn Best.new(layout: Layout, aim: Aim) -> Best {
  Best { aim, score: score_of(layout, aim), nodes: layout.evaluated_nodes() }
}

fn Best.consider(edit self, layout: Layout) {
  if score_of(layout, @aim) < @score { self = Best(layout, @aim) }
}

// Returns the evaluated nodes of the best split that it finds, which is no worse than `start`. Each
// attempt divides the largest clusters first, and refines that among smaller and smaller ones.
pub fn find_best(tangle: Tangle, start: [Bool], aim: Aim) -> List<Bool> {
  if is_small(tangle) { return try_every_layout(tangle, start, aim) }

  var rng = random.new(1), overall = Best(Layout(tangle, start), aim)
  for _ in 0..min(max_attempts, attempt_bundles.ceil_div(tangle.bundles.size)) {
    var best = Best(Layout(tangle, start), aim)
    for level in reverse clusters.levels_of(tangle, start, edit rng) {
      found = search_level(level.tangle, level.to_clusters(best.nodes), aim, edit rng)
      layout = Layout(tangle, level.to_nodes(found))
      best.consider(layout)
      overall.consider(layout)
    }
  }

  overall.nodes
}

// Like `find_best`, for one level of clusters.
fn search_level(tangle: Tangle, start: [Bool], aim: Aim, edit rng: Rng) -> List<Bool> {
  if is_small(tangle) { return try_every_layout(tangle, start, aim) }

  // About this many recordings are held out if one node changes sides.
  joining = tangle.bundles.sum(bundle => if bundle.can_be_held() { bundle.load.size } else { 0 })
  hottest = 1.0 + F64(joining) / F64(tangle.holders.size)
  var layout = Layout(tangle, start)
  for run in 1..=annealing_runs {
    heat = (hottest / final_temperature).pow(F64(run) / F64(annealing_runs))
    anneal(edit layout, aim, heat, edit rng)
  }

  descend(edit layout, aim)
  layout.evaluated_nodes()
}

fn is_small(tangle: Tangle) -> Bool {
  min(tangle.bundles.size, tangle.holders.size) <= max_exhaustive
}

// A split follows from the bundles that it evaluates, or from the nodes, so this goes through the
// sets of whichever are fewer.
fn try_every_layout(tangle: Tangle, start: [Bool], aim: Aim) -> List<Bool> {
  choices: List<List<Size>> = if tangle.bundles.size < tangle.holders.size {
    tangle.bundles.map(bundle => copy bundle.nodes)
  } else {
    List.filled_by(tangle.holders.size, node => List.filled(1, Size(node)))
  }

  var layout = Layout(tangle, start), best = Best(layout, aim)
  for chosen in 0..1 << choices.size {
    var is_evaluated = List.filled(tangle.holders.size, false)
    for bit, nodes in choices {
      if ((chosen >> bit) & 1) == 0 { continue }
      for node in nodes { is_evaluated[node] = true }
    }

    layout.arrange(is_evaluated)
    best.consider(layout)
  }

  best.nodes
}

// Makes random moves, with fewer bad ones as it cools from `heat` times the final temperature, and
// ends at the best split that it met. A miss has a price in held-out recordings, which rises while
// there is one and otherwise falls. So it can cross from one allowed split to another.
fn anneal(edit layout: Layout, aim: Aim, heat: F64, edit rng: Rng) {
  var best = score_of(layout, aim), prices = Prices {}
  for stage in reverse 0..stage_count {
    temperature = final_temperature * heat.pow(F64(stage) / F64(stage_count))
    var shortfall = shortfall_of(layout, aim)
    deadline = layout.work + stage_work
    for _ in 0..layout.sides.size {
      if layout.work > deadline { break }
      mark = layout.mark()
      move_at_random(edit layout, edit rng)
      next = shortfall_of(layout, aim)
      rise = energy(next, prices) - energy(shortfall, prices)
      if keep_if_best(edit layout, next, edit best) or rng.float() < (-rise / temperature).exp() {
        shortfall = next
      } else {
        layout.undo(mark)
      }
    }

    prices.share *= price_factor(shortfall.share_miss)
    prices.mix *= price_factor(shortfall.mix_miss)
  }

  layout.undo(0)
}

fn move_at_random(edit layout: Layout, edit rng: Rng) {
  index = rng.below(layout.sides.size)
  layout.move(index, opposite(layout.sides[index] else Side.all[rng.below(2)]))
}

// What missing by one recording is worth, in held-out recordings.
data Prices { share: F64 = 0.01, mix: F64 = 0.01 }

fn price_factor(miss: Int) -> F64 {
  if miss > 0 { price_step } else { 1.0 / price_step }
}

fn energy(shortfall: Shortfall, prices: Prices) -> F64 {
  Shortfall { share_miss, mix_miss, held } = shortfall
  misses = prices.share * F64(share_miss) + prices.mix * F64(mix_miss)
  F64(held) + misses / F64(miss_per_recording)
}

// The balance is slow to work out, and only matters between equal shortfalls.
fn keep_if_best(edit layout: Layout, shortfall: Shortfall, edit best: LayoutScore) -> Bool {
  if shortfall > best.shortfall { return false }
  score = LayoutScore { shortfall, cost: layout.tally.cost() }
  if score >= best { return false }
  best = score
  layout.keep()
  true
}

// Makes the single moves that help. That's mainly for the balance, which annealing doesn't aim for.
fn descend(edit layout: Layout, aim: Aim) {
  var best = score_of(layout, aim)
  deadline = layout.work + stage_count * stage_work
  loop {
    before = best
    for index in 0..layout.sides.size {
      if layout.work > deadline { return }
      for side in Side.all {
        layout.move(index, side)
        if not keep_if_best(edit layout, shortfall_of(layout, aim), edit best) { layout.undo(0) }
      }
    }

    if best == before { return }
  }
}
