// Looks for the split of a tangle that's near its targets and holds out the fewest.
import ./layout { Layout }
import ./tangle { Tangle }

// Up to this many bundles, or this many nodes, every split is tried.
const max_exhaustive = 12

// What has to be near its targets.
pub type Aim = share | share_and_mix

// The share's miss, the mix's, the number held out and the balance. Lower is better.
type Rank = (Int, Int, Int, i128)

fn mix_miss(layout: Layout, aim: Aim) -> Int {
  if aim == :share { 0 } else { layout.tally.mix_miss() }
}

fn rank_of(layout: Layout, aim: Aim) -> Rank {
  (layout.tally.share_miss(), mix_miss(layout, aim), layout.held, layout.tally.cost())
}

// The best split so far, by the nodes that it evaluates.
data Best { aim: Aim, rank: Rank, nodes: List<Bool> }

fn Best.new(layout: Layout, aim: Aim) -> Best {
  Best { aim, rank: rank_of(layout, aim), nodes: layout.evaluated_nodes() }
}

fn Best.consider(edit self, layout: Layout) {
  if rank_of(layout, @aim) < @rank { self = Best(layout, @aim) }
}

// Returns the evaluated nodes of the best split that it finds, which is no worse than `start`.
pub fn find_best(tangle: Tangle, start: [Bool], aim: Aim) -> List<Bool> {
  if is_small(tangle) { try_every_split(tangle, start, aim) } else { start }
}

fn is_small(tangle: Tangle) -> Bool {
  min(tangle.bundles.size, tangle.holders.size) <= max_exhaustive
}

// A split follows from the bundles that it evaluates, or from the nodes, so this goes through the
// sets of whichever are fewer.
fn try_every_split(tangle: Tangle, start: [Bool], aim: Aim) -> List<Bool> {
  choices: List<List<Size>> = if tangle.bundles.size < tangle.holders.size {
    tangle.bundles.map(bundle => copy bundle.nodes)
  } else {
    List.filled_by(tangle.holders.size, node => List.filled(1, Size(node)))
  }

  var layout = Layout(tangle, start), best = Best(layout, aim)
  for chosen in 0..1 << choices.size {
    var is_evaluated = List.filled(tangle.holders.size, false)
    for bit, nodes in choices {
      if ((chosen >> bit) & 1) == 0 { continue }
      for node in nodes { is_evaluated[node] = true }
    }

    layout.arrange(is_evaluated)
    best.consider(layout)
  }

  best.nodes
}
