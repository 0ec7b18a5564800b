// Merges the nodes that are most tightly tied, again and again. At some level a site's rooms and
// wearers are one node, so a search there can move the whole site at once.
import graph
import random { Rng }
import ./tangle { Tangle }

// A node joins its closest neighbor if they share this much of its recordings. The bar drops after
// each round.
const first_bar = 0.5
const bar_step = 0.75

// A simpler tangle. `cluster_of` gives its node for each node of the original.
pub data Level { tangle: Tangle, cluster_of: List<Size> }

// Turns a flag for each original node into one for each cluster, by a majority.
pub fn Level.to_clusters(self, flags: [Bool]) -> List<Bool> {
  var votes = List.filled(@tangle.holders.size, 0)
  for node, cluster in @cluster_of {
    votes[cluster] += if flags[node] { 1 } else { -1 }
  }

  votes.map(vote => vote > 0)
}

pub fn Level.to_nodes(self, flags: [Bool]) -> List<Bool> {
  @cluster_of.map(cluster => flags[cluster])
}

// The first level is the tangle itself, and each has at most three quarters of the last one's
// nodes. Nodes that `start` has on different sides stay apart, so that every level can hold that
// split.
pub fn levels_of(tangle: Tangle, start: [Bool], edit rng: Rng) -> List<Level> {
  var level = Level { tangle, cluster_of: List.filled_by(start.size, node => Size(node)) }
  var levels: List<Level> = [level], bar = first_bar
  recording_count = tangle.bundles.sum(bundle => bundle.load.size)
  while bar * F64(recording_count) >= bar_step {
    numbers = find_clusters(level.tangle, level.to_clusters(start), bar, edit rng)
    level = Level {
      tangle: level.tangle.merged(numbers),
      cluster_of: level.cluster_of.map(cluster => numbers[cluster]),
    }

    if 4 * level.tangle.holders.size <= 3 * levels[levels.size - 1].tangle.holders.size {
      levels.push(level)
    }

    bar *= bar_step
  }

  levels
}

// Returns the number of each node's cluster.
fn find_clusters(tangle: Tangle, start: [Bool], bar: F64, edit rng: Rng) -> List<Size> {
  var joined = graph.UnionFind.new()
  for node, holders in tangle.holders {
    var shared_with = Map<Size, Int>(), total = 0
    for holder in holders {
      bundle = tangle.bundles[holder]
      total += bundle.load.size
      for other in bundle.nodes {
        if other != node and start[other] == start[node] {
          shared_with.get_or_insert(other, 0) += bundle.load.size
        }
      }
    }

    // With some noise, each attempt settles the close cases differently.
    pulls = shared_with.map((other, count) => (other, F64(count) * (1.0 + rng.float())))
    (closest, _) = pulls.max_by(((_, pull)) => pull) else continue
    if F64(shared_with[closest]) >= bar * F64(total) { _ = joined.union(node, closest) }
  }

  var number_of = Map<Size, Size>(), numbers = List<Size>()
  for node in 0..start.size {
    numbers.push(number_of.get_or_insert(joined.find(node), number_of.size))
  }

  numbers
}
