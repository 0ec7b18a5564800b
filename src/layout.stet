// A split of a tangle's bundles that's being tried. Between calls, no node is on both sides, and
// each bundle that's held out is tied to both.
import ./split { Side, opposite }
import ./tally { Tally }
import ./tangle { Tangle }

// `held` counts recordings. For each node, `users` counts the bundles that have it on each side.
pub type Layout {
  tangle: read Tangle,
  pub readonly sides: List<Side?>,
  pub readonly tally: Tally,
  pub readonly held: Int,
  users: List<[Int; 2]>,
}

// Takes a flag for each node, as `arrange` does.
pub fn Layout.new(tangle: Tangle, is_evaluated: [Bool]) -> Layout {
  var layout = Layout {
    tangle,
    sides: List.filled(tangle.bundles.size, none),
    tally: tangle.earlier,
    held: tangle.bundles.sum(bundle => bundle.load.size),
    users: List.filled(tangle.holders.size, [0, 0]),
  }

  layout.arrange(is_evaluated)
  layout
}

// Evaluates the bundles whose nodes are all flagged, and puts the rest where they can go. Every
// split that the rules allow is the arrangement of its own `evaluated_nodes`.
pub fn Layout.arrange(edit self, is_evaluated: [Bool]) {
  for index in 0..@sides.size { @set(index, none) }
  for index in 0..@sides.size {
    if @tangle.bundles[index].nodes.all(node => is_evaluated[node]) { @offer(index, :evaluation) }
  }

  for side in Side.all {
    for index in 0..@sides.size { @offer(index, side) }
  }
}

pub fn Layout.evaluated_nodes(self) -> List<Bool> {
  List.filled_by(@users.size, node => @has_node(:evaluation, node))
}

fn Layout.has_node(self, side: Side, node: Size) -> Bool { @users[node][Int(side)] > 0 }

// Puts a held-out bundle on a side, unless it's tied to the other one.
fn Layout.offer(edit self, index: Size, side: Side) {
  if @sides[index] is none and not @is_tied_to(opposite(side), index) { @set(index, side) }
}

fn Layout.is_tied_to(self, side: Side, index: Size) -> Bool {
  bundle = @tangle.bundles[index]
  bundle.anchor == side or bundle.nodes.any(node => @has_node(side, node))
}

fn Layout.set(edit self, index: Size, next: Side?) {
  bundle = @tangle.bundles[index]
  if @sides[index] is some(side) {
    @held += bundle.load.size
    @tally.remove(bundle.load, side)
    for node in bundle.nodes { @users[node][Int(side)] -= 1 }
  }

  if next is some(side) {
    @held -= bundle.load.size
    @tally.add(bundle.load, side)
    for node in bundle.nodes { @users[node][Int(side)] += 1 }
  }

  @sides[index] = next
}
