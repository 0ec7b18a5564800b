// The untangling search's state: a side for each bundle, or none. Between calls, no node is on both
// sides, and each bundle that's held out is tied to both.
import ./split { Side, opposite }
import ./tally { Tally }
import ./tangle { Tangle }

// `held` counts recordings. For each node, `users` counts the bundles that have it on each side.
// `journal` has the sides that bundles have left since the last `keep`. `work` stands in for the
// time that's been spent, since a plan can't read the clock.
pub type Layout {
  tangle: read Tangle,
  pub readonly sides: List<Side?>,
  pub readonly tally: Tally,
  pub readonly held: Int,
  pub readonly work: Int = 0,
  users: List<[Int; 2]>,
  journal: List<(Size, Side?)> = [],
}

// Takes a flag for each node, as `arrange` does.
pub fn Layout.new(tangle: Tangle, is_evaluated: [Bool]) -> Layout {
  var layout = Layout {
    tangle,
    sides: List.filled(tangle.bundles.size, none),
    tally: tangle.earlier,
    held: tangle.bundles.sum(bundle => bundle.load.size),
    users: List.filled(tangle.holders.size, [0, 0]),
  }

  layout.arrange(is_evaluated)
  layout
}

// Evaluates the bundles whose nodes are all flagged, and puts the rest where they can go. Every
// split that the rules allow is the arrangement of its own `evaluated_nodes`.
pub fn Layout.arrange(edit self, is_evaluated: [Bool]) {
  for index in 0..@sides.size { @set(index, none) }
  for index in 0..@sides.size {
    if @tangle.bundles[index].nodes.all(node => is_evaluated[node]) { @offer(index, :evaluation) }
  }

  for side in Side.all {
    for index in 0..@sides.size { @offer(index, side) }
  }

  @keep()
}

// Puts a bundle on a side, unless it's anchored to the other. Its relatives on the other side
// follow it if they can, and are otherwise held out.
pub fn Layout.move(edit self, index: Size, side: Side) {
  @work += @tally.row_count()
  if @sides[index] == side or @tangle.bundles[index].anchor == opposite(side) { return }

  start = @mark()
  for node in @tangle.bundles[index].nodes {
    if not @has_node(opposite(side), node) { continue }
    @work += @tangle.holders[node].size
    for holder in @tangle.holders[node] {
      if @sides[holder] is not none { @set(holder, none) }
    }
  }

  var freed = List<Size>()
  for (evicted, _) in @journal[start..] {
    for node in @tangle.bundles[evicted].nodes {
      if not @has_node(opposite(side), node) { freed.push(node) }
    }
  }

  freed.sort()
  freed.dedup()
  @offer(index, side)
  for node in freed {
    @work += @tangle.holders[node].size
    for holder in @tangle.holders[node] { @offer(holder, side) }
  }
}

// Where `undo` can go back to, until the next `keep`.
pub fn Layout.mark(self) -> Size { @journal.size }

pub fn Layout.keep(edit self) { @journal.clear() }

pub fn Layout.undo(edit self, mark: Size) {
  for at in reverse mark..@journal.size { @set(@journal[at].0, @journal[at].1) }
  @journal.truncate(mark)
}

pub fn Layout.evaluated_nodes(self) -> List<Bool> {
  List.filled_by(@users.size, node => @has_node(:evaluation, node))
}

fn Layout.has_node(self, side: Side, node: Size) -> Bool { @users[node][Int(side)] > 0 }

// Puts a held-out bundle on a side, unless it's tied to the other one.
fn Layout.offer(edit self, index: Size, side: Side) {
  if @sides[index] is none and not @is_tied_to(opposite(side), index) { @set(index, side) }
}

fn Layout.is_tied_to(self, side: Side, index: Size) -> Bool {
  bundle = @tangle.bundles[index]
  bundle.anchor == side or bundle.nodes.any(node => @has_node(side, node))
}

fn Layout.set(edit self, index: Size, next: Side?) {
  bundle = @tangle.bundles[index]
  @journal.push((index, @sides[index]))
  @work += bundle.nodes.size + bundle.load.counts.size
  if @sides[index] is some(side) {
    @held += bundle.load.size
    @tally.remove(bundle.load, side)
    for node in bundle.nodes { @users[node][Int(side)] -= 1 }
  }

  if next is some(side) {
    @held -= bundle.load.size
    @tally.add(bundle.load, side)
    for node in bundle.nodes { @users[node][Int(side)] += 1 }
  }

  @sides[index] = next
}
