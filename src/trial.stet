// The usual search's state: a side for each piece, scored quickly as the pieces move.
import ./bridges { Piece, Ways }
import ./split { Side, opposite }
import ./tally { Gauge, Load, ShareDistance, Tally, share_distance }
import ./tangle { Tangle }
import ./targets { hundredths }

// For each side, what a piece adds to it, and which of the nodes that it brings there another piece
// has too. It's contested if it has such nodes, or if its side decides what's held out.
data Effect { loads: [Load; 2], nodes: [List<Size>; 2], is_contested: Bool }

// What no move changes. `settled` counts the recordings that are in no piece, and `linked` lists
// the pieces that share a node with another, by position.
pub type Board {
  effects: List<Effect>,
  settled: Tally,
  linked: List<Size>,
  node_count: Size,
  has_contested: Bool,
}

pub fn Board.new(tangle: Tangle, ways: Ways) -> Board {
  var settled = copy tangle.earlier
  for index, side in ways.settled {
    if side is some(placed) { settled.add(tangle.bundles[index].load, placed) }
  }

  is_shared = shared_nodes(tangle, ways.pieces)
  effects = ways.pieces.map(piece => effect_of(piece, tangle, is_shared))
  var linked = List<Size>()
  for index, effect in effects {
    if effect.nodes.any(nodes => not nodes.is_empty()) { linked.push(index) }
  }

  linked.sort_by_int(index => ways.pieces[index].position)
  Board {
    effects,
    settled,
    linked,
    node_count: tangle.holders.size,
    has_contested: effects.any(effect => effect.is_contested),
  }
}

// Flags the nodes that more than one piece has.
fn shared_nodes(tangle: Tangle, pieces: [Piece]) -> List<Bool> {
  var is_shared = List.filled(tangle.holders.size, false)
  var last_with = List<Size?>.filled(tangle.holders.size, none)
  for index, piece in pieces {
    for bundle in piece.bundles[0] + piece.bundles[1] {
      for node in tangle.bundles[bundle].nodes {
        if last_with[node] is some(other) and other != index { is_shared[node] = true }
        last_with[node] = index
      }
    }
  }

  is_shared
}

fn effect_of(piece: Piece, tangle: Tangle, is_shared: [Bool]) -> Effect {
  var loads = [Load { size: 0, counts: [] }, Load { size: 0, counts: [] }]
  var nodes = [List<Size>(), List<Size>()]
  for side, bundles in piece.bundles {
    for index in bundles {
      loads[side].add(tangle.bundles[index].load)
      nodes[side].extend(tangle.bundles[index].nodes.filter(node => is_shared[node]))
    }

    if bundles.size > 1 { loads[side].compact() }
  }

  is_contested = piece.bundles[0] != piece.bundles[1] or not nodes[0].is_empty()
  Effect { loads, nodes, is_contested }
}

pub fn Board.is_contested(self, piece: Size) -> Bool { @effects[piece].is_contested }

// These pieces, and then those of them that are linked, by position and back again. Moves in that
// order can take a whole chain of pieces to either side in one pass.
pub fn Board.with_sweeps(self, pieces: [Size]) -> List<Size> {
  var is_given = List.filled(@effects.size, false)
  for piece in pieces { is_given[piece] = true }
  sweep = @linked.filter(piece => is_given[piece])
  pieces + sweep + sweep.reversed()
}

// Lower is better, and the first field that differs decides. `cost` measures the balance.
pub data TrialScore { clashes: Int, is_side_empty: Bool, share: ShareDistance, cost: i128 }

TrialScore is Ordered

// For each shared node, `users` counts the bundles that have it on each side. A clash is two of
// them on different sides, which the rules forbid. `evaluated` and `placed` count recordings, and
// no move changes how many are placed.
pub type Trial {
  pub readonly board: read Board,
  pub readonly sides: List<Side>,
  users: List<[Int; 2]>,
  clashes: Int = 0,
  evaluated: Int = 0,
  placed: Int = 0,
  gauges: List<Gauge> = [],
  cost: i128 = 0,
}

// Starts with just the contested pieces in evaluation, which has no clashes.
pub fn Trial.new(board: Board) -> Trial {
  var sides = List<Side>(), users = List.filled(board.node_count, [0, 0])
  for effect in board.effects {
    sides.push(if effect.is_contested { :evaluation } else { :tuning })
    for node in effect.nodes[Int(Side.evaluation)] { users[node][Int(Side.evaluation)] += 1 }
  }

  var trial = Trial { board, sides, users }
  trial.recount()
  trial
}

// What's held out doesn't count toward the goals, so moving a contested piece may shift them.
// That's too slow to follow at each move, so the cost is only an estimate until this is called.
pub fn Trial.update_goals(edit self) {
  if @board.has_contested { @recount() }
}

fn Trial.recount(edit self) {
  var tally = copy @board.settled
  for index, side in @sides { tally.add(@board.effects[index].loads[Int(side)], side) }
  @evaluated = tally.evaluated
  @placed = tally.placed
  @gauges = tally.gauges()
  @cost = tally.cost()
}

pub fn Trial.score(self) -> TrialScore {
  TrialScore {
    clashes: @clashes,
    is_side_empty: @evaluated == 0 or @evaluated == @placed,
    share: share_distance(@evaluated, @placed, @board.settled.target),
    cost: @cost,
  }
}

// How far moving this piece would upset a perfect split.
pub fn Trial.weight_of(self, piece: Size) -> i128 {
  load = @board.effects[piece].loads[Int(Side.evaluation)]
  Gauge { ..@gauges[@gauges.size - 1], excess: load.size }.cost()
    + load.counts.sum(((row, count)) => Gauge { ..@gauges[row], excess: count }.cost())
}

// Moves a piece to the other side.
pub fn Trial.move(edit self, piece: Size) {
  effect = @board.effects[piece]
  (from, to) = (Int(@sides[piece]), Int(opposite(@sides[piece])))
  @sides[piece] = opposite(@sides[piece])
  for node in effect.nodes[from] {
    @users[node][from] -= 1
    @clashes -= @users[node][to]
  }

  for node in effect.nodes[to] {
    @users[node][to] += 1
    @clashes += @users[node][from]
  }

  load = effect.loads[Int(Side.evaluation)]
  direction = if @sides[piece] == :evaluation { 1 } else { -1 }
  @evaluated += direction * load.size
  @shift(@gauges.size - 1, direction * load.size)
  for (row, count) in load.counts { @shift(row, direction * count) }
}

fn Trial.shift(edit self, gauge: Size, count: Int) {
  @cost -= @gauges[gauge].cost()
  @gauges[gauge].excess += count * hundredths
  @cost += @gauges[gauge].cost()
}

pub fn Trial.move_if_below(edit self, piece: Size, limit: TrialScore) -> Bool {
  @move(piece)
  if @score() < limit { return true }
  @move(piece)
  false
}

// Ends every clash, by moving pieces to this side.
pub fn Trial.yield_to(edit self, side: Side) {
  for piece in if side == :evaluation { copy @board.linked } else { @board.linked.reversed() } {
    nodes = @board.effects[piece].nodes[Int(opposite(side))]
    if @sides[piece] != side and nodes.any(node => @users[node][Int(side)] > 0) { @move(piece) }
  }
}
