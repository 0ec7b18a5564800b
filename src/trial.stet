// The usual search's state: a side for each piece, scored quickly as the pieces move.
import ./bridges { Piece, Ways }
import ./split { Side, opposite }
import ./tally { Gauge, Load, ShareDistance, Tally, share_distance }
import ./tangle { Tangle }
import ./targets { hundredths }

// What a piece adds to a side, and which of the nodes that it brings there another piece has too.
data Addition { load: Load, shared_nodes: List<Size> }

// `additions` has one for each side. A piece is contested if it has shared nodes, or if its side
// decides what's held out.
data Effect { additions: [Addition; 2], is_contested: Bool }

fn Effect.on(self, side: Side) -> read Addition { @additions[Int(side)] }

// What no move changes. `settled` counts the recordings that are in no piece, and `linked` lists
// the pieces that share a node with another, by position.
pub type Board {
  effects: List<Effect>,
  settled: Tally,
  linked: List<Size>,
  node_count: Size,
  has_contested: Bool,
}

pub fn Board.new(tangle: Tangle, ways: Ways) -> Board {
  var settled = copy tangle.earlier
  for index, side in ways.settled {
    if side is some(placed) { settled.add(tangle.bundles[index].load, placed) }
  }

  is_shared = find_shared_nodes(tangle, ways.pieces)
  effects = ways.pieces.map(piece => effect_of(piece, tangle, is_shared))
  var linked = List<Size>()
  for index, effect in effects {
    if effect.additions.any(addition => not addition.shared_nodes.is_empty()) { linked.push(index) }
  }

  linked.sort_by_int(index => ways.pieces[index].position)
  Board {
    effects,
    settled,
    linked,
    node_count: tangle.holders.size,
    has_contested: effects.any(effect => effect.is_contested),
  }
}

// Flags the nodes that more than one piece has.
fn find_shared_nodes(tangle: Tangle, pieces: [Piece]) -> List<Bool> {
  var is_shared = List.filled(tangle.holders.size, false)
  var last_with = List<Size?>.filled(tangle.holders.size, none)
  for index, piece in pieces {
    for bundle in piece.for_tuning + piece.for_evaluation {
      for node in tangle.bundles[bundle].nodes {
        if last_with[node] is some(other) and other != index { is_shared[node] = true }
        last_with[node] = index
      }
    }
  }

  is_shared
}

fn effect_of(piece: Piece, tangle: Tangle, is_shared: [Bool]) -> Effect {
  to_tuning = addition_of(piece.for_tuning, tangle, is_shared)
  to_evaluation = addition_of(piece.for_evaluation, tangle, is_shared)
  is_contested = piece.for_tuning != piece.for_evaluation or not to_tuning.shared_nodes.is_empty()
  Effect { additions: [to_tuning, to_evaluation], is_contested }
}

fn addition_of(bundles: [Size], tangle: Tangle, is_shared: [Bool]) -> Addition {
  var load = Load { size: 0, counts: [] }, shared_nodes = List<Size>()
  for index in bundles {
    load.add(tangle.bundles[index].load)
    shared_nodes.extend(tangle.bundles[index].nodes.filter(node => is_shared[node]))
  }

  if bundles.size > 1 { load.compact() }
  Addition { load, shared_nodes }
}

pub fn Board.is_contested(self, piece: Size) -> Bool { @effects[piece].is_contested }

// These pieces, and then those of them that are linked, by position and back again. Moves in that
// order can take a whole chain of pieces to either side in one pass.
pub fn Board.with_sweeps(self, pieces: [Size]) -> List<Size> {
  var is_given = List.filled(@effects.size, false)
  for piece in pieces { is_given[piece] = true }
  sweep = @linked.filter(piece => is_given[piece])
  pieces + sweep + sweep.reversed()
}

// Lower is better, and the first field that differs decides. `cost` measures the balance.
pub data TrialScore { clashes: Int, is_side_empty: Bool, share: ShareDistance, cost: i128 }

TrialScore is Ordered

// For each shared node, `users` counts the bundles that have it on each side. A clash is two of
// them on different sides, which the rules forbid. `evaluated` and `placed` count recordings, and
// no move changes how many are placed.
pub type Trial {
  pub readonly board: read Board,
  pub readonly sides: List<Side>,
  users: List<[Int; 2]>,
  clashes: Int = 0,
  evaluated: Int = 0,
  placed: Int = 0,
  overall_gauge: Gauge = Gauge { excess: 0, weight: 0 },
  row_gauges: List<Gauge> = [],
  cost: i128 = 0,
}

// Starts with just the contested pieces in evaluation, which has no clashes.
pub fn Trial.new(board: Board) -> Trial {
  var sides = List<Side>(), users = List.filled(board.node_count, [0, 0])
  for effect in board.effects {
    sides.push(if effect.is_contested { :evaluation } else { :tuning })
    for node in effect.on(:evaluation).shared_nodes { users[node][Int(Side.evaluation)] += 1 }
  }

  var trial = Trial { board, sides, users }
  trial.recount()
  trial
}

// What's held out doesn't count toward the goals, so moving a contested piece may shift them.
// That's too slow to follow at each move, so the cost is only an estimate until this is called.
pub fn Trial.update_goals(edit self) {
  if @board.has_contested { @recount() }
}

fn Trial.recount(edit self) {
  var tally = copy @board.settled
  for index, side in @sides { tally.add(@board.effects[index].on(side).load, side) }
  @evaluated = tally.evaluated
  @placed = tally.placed
  @overall_gauge = tally.overall_gauge()
  @row_gauges = tally.row_gauges()
  @cost = tally.cost()
}

pub fn Trial.score(self) -> TrialScore {
  TrialScore {
    clashes: @clashes,
    is_side_empty: @evaluated == 0 or @evaluated == @placed,
    share: share_distance(@evaluated, @placed, @board.settled.target),
    cost: @cost,
  }
}

// How far moving this piece would upset a perfect split.
pub fn Trial.weight_of(self, piece: Size) -> i128 {
  load = @board.effects[piece].on(:evaluation).load
  Gauge { ..@overall_gauge, excess: load.size }.cost()
    + load.counts.sum(((row, count)) => Gauge { ..@row_gauges[row], excess: count }.cost())
}

// Moves a piece to the other side.
pub fn Trial.move(edit self, piece: Size) {
  effect = @board.effects[piece]
  (from, to) = (@sides[piece], opposite(@sides[piece]))
  @sides[piece] = to
  for node in effect.on(from).shared_nodes {
    @users[node][Int(from)] -= 1
    @clashes -= @users[node][Int(to)]
  }

  for node in effect.on(to).shared_nodes {
    @users[node][Int(to)] += 1
    @clashes += @users[node][Int(from)]
  }

  load = effect.on(:evaluation).load
  direction = if @sides[piece] == :evaluation { 1 } else { -1 }
  @evaluated += direction * load.size
  shift(edit @overall_gauge, edit @cost, direction * load.size)
  for (row, count) in load.counts { shift(edit @row_gauges[row], edit @cost, direction * count) }
}

// Evaluates `count` more of a gauge's recordings, and keeps the total cost in step.
fn shift(edit gauge: Gauge, edit cost: i128, count: Int) {
  cost -= gauge.cost()
  gauge.excess += count * hundredths
  cost += gauge.cost()
}

pub fn Trial.move_if_below(edit self, piece: Size, limit: TrialScore) -> Bool {
  @move(piece)
  if @score() < limit { return true }
  @move(piece)
  false
}

// Ends every clash, by moving pieces to this side.
pub fn Trial.yield_to(edit self, side: Side) {
  for piece in if side == :evaluation { copy @board.linked } else { @board.linked.reversed() } {
    nodes = @board.effects[piece].on(opposite(side)).shared_nodes
    if @sides[piece] != side and nodes.any(node => @users[node][Int(side)] > 0) { @move(piece) }
  }
}
