// The search that every command makes. Of the splits that hold out the fewest, it looks for the one
// with the best share, and then the best balance. tangle.stet says how it fits with the other.
import random
import ./bridges { Ways }
import ./split { Side }
import ./tangle { Tangle }
import ./trial { Board, Trial }

// Up to this many pieces, of which this many are contested, every split is tried. There are never
// more pieces than newcomers, and with nothing to hold out, they're just the groups to place.
const max_exhaustive_pieces = 20
const max_exhaustive_contested = 12

// Beyond that, each attempt starts from a random split and improves it. There are enough attempts
// to visit about this many pieces in all.
const search_effort = 20_000

// The number of other pieces that each one is tried in a pair with.
const partner_count = 48

// Last, every split of the heaviest few pieces is tried, with the rest fitted around it. There are
// fewer of them if that would take more than about this many visits to pieces.
const max_heavy_pieces = 8
const heavy_effort = 6_000_000

// Chooses a side for each piece. The same input always gets the same answer, so that a build does
// what its preview showed.
pub fn choose_sides(tangle: Tangle, ways: Ways) -> List<Side> {
  board = Board(tangle, ways)
  pieces = List<Size>.filled_by(ways.pieces.size, piece => piece)
  contested_count = pieces.count(piece => board.is_contested(piece))
  if pieces.size <= max_exhaustive_pieces and contested_count <= max_exhaustive_contested {
    try_every_trial(Trial(board), pieces)
  } else {
    search_with_restarts(Trial(board), pieces)
  }
}

// Visits the splits in Gray code order, in which each differs from the last by one move. The
// contested pieces come last, where they move least often.
fn try_every_trial(take trial: Trial, take pieces: List<Size>) -> List<Side> {
  pieces.sort_by(piece => trial.board.is_contested(piece))
  var best = copy trial.sides, best_score = trial.score()
  for step in 1..1 << pieces.size {
    piece = pieces[u64(step).trailing_zeros()]
    trial.move(piece)
    if trial.board.is_contested(piece) { trial.update_goals() }
    if trial.score() < best_score {
      best = trial.sides
      best_score = trial.score()
    }
  }

  best
}

fn search_with_restarts(take trial: Trial, take pieces: List<Size>) -> List<Side> {
  var best = copy trial, rng = random.new(1)
  for attempt in 0..search_effort.ceil_div(pieces.size) {
    rng.shuffle(edit pieces)
    for piece in pieces {
      if rng.chance(0.5) { trial.move(piece) }
    }

    trial.yield_to(Side.all[attempt % 2])
    move_until_stuck(edit trial, pieces)
    if trial.score() < best.score() { best = copy trial }
  }

  best = try_heavy_splits(best, pieces)
  trial = copy best
  move_until_stuck(edit trial, pieces)
  if trial.score() < best.score() { trial.sides } else { best.sides }
}

// Moving a heavy piece may only help once many light ones have made up for it, which
// `move_until_stuck` never finds. The lightest go first, or a heavier one would take their place.
fn try_heavy_splits(take trial: Trial, pieces: [Size]) -> Trial {
  var heavy_count = max_heavy_pieces
  while heavy_count > 1 and (pieces.size << heavy_count) > heavy_effort { heavy_count -= 1 }

  var best = copy trial, light = pieces.sorted_by(piece => (trial.weight_of(piece), piece))
  heavy = light.split_off(light.size - heavy_count)
  light = trial.board.with_sweeps(light)
  for step in 1..1 << heavy.size {
    piece = heavy[u64(step).trailing_zeros()]
    trial.move(piece)
    trial.yield_to(trial.sides[piece])
    while move_singly(edit trial, light) {}
    trial.update_goals()
    if trial.score() < best.score() { best = copy trial }
  }

  best
}

// Makes the single moves that help, or if there are none, the pairs, until neither does.
fn move_until_stuck(edit trial: Trial, pieces: [Size]) {
  singles = trial.board.with_sweeps(pieces)
  while move_singly(edit trial, singles) or move_in_pairs(edit trial, pieces) {}
  trial.update_goals()
}

// Makes the single moves that help, and returns whether any did.
fn move_singly(edit trial: Trial, pieces: [Size]) -> Bool {
  start = trial.score()
  for piece in pieces { _ = trial.move_if_below(piece, trial.score()) }
  trial.score() < start
}

// The same for pairs of moves.
fn move_in_pairs(edit trial: Trial, pieces: [Size]) -> Bool {
  start = trial.score()
  for at, piece in pieces {
    before = trial.score()
    trial.move(piece)
    partners = pieces[at + 1..].first_items(partner_count)
    if not partners.any(partner => trial.move_if_below(partner, before)) { trial.move(piece) }
  }

  trial.score() < start
}
