// The only code that puts a recording on a side. It refuses any placement that would leak, so the
// code that chooses the sides doesn't have to be trusted.
import ./cuts { Sources, are_traced, crops_have_every_take, is_chain_of_cuts }
import ./recording { Recording, Tie }

pub type Side = tuning | evaluation

// `sides` has an item for each recording, which is none while that one is on neither side.
// `tuned_ties` are those of every recording that was used for tuning before this split.
pub type Split {
  pub readonly recordings: List<Recording>,
  pub readonly sides: List<Side?>,
  pub readonly tuned_ties: Set<Tie>,
  side_by_tie: Map<Tie, Side>,
}
  claim @sides.size == @recordings.size
  claim every tie in @tuned_ties { @side_by_tie.get(tie) == :tuning }
  claim every i in 0..@sides.size {
    if @sides[i] is some(side) {
      every tie in @recordings[i].ties { @side_by_tie.get(tie) == side }
    }
  }
  claim every tie, side in @side_by_tie { @has_tie(side, tie) }

// Whether a recording on this side has the tie. For tuning, past ones count too.
pub spec fn Split.has_tie(self, side: Side, tie: Tie) -> Bool {
  (side == :tuning and @tuned_ties.has(tie)) or any i in 0..@sides.size {
    @sides[i] == side and i < @recordings.size and @recordings[i].ties.has(tie)
  }
}

// Whether the recording shares a room, a wearer or a take with this side.
pub spec fn Split.is_tied_to(self, side: Side, recording: Recording) -> Bool {
  any tie in recording.ties { @has_tie(side, tie) }
}

// Whether a recording of this name is on this side.
pub spec fn Split.has_named(self, side: Side, name: Str) -> Bool {
  any i, recording in @recordings { recording.name == name and @sides[i] == side }
}

pub table opposite(side: Side) -> Side {
  :tuning     => :evaluation
  :evaluation => :tuning
}

// Starts with every recording on neither side.
pub fn Split.new(take recordings: List<Recording>, take tuned_ties: Set<Tie>) -> Split {
  claim result.recordings == old recordings, identical(result.tuned_ties, old tuned_ties)
  claim every side in result.sides { side is none }

  var side_by_tie = Map<Tie, Side>()
  for tie in tuned_ties { side_by_tie[tie] = :tuning }
  sides = List<Side?>.filled(recordings.size, none)
  Split { recordings, sides, tuned_ties, side_by_tie }
}

pub fn Split.side_of(self, tie: Tie) -> Side? { @side_by_tie.get(tie) }

// Puts a recording on a side, unless it's tied to the other one.
pub fn Split.place(edit self, index: Size, side: Side) {
  require index < @sides.size and @sides[index] is none
  claim @recordings == old @recordings, identical(@tuned_ties, old @tuned_ties)
  claim every other in 0..@sides.size { other == index or @sides[other] == (old @sides)[other] }
  claim if (old self).is_tied_to(opposite(side), @recordings[index]) {
    @sides[index] is none
  } else {
    @sides[index] == side
  }

  ties = @recordings[index].ties
  if ties.any(tie => @side_by_tie.get(tie) == opposite(side)) { return }
  for tie in ties { @side_by_tie[tie] = side }
  @sides[index] = side
}

// Tries to place each chosen recording that's still on neither side.
pub fn Split.place_all(edit self, side: Side, is_chosen: [Bool]) {
  require is_chosen.size == @sides.size
  claim @recordings == old @recordings, identical(@tuned_ties, old @tuned_ties)
  claim every i in 0..@sides.size { @sides[i] == (old self).side_after(side, i, is_chosen[i]) }

  for index in 0..is_chosen.size {
    invariant every i in 0..index { @sides[i] == (old self).side_after(side, i, is_chosen[i]) }
    invariant every i in index..@sides.size { @sides[i] == (old @sides)[i] }

    if is_chosen[index] and @sides[index] is none { @place(index, side) }
  }
}

// The side that `place_all` leaves a recording on.
pub spec fn Split.side_after(self, side: Side, index: Int, is_chosen: Bool) -> Side? {
  require 0 <= index < @sides.size

  is_placed =
    is_chosen and @sides[index] is none and not @is_tied_to(opposite(side), @recordings[index])
  if is_placed { side } else { @sides[index] }
}

// Take any chain of placed recordings in which each shares a tie with the next. Its two ends are on
// the same side, however long it is.
pub proof fn chains_never_straddle(split: Split, chain: [Size]) {
  require chain.size > 0
  require every i in chain { i < split.sides.size and split.sides[i] is not none }
  require every step in 1..chain.size {
    any tie in split.recordings[chain[step - 1]].ties {
      split.recordings[chain[step]].ties.has(tie)
    }
  }

  claim split.sides[chain[0]] == split.sides[chain[chain.size - 1]]

  if chain.size > 1 { chains_never_straddle(split, chain[..chain.size - 1]) }
}

// Two recordings that were cut from the same take are never on different sides, however many cuts
// lie between, and even if the recordings in between are held out or deleted.
pub proof fn crops_never_straddle(
  split: Split,
  described: [Recording],
  sources: Sources,
  first: Size,
  second: Size,
  first_cuts: [Text],
  second_cuts: [Text],
) {
  require are_traced(split.recordings, described, sources)
  require first < described.size and is_chain_of_cuts(first_cuts, described[first].ties, sources)
  require second < described.size and is_chain_of_cuts(second_cuts, described[second].ties, sources)
  require first_cuts[first_cuts.size - 1] == second_cuts[second_cuts.size - 1]
  claim not (split.sides[first] == :tuning and split.sides[second] == :evaluation)

  crops_have_every_take(split.recordings[first].ties, sources, first_cuts)
  crops_have_every_take(split.recordings[second].ties, sources, second_cuts)
}
