// Decides where every recording goes.
import ./bridges
import ./cuts { is_traced }
import ./history { History }
import ./recording { Recording, Tie }
import ./split { Side, Split }
import ./tangle
import ./targets { Targets }
import ./usual_search

// Whether the recording shares a tie with one that was used for tuning, as it was described then or
// as it's described now.
spec fn is_tainted(recording: Recording, recordings: [Recording], history: History) -> Bool {
  any tie in recording.ties {
    (any _, ties in history.tuning { ties.has(tie) })
      or any other in recordings { history.tuning.has(other.name) and other.ties.has(tie) }
  }
}

// What holds of every plan, however its newcomers' sides were chosen.
pub spec fn keeps_rules(split: Split, recordings: [Recording], history: History) -> Bool {
  split.recordings == recordings
    and has_tuned_ties(split, history)
    and keeps_tuning(split, history)
    and keeps_evaluation(split, history)
    and holds_out_only_bridges(split, history)
}

spec fn has_tuned_ties(split: Split, history: History) -> Bool {
  every tie: Tie {
    split.tuned_ties.has(tie) == any _, ties in history.tuning { ties.has(tie) }
  }
}

// What was used for tuning stays there, and nothing related to it is evaluated.
spec fn keeps_tuning(split: Split, history: History) -> Bool {
  every i, recording in split.recordings {
    (if history.tuning.has(recording.name) { split.sides[i] == :tuning })
      and if is_tainted(recording, split.recordings, history) { split.sides[i] != :evaluation }
  }
}

// What was in evaluation stays there, unless it's tainted. Then it's on neither side.
spec fn keeps_evaluation(split: Split, history: History) -> Bool {
  every i, recording in split.recordings {
    if history.evaluation.has(recording.name) and not history.tuning.has(recording.name) {
      if is_tainted(recording, split.recordings, history) {
        split.sides[i] is none
      } else {
        split.sides[i] == :evaluation
      }
    }
  }
}

// A newcomer is held out only if it would join the two sides.
spec fn holds_out_only_bridges(split: Split, history: History) -> Bool {
  every i, recording in split.recordings {
    was_placed = history.tuning.has(recording.name) or history.evaluation.has(recording.name)
    if not was_placed and split.sides[i] is none {
      split.is_tied_to(:tuning, recording) and split.is_tied_to(:evaluation, recording)
    }
  }
}

// It uses no clock and no outside randomness, so a build gets the plan that its preview showed.
pub fn make(recordings: [Recording], history: History, targets: Targets) -> Split uses nothing {
  claim keeps_rules(result, recordings, history)

  make_by(recordings, history, (earlier, is_newcomer) => {
    propose_usual(earlier, is_newcomer, targets)
  })
}

// Places the newcomers where `choose` says, as far as the rules allow. It's given the earlier
// placements and which recordings are newcomers, and returns a side for each recording.
pub fn make_by(
  recordings: [Recording],
  history: History,
  choose: fn(Split, [Bool]) -> List<Side?>,
) -> Split {
  claim keeps_rules(result, recordings, history)

  var split = place_earlier(recordings, history)
  is_newcomer = recordings.map(each => history.is_newcomer(each.name))
  proposed = choose(split, is_newcomer)
  is_for_tuning = List.filled_by(recordings.size, i => is_newcomer[i] and proposed[i] == :tuning)
  is_for_evaluation =
    List.filled_by(recordings.size, i => is_newcomer[i] and proposed[i] == :evaluation)
  split.place_all(:tuning, is_for_tuning)
  split.place_all(:evaluation, is_for_evaluation)

  // Whatever was proposed, a newcomer is held out only once both sides have refused it.
  split.place_all(:evaluation, is_newcomer)
  split.place_all(:tuning, is_newcomer)
  split
}

// Places just the recordings that the history has. No newcomer can change their sides.
pub fn place_earlier(recordings: [Recording], history: History) -> Split {
  var split = Split(recordings, history.tuned_ties())
  split.place_all(:tuning, recordings.map(each => history.tuning.has(each.name)))
  split.place_all(:evaluation, recordings.map(each => history.evaluation.has(each.name)))
  split
}

// Once a build has put a recording in tuning, no later build evaluates one that has its name or any
// of its ties, whatever has happened to the recordings and the targets since.
pub proof fn tuning_is_forever(
  first: Split,
  tuned: Size,
  saved: History,
  later: History,
  recordings: [Recording],
  next: Split,
  index: Size,
) {
  require tuned < first.sides.size and first.sides[tuned] == :tuning
  require saved.covers(first), later.keeps(saved)
  require keeps_rules(next, recordings, later), index < recordings.size
  require recordings[index].name == first.recordings[tuned].name
    or any tie in recordings[index].ties { first.recordings[tuned].ties.has(tie) }
  claim next.sides[index] != :evaluation

  name = first.recordings[tuned].name
  prove later.tuning.has(name)
  prove recordings[index].name == name or is_tainted(recordings[index], recordings, later)
}

// Whether a plan is given all the ties of a tuning recording's description: among its recordings,
// or in its history if that one is excluded.
pub spec fn is_accounted_for(own: Recording, recordings: [Recording], history: History) -> Bool {
  opaque
  if own.is_excluded {
    history.has_placement(own, :tuning)
  } else {
    any traced in recordings { is_traced(traced, own, history.sources) }
  }
}

// Whether each such recording is in tuning unless it's excluded, and either way, evaluation has
// nothing that its description gives.
pub spec fn respects_descriptions(split: Split, recordings: [Recording], history: History) -> Bool {
  every own: Recording {
    if history.tuning.has(own.name) and is_accounted_for(own, recordings, history) {
      not split.is_tied_to(:evaluation, own)
        and (own.is_excluded or split.has_named(:tuning, own.name))
    }
  }
}

pub proof fn plans_respect_descriptions(split: Split, recordings: [Recording], history: History) {
  require keeps_rules(split, recordings, history)
  claim respects_descriptions(split, recordings, history)
}

// Once a build has saved a plan, any plan of the same recordings leaves each one where it is. So
// what was untangled stays that way without the option.
pub proof fn placements_last(
  first: Split,
  earlier: History,
  saved: History,
  next: Split,
  index: Size,
) {
  require keeps_rules(first, first.recordings, earlier), saved.is_record_of(first, earlier)
  require keeps_rules(next, first.recordings, saved)
  require every i, one in first.recordings {
    every j, other in first.recordings { i == j or one.name != other.name }
  }

  require index < first.sides.size
  claim next.sides[index] == first.sides[index]

  // Saving the plan taints nothing that it evaluates, and clears nothing that was tainted.
  recordings = first.recordings
  prove every i, recording in recordings {
    saved.tuning.has(recording.name) == (first.sides[i] == :tuning)
  }

  prove every i, recording in recordings {
    if first.sides[i] == :evaluation { not is_tainted(recording, recordings, saved) }
  }

  prove if is_tainted(recordings[index], recordings, earlier) {
    is_tainted(recordings[index], recordings, saved)
  }
}

// Returns a side for each newcomer, or none to hold it out. Nothing that's claimed of `make`
// depends on the answer. tangle.stet explains these steps.
fn propose_usual(split: Split, is_newcomer: [Bool], targets: Targets) -> List<Side?> {
  (newcomers, bundle_of) = tangle.of_newcomers(split, is_newcomer, targets)
  ways = bridges.find(newcomers)
  sides = ways.sides_for(usual_search.choose_sides(newcomers, ways))
  bundle_of.map(bundle => sides[try bundle])
}
