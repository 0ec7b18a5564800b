// The stages between reading a collection and planning it.
import ./changes
import ./cuts { are_traced, is_tuning_traced }
import ./exclusion { Roster, excluded_of, included_of }
import ./history { History }
import ./plan { is_accounted_for }
import ./recording { Recording, has_all_named }
import ./refusals

// What a plan is made from. `recordings` are the included ones, with the takes that they inherit.
// `history` is up to date with the descriptions and --tuned, and has no new placement yet.
pub data Intake { recordings: List<Recording>, history: History, excluded_names: List<Text> }

// `described` is every recording, and `history` the saved one, as they were read. `tuned` has the
// names that were given with --tuned.
pub fn take_in(take described: List<Recording>, take history: History, tuned: [Text]) -> Intake {
  claim if succeeds {
    are_traced(result.recordings, included_of(old described), result.history.sources)
      and result.excluded_names == excluded_of(old described).map(own => own.name)
  }

  claim if succeeds {
    result.history.keeps(old history)
      and result.history.adds_tuned(old history, tuned)
      and is_tuning_traced(result.history.tuning, result.history.sources)
  }

  claim if succeeds { has_all_named(old described, tuned) }

  // Excluding a tuning recording hides none of its description from the plan.
  claim if succeeds {
    every own in old described {
      if result.history.tuning.has(own.name) {
        is_accounted_for(own, result.recordings, result.history)
      }
    }
  }

  roster = exclusion.sort_out(described, history, tuned)
  cuts.note_sources(edit history.sources, roster.to_check, adding: roster.excluded_unused)
  refuse_mistakes(roster.to_check, history, tuned)
  note_tuning(edit history, roster, tuned)
  excluded_names = copy roster.excluded_names
  var recordings = roster.into_included()
  cuts.inherit_takes(edit recordings, history.sources)
  Intake { recordings, history, excluded_names }
}

// The chains come first, since finding the losses traces them.
fn refuse_mistakes(to_check: [Recording], history: History, tuned: [Text]) {
  claim if succeeds { has_all_named(to_check, tuned) }
  claim if succeeds {
    last cuts.find_long_chain(checked, sources) returned none
      and checked == to_check
      and identical(sources, history.sources)
  }

  claim if succeeds {
    any changes.find_losses(checked, known, names) returned [] {
      checked == to_check and identical(known, history) and names == tuned
    }
  }

  if cuts.find_long_chain(to_check, history.sources) is some(name) {
    fail refusals.long_chain(name)
  }

  if find_unknown(tuned, to_check) is some(name) { fail refusals.unknown_name(name) }

  losses = changes.find_losses(to_check, history, tuned)
  if not losses.is_empty() { fail refusals.changed_folders(losses) }
}

// Returns the first of these names that isn't a recording's.
fn find_unknown(names: [Text], recordings: [Recording]) -> Text? {
  claim (result is none) == has_all_named(recordings, names)

  var unknown = Set.of(names)
  for at, own in recordings {
    invariant every name in names {
      unknown.has(name) == every i in 0..at { recordings[i].name != name }
    }

    _ = unknown.swap_remove(own.name)
  }

  names.first_where(name => unknown.has(name))
}

// Adds what no split will: the recordings that --tuned names, the corrections to excluded ones, and
// the takes that anything in tuning has turned out to be cut from.
fn note_tuning(edit history: History, roster: Roster, tuned: [Text]) {
  proved require has_all_named(roster.to_check, tuned)
  proved require every own in roster.excluded_tuned {
    history.tuning.has(own.name) or tuned.has(own.name)
  }

  claim history.keeps(old history), history.adds_tuned(old history, tuned)
  claim every own in roster.excluded_tuned { history.has_placement(own, :tuning) }
  claim is_tuning_traced(history.tuning, history.sources)
  claim identical(history.sources, old history.sources)

  history.mark_named(roster.to_check, tuned)
  for at, own in roster.excluded_tuned {
    invariant history.keeps(old history), history.adds_tuned(old history, tuned)
    invariant every i in 0..at { history.has_placement(roster.excluded_tuned[i], :tuning) }

    history.mark_tuned(own)
  }

  cuts.trace_tuning(edit history.tuning, history.sources)
}
