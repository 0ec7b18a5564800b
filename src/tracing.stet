// Brings the recordings and the history up to date with each other, so that they can be planned.
import ./cuts {
  are_traced, inherit_takes, is_tuning_traced, is_updated, trace_tuning, update_sources,
}
import ./history { History }
import ./recording { Recording, included_of }
import ./refusals

// Follows every take to its sources, and marks the recordings that were named with --tuned. The
// excluded ones are taken out, once the history has what they say of tuning.
pub fn trace(edit recordings: List<Recording>, edit history: History, tuned: [Text]) {
  claim if succeeds {
    is_updated(history.sources, old history.sources, old recordings)
      and are_traced(recordings, included_of(old recordings), history.sources)
      and history.keeps(old history)
      and history.adds_tuned(old history, tuned)
      and is_tuning_traced(history.tuning, history.sources)
      and has_excluded_ties(history, old recordings)
  }

  update_sources(edit history.sources, recordings)
  mark_named(edit history, recordings, tuned)
  mark_excluded(edit history, recordings)
  trace_tuning(edit history.tuning, history.sources)
  recordings.retain(each => not each.is_excluded)
  inherit_takes(edit recordings, history.sources)
}

// Whether the history has every tie of each excluded recording that was used for tuning.
pub spec fn has_excluded_ties(history: History, described: [Recording]) -> Bool {
  every own in described {
    if own.is_excluded and history.tuning.has(own.name) { history.has_placement(own, :tuning) }
  }
}

// No split has these, so no build would record their corrections.
fn mark_excluded(edit history: History, described: [Recording]) {
  claim history.keeps(old history), history.adds_tuned(old history, [])
  claim identical(history.sources, old history.sources), has_excluded_ties(history, described)

  for at, own in described {
    invariant has_excluded_ties(history, described[..at])

    if own.is_excluded and history.tuning.has(own.name) { history.mark_tuned(own) }
  }
}

fn mark_named(edit history: History, recordings: [Recording], names: [Text]) {
  claim if succeeds {
    history.keeps(old history)
      and history.adds_tuned(old history, names)
      and identical(history.sources, old history.sources)
  }

  // It fails just when a name isn't a recording's.
  claim succeeds == every name in names {
    any recording in recordings { recording.name == name }
  }

  for name in names {
    recording = recordings.first_where(recording => recording.name == name)
      else fail refusals.unknown_name(name)
    history.mark_tuned(recording)
  }
}
