// Brings the recordings and the history up to date with each other, so that they can be planned.
import ./collection { problem }
import ./history { History }
import ./recording { Recording, are_traced, inherit_takes, is_updated, update_sources }

// Follows every take to its sources, and marks the recordings that were named with --tuned.
pub fn trace(edit recordings: List<Recording>, edit history: History, tuned: [Text]) {
  claim if succeeds {
    is_updated(history.sources, old history.sources, old recordings)
      and are_traced(recordings, old recordings, history.sources)
      and history.keeps(old history)
      and history.adds_tuned(old history, tuned)
      and history.is_tuning_traced()
  }

  update_sources(edit history.sources, recordings)
  inherit_takes(edit recordings, history.sources)
  mark_named(edit history, recordings, tuned)
  history.trace_tuning()
}

fn mark_named(edit history: History, recordings: [Recording], names: [Text]) {
  claim if succeeds {
    history.keeps(old history)
      and history.adds_tuned(old history, names)
      and identical(history.sources, old history.sources)
  }

  // It fails just when a name isn't a recording's.
  claim succeeds == every name in names {
    any recording in recordings { recording.name == name }
  }

  for name in names {
    recording = recordings.first_where(recording => recording.name == name)
      else fail problem("--tuned {name}: no recording has that name")
    history.mark_tuned(recording)
  }
}
