// A new description under a tuning recording's name may be a correction, or a different recording.
// Only the user knows which, so they're asked before it costs an evaluation recording.
import ./cuts { Sources, inherit }
import ./history { History }
import ./plan
import ./recording { Recording, Tie, has_all_named }
import ./split { Split }

// A changed folder, one of its new ties, and an evaluation recording that this would withdraw.
pub data Loss { folder: Text, tie: Tie, withdrawn: Text }

// The ties in a folder's own description that make it a changed one.
fn new_ties(own: Recording, earlier: History, tuned: [Text]) -> List<Tie> {
  claim every tie: Tie {
    result.has(tie)
      == (own.ties.has(tie)
        and earlier.tuning.has(own.name)
        and not earlier.remembers(own.name, tie)
        and not tuned.has(own.name))
  }

  known = earlier.tuning.get(own.name) else return []
  unknown = own.ties.filter(tie => not known.has(tie))
  if unknown.is_empty() or tuned.has(own.name) { [] } else { unknown }
}

// Returns a loss for each changed folder that would withdraw a recording that would otherwise stay
// in evaluation. `to_check` has the recordings whose descriptions count in full, with no inherited
// takes. `earlier` has the placements that were read, and sources that are up to date.
pub fn find_losses(to_check: [Recording], earlier: History, tuned: [Text]) -> List<Loss> {
  proved require has_all_named(to_check, tuned)

  // A folder is only blamed for what's new in its own description.
  claim if succeeds {
    every loss in result {
      any own in to_check {
        own.name == loss.folder and new_ties(own, earlier, tuned).has(loss.tie)
      }
    }
  }

  // It's always blamed if it shares that with a recording that would otherwise stay.
  claim if succeeds {
    every own in to_check {
      every tie in new_ties(own, earlier, tuned) {
        last plan.place_earlier returned otherwise
          and if otherwise.has_tie(:evaluation, tie) {
            any loss in result { loss.folder == own.name }
          }
      }
    }
  }

  if to_check.all(own => new_ties(own, earlier, tuned).is_empty()) { return [] }

  // This is how things would stand if no folder had changed.
  var history = copy earlier
  var unchanged = to_check.map(own => {
    added = new_ties(own, earlier, tuned)
    Recording { ..own, ties: own.ties.filter(tie => not added.has(tie)) }
  })

  history.mark_named(unchanged, tuned)
  cuts.update_sources(edit history.sources, unchanged)
  cuts.trace_tuning(edit history.tuning, history.sources)
  cuts.inherit_takes(edit unchanged, history.sources)
  staying = evaluated_by_tie(plan.place_earlier(unchanged, history))
  to_check.filter_map(own => {
    first_loss(own.name, new_ties(own, earlier, tuned), history.sources, staying)
  })
}

// For each tie in evaluation, the name of the first recording there that has it.
fn evaluated_by_tie(split: Split) -> Map<Tie, Text> {
  claim every tie: Tie { result.has(tie) == split.has_tie(:evaluation, tie) }

  var names = Map<Tie, Text>()
  for index, recording in split.recordings {
    if split.sides[index] != :evaluation { continue }
    for tie in recording.ties { _ = names.get_or_insert(tie, recording.name) }
  }

  names
}

// A new take brings all that it was cut from. `sources` has no changed folder's new takes, so a
// folder isn't blamed for what it only inherits from another one that's changed.
fn first_loss(folder: Text, added: [Tie], sources: Sources, staying: Map<Tie, Text>) -> Loss? {
  claim if result is some(loss) {
    loss.folder == folder and added.has(loss.tie)
  } else {
    every tie in added { not staying.has(tie) }
  }

  for tie in added {
    var brought: List<Tie> = [tie]
    inherit(edit brought, sources)
    for each in brought {
      if staying.get(each) is some(withdrawn) { return Loss { folder, tie, withdrawn } }
    }
  }

  none
}
