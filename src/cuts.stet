// What each recording was cut from, and how that's followed back to the original takes.
import graph
import ./plain_names { name_of }
import ./recording { Recording, Tie }

// By a recording's name as a take, the takes that its own description gives it.
pub type Sources = Map<Text, List<Text>>

pub spec fn is_cut_from(name: Text, original: Text, sources: Sources) -> Bool {
  sources.get(name) is some(takes) and takes.has(original)
}

// Whether `sources` has just the cuts in `written`, with their names in plain form.
pub spec fn are_plain_sources(sources: Sources, written: Sources) -> Bool {
  every name: Text {
    every original: Text {
      is_cut_from(name, original, sources) == any spelling, takes in written {
        name_of(spelling) == name and has_spelling_of(original, takes)
      }
    }
  }
}

spec fn has_spelling_of(name: Text, written: [Text]) -> Bool {
  any spelling in written { name_of(spelling) == name }
}

// Several entries may turn out to be for one name, which then has the takes of them all.
pub fn plain_sources(written: Sources) -> Sources {
  claim are_plain_sources(result, written)

  var sources: Sources = Map()
  for crop, crop_takes in written {
    invariant every name: Text {
      every original: Text {
        is_cut_from(name, original, sources) == any spelling, takes in written {
          not _rest.has(spelling) and name_of(spelling) == name and has_spelling_of(original, takes)
        }
      }
    }

    sources.get_or_insert(name_of(crop), []).append(crop_takes.map(each => name_of(each)))
  }

  sources
}

// Whether `sources` has what's described for the recordings that are present, and for every other
// name, just what it had earlier.
spec fn is_updated(sources: Sources, earlier: Sources, recordings: [Recording]) -> Bool {
  every name: Text {
    every original: Text {
      is_cut_from(name, original, sources)
        == if is_present(name, recordings) {
          is_described(name, original, recordings)
        } else {
          is_cut_from(name, original, earlier)
        }
    }
  }
}

spec fn is_present(name: Text, recordings: [Recording]) -> Bool {
  any recording in recordings { name_of(recording.name) == name }
}

spec fn is_described(name: Text, original: Text, recordings: [Recording]) -> Bool {
  any recording in recordings {
    name_of(recording.name) == name and recording.ties.has(:original(original))
  }
}

// A description replaces what was known of its recording, so that a wrong take can be corrected.
pub fn update_sources(edit sources: Sources, recordings: [Recording]) {
  claim is_updated(sources, old sources, recordings)

  current = sources_of(recordings)
  for name, takes in current {
    invariant every other: Text {
      is_replaced = current.has(other) and not _rest.has(other)
      sources.get(other) == if is_replaced { current.get(other) } else { (old sources).get(other) }
    }

    sources[name] = takes
  }
}

// Whether `sources` has all that it had earlier, what's described, and nothing else.
spec fn is_extended(sources: Sources, earlier: Sources, recordings: [Recording]) -> Bool {
  every name: Text {
    every original: Text {
      is_cut_from(name, original, sources)
        == (is_cut_from(name, original, earlier) or is_described(name, original, recordings))
    }
  }
}

// Adds each description's takes to what was known of its recording, and removes none.
fn extend_sources(edit sources: Sources, recordings: [Recording]) {
  claim is_extended(sources, old sources, recordings)

  for at, recording in recordings {
    invariant is_extended(sources, old sources, recordings[..at])

    edit takes = sources.get_or_insert(name_of(recording.name), [])
    takes.append(takes_in(recording.ties).filter(original => not takes.has(original)))
  }
}

// Whether `sources` is the earlier ones, extended by `adding` and then updated by `replacing`.
pub spec fn is_noted(
  sources: Sources,
  earlier: Sources,
  replacing: [Recording],
  adding: [Recording],
) -> Bool {
  opaque
  every name: Text {
    every original: Text {
      is_cut_from(name, original, sources)
        == if is_present(name, replacing) {
          is_described(name, original, replacing)
        } else {
          is_cut_from(name, original, earlier) or is_described(name, original, adding)
        }
    }
  }
}

// Brings the sources up to date. One kind of description can correct a wrong take, and the other
// can only add to those that are known.
pub fn note_sources(edit sources: Sources, replacing: [Recording], adding: [Recording]) {
  claim is_noted(sources, old sources, replacing, adding)

  extend_sources(edit sources, adding)
  update_sources(edit sources, replacing)
}

fn sources_of(recordings: [Recording]) -> Sources {
  claim every name: Text { result.has(name) == is_present(name, recordings) }
  claim is_updated(result, Map(), recordings)

  var sources: Sources = Map()
  for at, recording in recordings {
    invariant every name: Text { sources.has(name) == is_present(name, recordings[..at]) }
    invariant is_updated(sources, Map(), recordings[..at])

    sources.get_or_insert(name_of(recording.name), []).append(takes_in(recording.ties))
  }

  sources
}

// Whether `traced` is these recordings, with their takes followed to the end.
pub spec fn are_traced(traced: [Recording], recordings: [Recording], sources: Sources) -> Bool {
  traced.size == recordings.size
    and every i, recording in traced { is_traced(recording, recordings[i], sources) }
}

// Whether `traced` is `own`, with all the takes that it inherits and nothing else added.
pub spec fn is_traced(traced: Recording, own: Recording, sources: Sources) -> Bool {
  traced.name == own.name
    and traced.lighting == own.lighting
    and traced.motion == own.motion
    and has_inherited(traced.ties, own.ties, sources)
}

pub spec fn has_inherited(ties: [Tie], own: [Tie], sources: Sources) -> Bool {
  own.is_prefix_of(ties)
    and has_takes_of_sources(ties, sources)
    and every at in own.size..ties.size { is_inherited(ties, at, sources) }
}

// Whether the ties have every take of each recording that they name.
pub spec fn has_takes_of_sources(ties: [Tie], sources: Sources) -> Bool {
  every name: Text {
    every original: Text {
      if ties.has(:original(name)) and is_cut_from(name, original, sources) {
        ties.has(:original(original))
      }
    }
  }
}

// Whether the tie at this position is a take of a recording that an earlier tie names.
pub spec fn is_inherited(ties: [Tie], at: Int, sources: Sources) -> Bool {
  0 <= at < ties.size and ties[at] is :original(original) and any earlier in 0..at {
    ties[earlier] is :original(name) and is_cut_from(name, original, sources)
  }
}

// Gives a recording that was cut from another all of that one's takes too. Otherwise a crop of a
// crop would lose its tie to the original whenever the one in between was held out or deleted.
pub fn inherit_takes(edit recordings: List<Recording>, sources: Sources) {
  claim are_traced(recordings, old recordings, sources)

  for edit recording in recordings { inherit(edit recording.ties, sources) }
}

// Whether the chain starts at one of these ties, and each take in it was cut from the next.
pub spec fn is_chain_of_cuts(chain: [Text], ties: [Tie], sources: Sources) -> Bool {
  chain.size > 0
    and ties.has(:original(chain[0]))
    and every step in 1..chain.size { is_cut_from(chain[step - 1], chain[step], sources) }
}

// A crop has every take of its sources, however many cuts away they are.
pub proof fn crops_have_every_take(ties: [Tie], sources: Sources, chain: [Text]) {
  require has_takes_of_sources(ties, sources), is_chain_of_cuts(chain, ties, sources)
  claim ties.has(:original(chain[chain.size - 1]))

  if chain.size > 1 {
    crops_have_every_take(ties, sources, chain[..chain.size - 1])
  }
}

// Adds every take that these ties' takes were cut from.
pub fn inherit(edit ties: List<Tie>, sources: Sources) {
  claim has_inherited(ties, old ties, sources)

  ancestors = graph.reachable(takes_in(ties), name => sources.get(name) else [])
  prove every at, name in ancestors.keys() {
    ties.has(:original(name))
      or any earlier in 0..at { is_cut_from(ancestors.keys()[earlier], name, sources) }
  }

  prove every name: Text {
    every original: Text {
      if ancestors.has(name) and is_cut_from(name, original, sources) { ancestors.has(original) }
    }
  }

  names = ancestors.keys()
  for done, name in names {
    invariant (old ties).is_prefix_of(ties)
    invariant every i in 0..done { ties.has(:original(names[i])) }
    invariant every tie in ties {
      if tie is :original(taken) { ancestors.has(taken) }
    }

    invariant every at in (old ties).size..ties.size { is_inherited(ties, at, sources) }

    _ = ties.push_unique(:original(name))
  }
}

// By name, the ties of everything that was tuned on.
type Tuning = Map<Text, Set<Tie>>

// Whether everything that was tuned on has the takes that it was cut from.
pub spec fn is_tuning_traced(tuning: Tuning, sources: Sources) -> Bool {
  opaque
  every _, ties in tuning { has_takes_of_sources(ties.keys(), sources) }
}

// A source may only arrive after its crop was tuned on, and then deleted or described differently.
pub fn trace_tuning(edit tuning: Tuning, sources: Sources) {
  claim is_tuning_traced(tuning, sources)
  claim every name: Text { tuning.has(name) == (old tuning).has(name) }
  claim every name, earlier in old tuning {
    tuning.get(name) is some(ties) and ties.has_all(earlier)
  }

  for _, edit ties in tuning { trace_ties(edit ties, sources) }
}

fn trace_ties(edit ties: Set<Tie>, sources: Sources) {
  claim has_takes_of_sources(ties.keys(), sources), ties.has_all(old ties)

  var traced = ties.keys()
  inherit(edit traced, sources)
  ties = Set.of(traced)
}

// Nobody crops a crop more often than this. But after a renumbering, each folder may seem to be cut
// from the next, and tracing them all would take quadratic time and space.
pub const max_recordings_between = 100

// Returns the name of a recording whose chain of cuts is too long to trace, if there is one.
pub fn find_long_chain(recordings: [Recording], sources: Sources) -> Text? {
  recordings.first_where(own => inherits_too_far(own.ties, sources))?.name
}

// Whether some take is only inherited by way of too many other recordings.
fn inherits_too_far(ties: [Tie], sources: Sources) -> Bool {
  var farthest = takes_in(ties), seen = Set.of(farthest)
  for _ in 0..=max_recordings_between {
    var next = List<Text>()
    for name in farthest {
      for original in sources.get(name) else continue {
        if seen.add(original) { next.push(original) }
      }
    }

    if next.is_empty() { return false }
    farthest = next
  }

  true
}

fn takes_in(ties: [Tie]) -> List<Text> {
  claim every name: Text { result.has(name) == ties.has(:original(name)) }

  ties.filter_map(tie => if tie is :original(name) { copy name } else { none })
}
