// What's known about a recording, and how that's read from its description.
import graph
import json
import ./plain_names { name_of }

// Something that makes recordings related when they share it. It holds a name from `name_of`.
pub type Tie = room(Text) | wearer(Text) | original(Text)

pub data Recording {
  name: Text,
  ties: List<Tie>,
  lighting: Text,
  motion: Text,
  is_excluded: Bool = false,
}

pub spec fn included_of(described: [Recording]) -> [Recording] {
  described.filter(each => not each.is_excluded)
}

pub spec fn excluded_of(described: [Recording]) -> [Recording] {
  described.filter(each => each.is_excluded)
}

pub table plain_tie(tie: Tie) -> Tie {
  :room(name)     => :room(name_of(name))
  :wearer(name)   => :wearer(name_of(name))
  :original(name) => :original(name_of(name))
}

// Every field but "exclude" is required, so that a misspelled one can't hide a tie. Other fields
// are ignored.
pub fn parse(name: Str, description: [u8]) -> Recording {
  claim if succeeds { result.name == name and result.ties.has(result.as_take()) }

  document = json.parse(description)
  var ties = Set<Tie>()
  for room in read_names(document.at("room")) { ties.add(:room(room)) }
  for wearer in read_names(document.at("wearer")) { ties.add(:wearer(wearer)) }
  for original in read_names(document.at("take")) { ties.add(:original(original)) }

  // Another recording may name this one as its take.
  ties.add(:original(name_of(name)))

  Recording {
    name,
    ties: ties.keys(),
    lighting: read_name(document.at("lighting")),
    motion: read_name(document.at("motion")),
    is_excluded: document.root().get("exclude") is some(mark) and read_mark(mark),
  }
}

// `bool` would take a null for a missing field, and say that it's needed.
fn read_mark(node: json.Node) -> Bool {
  node.as_bool() else fail node.error("must be true or false")
}

// Reads one name, or a list of them.
fn read_names(node: json.Node) -> List<Text> {
  if node.as_list() is none { return [read_name(node)] }
  node.list(min_items: 1, item => read_name(item))
}

fn read_name(node: json.Node) -> Text {
  name = name_of(node.text())
  if name.is_empty() { fail node.error("can't be blank") }
  name
}

// The take by which other recordings name this one.
pub spec fn Recording.as_take(self) -> Tie { :original(name_of(@name)) }

// By a recording's name as a take, the takes that its own description gives it.
pub type Sources = Map<Text, List<Text>>

pub spec fn is_cut_from(name: Text, original: Text, sources: Sources) -> Bool {
  sources.get(name) is some(takes) and takes.has(original)
}

// Whether `sources` has just the cuts in `written`, with their names in plain form.
pub spec fn are_plain_sources(sources: Sources, written: Sources) -> Bool {
  every name: Text {
    every original: Text {
      is_cut_from(name, original, sources) == any spelling, takes in written {
        name_of(spelling) == name and has_spelling_of(original, takes)
      }
    }
  }
}

spec fn has_spelling_of(name: Text, written: [Text]) -> Bool {
  any spelling in written { name_of(spelling) == name }
}

// Several entries may turn out to be for one name, which then has the takes of them all.
pub fn plain_sources(written: Sources) -> Sources {
  claim are_plain_sources(result, written)

  var sources: Sources = Map()
  for crop, crop_takes in written {
    invariant every name: Text {
      every original: Text {
        is_cut_from(name, original, sources) == any spelling, takes in written {
          not _rest.has(spelling) and name_of(spelling) == name and has_spelling_of(original, takes)
        }
      }
    }

    sources.get_or_insert(name_of(crop), []).append(crop_takes.map(each => name_of(each)))
  }

  sources
}

// Whether `sources` has what's described for the recordings that are present, and for every other
// name, just what it had earlier.
pub spec fn is_updated(sources: Sources, earlier: Sources, described: [Recording]) -> Bool {
  every name: Text {
    every original: Text {
      is_cut_from(name, original, sources)
        == if is_present(name, described) {
          is_described(name, original, described)
        } else {
          is_cut_from(name, original, earlier)
        }
    }
  }
}

spec fn is_present(name: Text, described: [Recording]) -> Bool {
  any recording in described { name_of(recording.name) == name }
}

spec fn is_described(name: Text, original: Text, described: [Recording]) -> Bool {
  any recording in described {
    name_of(recording.name) == name and recording.ties.has(:original(original))
  }
}

// A description replaces what was known of its recording, so that a wrong take can be corrected.
pub fn update_sources(edit sources: Sources, described: [Recording]) {
  claim is_updated(sources, old sources, described)

  current = sources_of(described)
  for name, takes in current {
    invariant every other: Text {
      is_replaced = current.has(other) and not _rest.has(other)
      sources.get(other) == if is_replaced { current.get(other) } else { (old sources).get(other) }
    }

    sources[name] = takes
  }
}

// Whether `sources` has all that it had earlier, what's described, and nothing else.
pub spec fn is_extended(sources: Sources, earlier: Sources, described: [Recording]) -> Bool {
  every name: Text {
    every original: Text {
      is_cut_from(name, original, sources)
        == (is_cut_from(name, original, earlier) or is_described(name, original, described))
    }
  }
}

pub fn extend_sources(edit sources: Sources, described: [Recording]) {
  claim is_extended(sources, old sources, described)

  for at, recording in described {
    invariant is_extended(sources, old sources, described[..at])

    edit takes = sources.get_or_insert(name_of(recording.name), [])
    takes.append(takes_in(recording.ties).filter(original => not takes.has(original)))
  }
}

fn sources_of(described: [Recording]) -> Sources {
  claim every name: Text { result.has(name) == is_present(name, described) }
  claim is_updated(result, Map(), described)

  var sources: Sources = Map()
  for at, recording in described {
    invariant every name: Text { sources.has(name) == is_present(name, described[..at]) }
    invariant is_updated(sources, Map(), described[..at])

    sources.get_or_insert(name_of(recording.name), []).append(takes_in(recording.ties))
  }

  sources
}

// Whether `traced` is the recordings that were `described`, with their takes followed to the end.
pub spec fn are_traced(traced: [Recording], described: [Recording], sources: Sources) -> Bool {
  traced.size == described.size
    and every i, recording in traced { recording.is_traced(described[i], sources) }
}

// Whether this is `own`, with all the takes that it inherits and nothing else added.
pub spec fn Recording.is_traced(self, own: Recording, sources: Sources) -> Bool {
  @name == own.name
    and @lighting == own.lighting
    and @motion == own.motion
    and has_inherited(@ties, own.ties, sources)
}

pub spec fn has_inherited(ties: [Tie], own: [Tie], sources: Sources) -> Bool {
  own.is_prefix_of(ties)
    and has_takes_of_sources(ties, sources)
    and every at in own.size..ties.size { is_inherited(ties, at, sources) }
}

// Whether the ties have every take of each recording that they name.
pub spec fn has_takes_of_sources(ties: [Tie], sources: Sources) -> Bool {
  every name: Text {
    every original: Text {
      if ties.has(:original(name)) and is_cut_from(name, original, sources) {
        ties.has(:original(original))
      }
    }
  }
}

// Whether the tie at this position is a take of a recording that an earlier tie names.
pub spec fn is_inherited(ties: [Tie], at: Int, sources: Sources) -> Bool {
  0 <= at < ties.size and ties[at] is :original(original) and any earlier in 0..at {
    ties[earlier] is :original(name) and is_cut_from(name, original, sources)
  }
}

// Gives a recording that was cut from another all of that one's takes too. Otherwise a crop of a
// crop would lose its tie to the original whenever the one in between was held out or deleted.
pub fn inherit_takes(edit recordings: List<Recording>, sources: Sources) {
  claim are_traced(recordings, old recordings, sources)

  for edit recording in recordings { inherit(edit recording.ties, sources) }
}

// Whether the chain starts at one of these ties, and each take in it was cut from the next.
pub spec fn is_chain_of_cuts(chain: [Text], ties: [Tie], sources: Sources) -> Bool {
  chain.size > 0
    and ties.has(:original(chain[0]))
    and every step in 1..chain.size { is_cut_from(chain[step - 1], chain[step], sources) }
}

// A crop has every take of its sources, however many cuts away they are.
pub proof fn crops_have_every_take(ties: [Tie], sources: Sources, chain: [Text]) {
  require has_takes_of_sources(ties, sources), is_chain_of_cuts(chain, ties, sources)
  claim ties.has(:original(chain[chain.size - 1]))

  if chain.size > 1 {
    crops_have_every_take(ties, sources, chain[..chain.size - 1])
  }
}

// Whether some take is only inherited by way of more than `most` other recordings.
pub fn inherits_too_far(ties: [Tie], sources: Sources, most: Int) -> Bool {
  var farthest = takes_in(ties), seen = Set.of(farthest)
  for _ in 0..=most {
    var next = List<Text>()
    for name in farthest {
      for original in sources.get(name) else continue {
        if seen.add(original) { next.push(original) }
      }
    }

    if next.is_empty() { return false }
    farthest = next
  }

  true
}

// Adds every take that these ties' takes were cut from.
pub fn inherit(edit ties: List<Tie>, sources: Sources) {
  claim has_inherited(ties, old ties, sources)

  ancestors = graph.reachable(takes_in(ties), name => sources.get(name) else [])
  prove every at, name in ancestors.keys() {
    ties.has(:original(name))
      or any earlier in 0..at { is_cut_from(ancestors.keys()[earlier], name, sources) }
  }

  prove every name: Text {
    every original: Text {
      if ancestors.has(name) and is_cut_from(name, original, sources) { ancestors.has(original) }
    }
  }

  names = ancestors.keys()
  for done, name in names {
    invariant (old ties).is_prefix_of(ties)
    invariant every i in 0..done { ties.has(:original(names[i])) }
    invariant every tie in ties {
      if tie is :original(taken) { ancestors.has(taken) }
    }

    invariant every at in (old ties).size..ties.size { is_inherited(ties, at, sources) }

    _ = ties.push_unique(:original(name))
  }
}

fn takes_in(ties: [Tie]) -> List<Text> {
  claim every name: Text { result.has(name) == ties.has(:original(name)) }

  ties.filter_map(tie => if tie is :original(name) { copy name } else { none })
}
