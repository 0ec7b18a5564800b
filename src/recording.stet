// What's known about a recording, and how that's read from its description.
import graph
import json
import unicode

// Something that makes recordings related when they share it. It holds a name from `name_of`.
pub type Tie = room(Text) | wearer(Text) | original(Text)

pub data Recording { name: Text, ties: List<Tie>, lighting: Text, motion: Text }

// Names that differ only in case, or in the spaces around them, are the same name.
pub fn name_of(written: Str) -> Text { unicode.name_key(written) }

// Every field is required, so that a misspelled one can't hide a tie. Other fields are ignored.
pub fn parse(name: Str, description: [u8]) -> Recording {
  claim if succeeds { result.name == name and result.ties.has(result.as_take()) }

  document = json.parse(description)
  var ties = Set<Tie>()
  for room in read_names(document.at("room")) { ties.add(:room(room)) }
  for wearer in read_names(document.at("wearer")) { ties.add(:wearer(wearer)) }
  for original in read_names(document.at("take")) { ties.add(:original(original)) }

  // Another recording may name this one as its take.
  ties.add(:original(name_of(name)))

  Recording {
    name,
    ties: ties.keys(),
    lighting: read_name(document.at("lighting")),
    motion: read_name(document.at("motion")),
  }
}

// Reads one name, or a list of them.
fn read_names(node: json.Node) -> List<Text> {
  if node.as_list() is none { return [read_name(node)] }
  node.list(min_items: 1, item => read_name(item))
}

fn read_name(node: json.Node) -> Text {
  name = name_of(node.text())
  if name.is_empty() { fail node.error("can't be blank") }
  name
}

// The take by which other recordings name this one.
pub spec fn Recording.as_take(self) -> Tie { :original(name_of(@name)) }

// Whether `traced` is the recordings that were `described`, with their takes followed to the end.
pub spec fn are_traced(traced: [Recording], described: [Recording]) -> Bool {
  traced.size == described.size
    and every i, recording in traced { recording.is_traced(described[i], described) }
}

// Whether this is `own`, with all the takes that it inherits and nothing else added.
pub spec fn Recording.is_traced(self, own: Recording, described: [Recording]) -> Bool {
  @name == own.name
    and @lighting == own.lighting
    and @motion == own.motion
    and own.ties.is_prefix_of(@ties)
    and has_takes_of_sources(@ties, described)
    and every at in own.ties.size..@ties.size { is_inherited(@ties, at, described) }
}

// Whether the ties have every take of each recording that they name.
pub spec fn has_takes_of_sources(ties: [Tie], described: [Recording]) -> Bool {
  every source in described {
    if ties.has(source.as_take()) {
      every tie in source.ties {
        if tie is :original(_) { ties.has(tie) }
      }
    }
  }
}

// Whether the tie at this position is a take of a recording that an earlier tie names.
pub spec fn is_inherited(ties: [Tie], at: Int, described: [Recording]) -> Bool {
  0 <= at < ties.size and ties[at] is :original(_) and any source in described {
    source.ties.has(ties[at]) and any earlier in 0..at { ties[earlier] == source.as_take() }
  }
}

// Gives a recording that was cut from another all of that one's takes too. Otherwise a crop of a
// crop would lose its tie to the original whenever the one in between was held out.
pub fn inherit_takes(edit recordings: List<Recording>) {
  claim are_traced(recordings, old recordings)

  takes = takes_by_name(recordings)
  for edit recording in recordings { recording.inherit(takes, proof_only(old recordings)) }
}

// Whether each recording in the chain names the next as its take.
pub spec fn is_chain_of_cuts(chain: [Size], described: [Recording]) -> Bool {
  chain.size > 0
    and (every index in chain { index < described.size })
    and every step in 1..chain.size {
      described[chain[step - 1]].ties.has(described[chain[step]].as_take())
    }
}

// A crop has every take of its sources, however many cuts away they are.
pub proof fn crops_have_every_take(
  traced: [Recording],
  described: [Recording],
  chain: [Size],
  original: Text,
) {
  require are_traced(traced, described), is_chain_of_cuts(chain, described)
  require described[chain[chain.size - 1]].ties.has(:original(original))
  claim traced[chain[0]].ties.has(:original(original))

  if chain.size > 1 {
    source = described[chain[chain.size - 1]]
    crops_have_every_take(traced, described, chain[..chain.size - 1], name_of(source.name))
  }
}

// Whether the map gives each recording's name exactly the takes of the recordings with that name.
spec fn lists_takes(takes: Map<Text, List<Text>>, described: [Recording]) -> Bool {
  every name: Text {
    every taken: Text {
      (takes.get(name) is some(names) and names.has(taken)) == any source in described {
        name_of(source.name) == name and source.ties.has(:original(taken))
      }
    }
  }
}

fn takes_by_name(recordings: [Recording]) -> Map<Text, List<Text>> {
  claim lists_takes(result, recordings)

  var takes = Map<Text, List<Text>>()
  for at, recording in recordings {
    invariant lists_takes(takes, recordings[..at])

    takes.get_or_insert(name_of(recording.name), []).append(recording.takes())
  }

  takes
}

fn Recording.inherit(
  edit self,
  takes: Map<Text, List<Text>>,
  described: ProofOnly<List<Recording>>,
) {
  proved require lists_takes(takes, described)
  claim @is_traced(old self, described)

  ancestors = graph.reachable(@takes(), name => takes.get(name) else [])
  prove every at, name in ancestors.keys() {
    @ties.has(:original(name)) or any source in described {
      source.ties.has(:original(name))
        and any earlier in 0..at { ancestors.keys()[earlier] == name_of(source.name) }
    }
  }

  prove every source in described {
    if ancestors.has(name_of(source.name)) {
      every name: Text {
        if source.ties.has(:original(name)) { ancestors.has(name) }
      }
    }
  }

  names = ancestors.keys()
  for done, name in names {
    invariant (old @ties).is_prefix_of(@ties)
    invariant every i in 0..done { @ties.has(:original(names[i])) }
    invariant every tie in @ties {
      if tie is :original(taken) { ancestors.has(taken) }
    }

    invariant every at in (old @ties).size..@ties.size { is_inherited(@ties, at, described) }

    _ = @ties.push_unique(:original(name))
  }
}

fn Recording.takes(self) -> List<Text> {
  claim every name: Text { result.has(name) == @ties.has(:original(name)) }

  @ties.filter_map(tie => if tie is :original(name) { copy name } else { none })
}
