// What's known about a recording, and how that's read from its description.
import graph
import json
import unicode

// Something that makes recordings related when they share it. It holds a name from `name_of`.
pub type Tie = room(Text) | wearer(Text) | original(Text)

pub data Recording { name: Text, ties: List<Tie>, lighting: Text, motion: Text }

// Names that differ only in case, or in the spaces around them, are the same name.
pub fn name_of(written: Str) -> Text { unicode.name_key(written) }

// Every field is required, so that a misspelled one can't hide a tie. Other fields are ignored.
pub fn parse(name: Str, description: [u8]) -> Recording {
  document = json.parse(description)
  var ties = Set<Tie>()
  for room in read_names(document.at("room")) { ties.add(:room(room)) }
  for wearer in read_names(document.at("wearer")) { ties.add(:wearer(wearer)) }
  for original in read_names(document.at("take")) { ties.add(:original(original)) }

  // Another recording may name this one as its take.
  ties.add(:original(name_of(name)))

  Recording {
    name,
    ties: ties.keys(),
    lighting: read_name(document.at("lighting")),
    motion: read_name(document.at("motion")),
  }
}

// Reads one name, or a list of them.
fn read_names(node: json.Node) -> List<Text> {
  if node.as_list() is none { return [read_name(node)] }
  node.list(min_items: 1, item => read_name(item))
}

fn read_name(node: json.Node) -> Text {
  name = name_of(node.text())
  if name.is_empty() { fail node.error("can't be blank") }
  name
}

// Gives a recording that was cut from another all of that one's takes too. Otherwise a crop of a
// crop would lose its tie to the original whenever the one in between was held out.
pub fn inherit_takes(edit recordings: List<Recording>) {
  var takes_by_name = Map<Text, List<Text>>()
  for recording in recordings {
    takes_by_name.get_or_insert(name_of(recording.name), []).append(recording.takes())
  }

  for edit recording in recordings {
    ancestors = graph.reachable(recording.takes(), name => takes_by_name.get(name) else [])
    for name in ancestors { _ = recording.ties.push_unique(:original(name)) }
  }
}

fn Recording.takes(self) -> List<Text> {
  @ties.filter_map(tie => if tie is :original(name) { copy name } else { none })
}
