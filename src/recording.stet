// What's known about a recording, and how that's read from its description.
import json
import ./plain_names { name_of }

// Something that makes recordings related when they share it. It holds a name from `name_of`.
pub type Tie = room(Text) | wearer(Text) | original(Text)

pub data Recording {
  name: Text,
  ties: List<Tie>,
  lighting: Text,
  motion: Text,
  is_excluded: Bool = false,
}

// Whether each of these names is a recording's.
pub spec fn has_all_named(recordings: [Recording], names: [Text]) -> Bool {
  every name in names {
    any own in recordings { own.name == name }
  }
}

pub table plain_tie(tie: Tie) -> Tie {
  :room(name)     => :room(name_of(name))
  :wearer(name)   => :wearer(name_of(name))
  :original(name) => :original(name_of(name))
}

// Every field but "exclude" is required, so that a misspelled one can't hide a tie. Other fields
// are ignored.
pub fn parse(name: Str, description: [u8]) -> Recording {
  claim if succeeds { result.name == name and result.ties.has(result.as_take()) }

  document = json.parse(description)
  var ties = Set<Tie>()
  for room in read_names(document.at("room")) { ties.add(:room(room)) }
  for wearer in read_names(document.at("wearer")) { ties.add(:wearer(wearer)) }
  for original in read_names(document.at("take")) { ties.add(:original(original)) }

  // Another recording may name this one as its take.
  ties.add(:original(name_of(name)))

  Recording {
    name,
    ties: ties.keys(),
    lighting: read_name(document.at("lighting")),
    motion: read_name(document.at("motion")),
    is_excluded: document.root().get("exclude") is some(mark) and read_mark(mark),
  }
}

// `bool` would take a null for a missing field, and say that it's needed.
fn read_mark(node: json.Node) -> Bool {
  node.as_bool() else fail node.error("must be true or false")
}

// Reads one name, or a list of them.
fn read_names(node: json.Node) -> List<Text> {
  if node.as_list() is none { return [read_name(node)] }
  node.list(min_items: 1, item => read_name(item))
}

fn read_name(node: json.Node) -> Text {
  name = name_of(node.text())
  if name.is_empty() { fail node.error("can't be blank") }
  name
}

// The take by which other recordings name this one.
pub spec fn Recording.as_take(self) -> Tie { :original(name_of(@name)) }
