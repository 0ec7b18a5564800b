// A slow, plain statement of the rules, to check the whole command against. It keeps its own
// memory, and calls none of the program's functions.
import ./recording { Tie }

pub data Description { rooms: List<Text>, wearers: List<Text>, takes: List<Text> }

// `tuned` and `evaluated` are what the history should hold. `seen` has each recording as a build
// last saw it, since footage is still cut from its source after that one is deleted or renamed.
// A recording that's `excluded` isn't `present`.
pub data Model {
  present: Map<Text, Description> = Map(),
  excluded: Map<Text, Description> = Map(),
  tuned: Map<Text, Set<Tie>> = Map(),
  evaluated: Set<Text> = Set(),
  seen: Map<Text, Description> = Map(),
}

// Every folder's name, whether it's excluded or not.
fn Model.folders(self) -> List<Text> { @present.keys() + @excluded.keys() }

fn Model.description_of(self, name: Text) -> Description { @present.get(name) else @excluded[name] }

// What `seen` becomes if a build goes ahead. An excluded recording loses no take, unless it was
// tuned on, and so counts like any other.
fn Model.known(self) -> Map<Text, Description> {
  var known = copy @seen
  for name, description in @present { known[name] = description }
  for name, description in @excluded {
    if @tuned.has(name) {
      known[name] = description
    } else {
      known.get_or_insert(name, description).takes += description.takes
    }
  }

  known
}

// These takes, and every one that they were cut from.
fn Model.with_sources(self, named: [Text]) -> Set<Tie> {
  known = @known()
  var takes = Set.of(named)
  for _ in 0..known.size {
    for crop, description in known {
      if takes.has(crop) { takes.extend(description.takes) }
    }
  }

  Set.of(takes.map(each => Tie.original(each)))
}

// A recording's rooms and wearers, its own name, and every take that it was cut from.
fn Model.ties_of(self, name: Text) -> Set<Tie> {
  var ties = @with_sources([name])
  for room in @description_of(name).rooms { ties.add(:room(room)) }
  for wearer in @description_of(name).wearers { ties.add(:wearer(wearer)) }
  ties
}

fn Model.is_one_group(self) -> Bool {
  names = @present.keys()
  var reached = @ties_of(names[0])
  for _ in names {
    for name in names {
      if reached.has_any(@ties_of(name)) { reached.add_all(@ties_of(name)) }
    }
  }

  names.all(name => reached.has_any(@ties_of(name)))
}

// Whether a command that names these with --tuned should be refused, whatever has changed.
pub fn Model.refuses(self, named: [Text], is_untangling: Bool) -> Bool {
  is_first = @tuned.is_empty() and @evaluated.is_empty() and named.is_empty()
  if @present.is_empty() or named.any(name => not @folders().has(name)) { return true }
  is_first and not is_untangling and @is_one_group()
}

// The recordings that inherit some take only by way of more than 100 others. An excluded one only
// inherits anything if it was tuned on.
pub fn Model.too_far_from_takes(self) -> List<Text> {
  known = @known()
  @folders().filter(name => {
    var takes = Set.of(@description_of(name).takes + [name]), counts = List<Int>()
    for _ in 1..=101 {
      for crop in takes.keys() {
        if known.get(crop) is some(description) { takes.extend(description.takes) }
      }

      counts.push(takes.size)
    }

    counts[100] > counts[99] and (@present.has(name) or @tuned.has(name))
  })
}

fn Model.tune(edit self, name: Text) {
  ties = @ties_of(name)
  @tuned.get_or_insert(name, Set()).add_all(ties)
}

fn Model.touches_tuning(self, name: Text) -> Bool {
  @tuned.any((_, ties) => ties.has_any(@ties_of(name)))
}

// Takes in what a build learns of tuning before it places anything.
fn Model.catch_up(edit self, named: [Text]) {
  for name in named { _ = @tuned.get_or_insert(name, Set()) }
  @seen = @known()

  // Tuning on a take is tuning on all that it's cut from, whenever that comes to light.
  for name in @tuned.keys() {
    takes = @tuned[name].filter_map(tie => if tie is :original(taken) { copy taken } else { none })
    traced = @with_sources(takes)
    @tuned[name].add_all(traced)
  }

  for name in @folders() {
    if @tuned.has(name) { @tune(name) }
  }
}

// The recordings that would stay in evaluation if a build went ahead.
fn Model.staying(self, named: [Text]) -> Set<Text> {
  var next = copy self
  next.catch_up(named)
  Set.of(@present.keys().filter(name => @evaluated.has(name) and not next.touches_tuning(name)))
}

// What a changed folder's description gives that wasn't tuned on under its name.
fn Model.news_of(self, name: Text, named: [Text]) -> List<Tie> {
  if not @tuned.has(name) or named.has(name) { return [] }
  given = @description_of(name).rooms.map(room => Tie.room(room))
    + @description_of(name).wearers.map(wearer => Tie.wearer(wearer))
    + @description_of(name).takes.map(original => Tie.original(original))
  given.filter(tie => not @tuned[name].has(tie))
}

fn Model.without_changed_folders(self, named: [Text]) -> Model {
  var without = copy self
  without.present.retain((name, _) => @news_of(name, named).is_empty())
  without.excluded.retain((name, _) => @news_of(name, named).is_empty())
  without
}

// Whether the changed folders cost a recording that would stay in evaluation if they weren't there.
pub fn Model.has_costly_changes(self, named: [Text]) -> Bool {
  not @staying(named).has_all(@without_changed_folders(named).staying(named))
}

// Each changed folder, with each new tie of its own and each recording that this alone would cost.
pub fn Model.blames(self, named: [Text]) -> List<(Text, Tie, Text)> {
  without = @without_changed_folders(named)
  var blames = List<(Text, Tie, Text)>()
  for name in @folders() {
    for tie in @news_of(name, named) {
      var with_tie = copy without
      with_tie.tuned[name].add(tie)
      for lost in without.staying(named).difference(with_tie.staying(named)) {
        blames.push((name, tie, lost))
      }
    }
  }

  blames
}

// Checks the names that a build linked on each side and what it reported, and remembers them.
pub fn Model.check_build(
  edit self,
  named: [Text],
  tuning: [Text],
  evaluation: [Text],
  report: Str,
) {
  expect (tuning + evaluation).all(name => @present.has(name))
  @catch_up(named)

  // The excluded recordings are listed in order, just before the balance.
  listed = @excluded.keys().sorted().map(name => "  {name}\n").join("")
  expect report.contains("Excluded") == not @excluded.is_empty()
  expect @excluded.is_empty() or report.contains("Excluded\n{listed}\nBalance\n")
  expect report.contains("\n{@present.size} recording")

  // What was ever tuned on is in tuning.
  for name in @present.keys() {
    if @tuned.has(name) { expect tuning.has(name) }
  }

  // No newcomer's placement pushes an earlier recording out of evaluation.
  for name in @present.keys() {
    if @evaluated.has(name) and not @tuned.has(name) {
      is_withdrawn = @touches_tuning(name)
      expect evaluation.has(name) != is_withdrawn and not tuning.has(name)
      expect report.contains("  {name} is withdrawn from evaluation:") == is_withdrawn
    }
  }

  // Nothing in evaluation is related to anything that is or was in tuning.
  for name in tuning { @tune(name) }
  for name in evaluation { expect not @touches_tuning(name) }

  // A newcomer is held out, and explained, only if it would join the two sides.
  @evaluated.extend(evaluation)
  for name in @present.keys() {
    is_held = not @tuned.has(name) and not @evaluated.has(name)
    expect report.contains("  {name} would join the two sides:") == is_held
    if is_held {
      expect @touches_tuning(name)
      expect evaluation.any(other => @ties_of(other).has_any(@ties_of(name)))
    }
  }
}
