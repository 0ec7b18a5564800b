// What earlier builds have placed and seen. No placement is ever removed from it.
import json { Json }
import ./cuts { Sources, are_plain_sources, plain_sources }
import ./recording { Recording, Tie, has_all_named, plain_tie }
import ./split { Side, Split }

// `tuning` has every recording that was ever used for tuning, with every tie that it has had since.
// `evaluation` names those that were ever placed there. `sources` says what each recording was cut
// from when a build last saw it, even if it was held out or excluded.
pub data History { tuning: Map<Text, Set<Tie>>, evaluation: Set<Text>, sources: Sources = Map() }

pub History is Json { is_saved = true }

pub fn History.new() -> History { History { tuning: Map(), evaluation: Set() } }

pub fn History.has_no_placements(self) -> Bool { @tuning.is_empty() and @evaluation.is_empty() }

pub fn History.has_been_on(self, side: Side, name: Str) -> Bool {
  match side {
    :tuning => @tuning.has(name)
    :evaluation => @evaluation.has(name)
  }
}

pub fn History.is_newcomer(self, name: Str) -> Bool {
  not @tuning.has(name) and not @evaluation.has(name)
}

// Whether this recording was used for tuning with this tie.
pub spec fn History.remembers(self, name: Text, tie: Tie) -> Bool {
  @tuning.get(name) is some(ties) and ties.has(tie)
}

// Whether this is the `saved` history, with each room, wearer and take in plain form.
pub spec fn History.is_plain_form_of(self, saved: History) -> Bool {
  @adds_tuned(saved, [])
    and are_plain_sources(@sources, saved.sources)
    and every name, written in saved.tuning {
      @tuning.get(name) is some(ties) and are_plain_ties(ties, written)
    }
}

spec fn are_plain_ties(ties: Set<Tie>, written: Set<Tie>) -> Bool {
  (every spelling in written { ties.has(plain_tie(spelling)) }) and every tie in ties {
    any spelling in written { plain_tie(spelling) == tie }
  }
}

// An older build may have saved names with odd spaces or invisible characters in them. Folders'
// names stay as they are.
pub fn History.make_plain(edit self) {
  claim @is_plain_form_of(old self)

  for _, edit ties in @tuning { ties = plain_ties(ties) }
  @sources = plain_sources(@sources)
}

fn plain_ties(written: Set<Tie>) -> Set<Tie> {
  claim are_plain_ties(result, written)

  var ties = Set<Tie>()
  for spelling in written { ties.add(plain_tie(spelling)) }
  ties
}

pub fn History.tuned_ties(self) -> Set<Tie> {
  claim every tie: Tie {
    result.has(tie) == any _, ties in @tuning { ties.has(tie) }
  }

  var all_ties = Set<Tie>()
  for _, ties in @tuning { all_ties.add_all(ties) }
  all_ties
}

// Whether this history has forgotten no placement of an earlier one, and no tie that was tuned on.
pub spec fn History.keeps(self, earlier: History) -> Bool {
  (every name, ties in earlier.tuning {
    @tuning.has(name) and every tie in ties { @remembers(name, tie) }
  }) and every name in earlier.evaluation { @evaluation.has(name) }
}

// Whether this history names the same recordings as an earlier one, and these too as tuned.
pub spec fn History.adds_tuned(self, earlier: History, names: [Text]) -> Bool {
  @evaluation == earlier.evaluation and every name: Text {
    @tuning.has(name) == (earlier.tuning.has(name) or names.has(name))
  }
}

// Whether each name that this history adds to an earlier one is on the same side in the split, or
// is one of these that were tuned on.
pub spec fn History.adds_only(self, earlier: History, split: Split, tuned: [Text]) -> Bool {
  (every name, _ in @tuning {
    earlier.tuning.has(name) or split.has_named(:tuning, name) or tuned.has(name)
  })
    and every name in @evaluation {
      earlier.evaluation.has(name) or split.has_named(:evaluation, name)
    }
}

// Whether this history has every placement in the split.
pub spec fn History.covers(self, split: Split) -> Bool {
  every i, recording in split.recordings { @has_placement(recording, split.sides[i]) }
}

pub spec fn History.has_placement(self, recording: Recording, side: Side?) -> Bool {
  match side {
    some(:tuning) => {
      @tuning.has(recording.name)
        and every tie in recording.ties { @remembers(recording.name, tie) }
    }
    some(:evaluation) => @evaluation.has(recording.name)
    none => true
  }
}

// Whether each tie that this history adds to an earlier one is in tuning in the split.
pub spec fn History.adds_only_ties(self, earlier: History, split: Split) -> Bool {
  every name: Text {
    every tie: Tie {
      if @remembers(name, tie) { earlier.remembers(name, tie) or split.has_tie(:tuning, tie) }
    }
  }
}

// Whether this is an earlier history with the split added, and nothing else.
pub spec fn History.is_record_of(self, split: Split, earlier: History) -> Bool {
  @keeps(earlier)
    and @covers(split)
    and @adds_only(earlier, split, [])
    and @adds_only_ties(earlier, split)
}

pub fn History.record(edit self, split: Split) {
  claim @is_record_of(split, old self)
  claim identical(@sources, old @sources)
  claim every earlier: History {
    if (old self).keeps(earlier) { @keeps(earlier) }
  }

  for index, recording in split.recordings {
    invariant every i in 0..index { @has_placement(split.recordings[i], split.sides[i]) }
    invariant @adds_only(old self, split, []), @adds_only_ties(old self, split)

    match split.sides[index] {
      some(:tuning) => @mark_tuned(recording)
      some(:evaluation) => { @evaluation.add(recording.name) }
      none => {}
    }
  }
}

pub fn History.mark_tuned(edit self, recording: Recording) {
  claim @keeps(old self), @has_placement(recording, :tuning)
  claim @adds_tuned(old self, [recording.name]), identical(@sources, old @sources)
  claim every name: Text {
    every tie: Tie {
      if @remembers(name, tie) { (old self).remembers(name, tie) or recording.ties.has(tie) }
    }
  }

  @tuning.get_or_insert(recording.name, Set()).extend(recording.ties)
}

// Marks the recordings that have these names.
pub fn History.mark_named(edit self, recordings: [Recording], names: [Text]) {
  proved require has_all_named(recordings, names)
  claim @keeps(old self), @adds_tuned(old self, names), identical(@sources, old @sources)

  for name in names {
    @mark_tuned(recordings.first_where(own => own.name == name) else never)
  }
}
