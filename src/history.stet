// What earlier builds have placed. Nothing is ever removed from it.
import json { Json }
import ./recording { Tie }
import ./split { Side, Split }

// `tuning` has every recording that was ever used for tuning, with every tie that it has had since.
// `evaluation` names those that were ever placed there.
pub data History { tuning: Map<Text, Set<Tie>>, evaluation: Set<Text> }

pub History is Json { is_saved = true }

pub fn History.new() -> History { History { tuning: Map(), evaluation: Set() } }

pub fn History.has_been_on(self, side: Side, name: Str) -> Bool {
  match side {
    :tuning => @tuning.has(name)
    :evaluation => @evaluation.has(name)
  }
}

pub fn History.is_newcomer(self, name: Str) -> Bool {
  not @tuning.has(name) and not @evaluation.has(name)
}

// Whether this recording was used for tuning with this tie.
pub spec fn History.remembers(self, name: Text, tie: Tie) -> Bool {
  @tuning.get(name) is some(ties) and ties.has(tie)
}

pub fn History.tuned_ties(self) -> Set<Tie> {
  claim every tie: Tie {
    result.has(tie) == any _, ties in @tuning { ties.has(tie) }
  }

  var all_ties = Set<Tie>()
  for _, ties in @tuning { all_ties.add_all(ties) }
  all_ties
}

pub fn History.record(edit self, split: Split) {
  // Nothing is forgotten.
  claim every name, _ in old @tuning { @tuning.has(name) }
  claim every name, ties in old @tuning {
    every tie in ties { @remembers(name, tie) }
  }

  claim every name in old @evaluation { @evaluation.has(name) }

  // Every placement is remembered.
  claim every i in 0..split.sides.size {
    recording = split.recordings[i]
    match split.sides[i] {
      some(:tuning) => {
        @tuning.has(recording.name)
          and every tie in recording.ties { @remembers(recording.name, tie) }
      }
      some(:evaluation) => @evaluation.has(recording.name)
      none => true
    }
  }

  for index, recording in split.recordings {
    match split.sides[index] {
      some(:tuning) => @tuning.get_or_insert(recording.name, Set()).extend(recording.ties)
      some(:evaluation) => { @evaluation.add(recording.name) }
      none => {}
    }
  }
}
