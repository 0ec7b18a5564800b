// Recordings for the other tests.
import random
import ./history { History }
import ./recording { Recording }
import ./split { Split }
import ./tangle { Tangle }
import ./targets { Targets }

pub fn sample(
  name: Str,
  room: Str,
  wearer: Str,
  lighting: Str = "bright",
  motion: Str = "slow",
) -> Recording {
  Recording { name, ties: [:room(room), :wearer(wearer), :original(name)], lighting, motion }
}

// The first two are in tuning, and the last is in evaluation.
pub fn founders() -> List<Recording> {
  [sample("t1", "lab", "ann"), sample("t2", "lab", "amy"), sample("e1", "hall", "bob")]
}

// The founders on their sides, and then these newcomers on neither.
fn split_before(newcomers: [Recording]) -> Split {
  var split = Split(founders() + newcomers, Set())
  split.place(0, :tuning)
  split.place(1, :tuning)
  split.place(2, :evaluation)
  split
}

// The history once a build has placed the founders.
pub fn founded() -> History {
  var history = History()
  history.record(split_before([]))
  history
}

// The tangle of newcomers that come after the founders, and the bundle of each newcomer.
pub fn tangle_of(newcomers: [Recording]) -> (Tangle, List<Size?>) {
  split = split_before(newcomers)
  (tangled, bundle_of) =
    tangle.of_newcomers(split, split.sides.map(side => side is none), Targets {})
  expect bundle_of[..founders().size].all(bundle => bundle is none)
  (tangled, copy bundle_of[founders().size..])
}

// Drawn rooms and wearers go by number. The founders have 0 in tuning and 1 in evaluation, and the
// rest are new.
pub const first_new_number = 2

pub table room_numbered(number: Int) -> Text {
  0    => "lab"
  1    => "hall"
  else => "room {number}"
}

pub table wearer_numbered(number: Int) -> Text {
  0    => "ann"
  1    => "bob"
  else => "wearer {number}"
}

pub fn numbered_sample(name: Str, room: Int, wearer: Int) -> Recording {
  sample(name, room_numbered(room), wearer_numbered(wearer))
}

// Targets for recordings whose conditions are small numbers. No recording's motion is "absent".
pub fn draw_targets(edit rng: random.Rng) -> Targets {
  var fields: List<Text> = [`"evaluation": ` + "{rng.between(1, 99)}"]
  if rng.chance(0.3) {
    fields.push("\"lighting\": \{\" 0\": {rng.between(30, 80)}}")
  }

  if rng.chance(0.2) {
    fields.push("\"motion\": \{\"absent\": {rng.between(0, 12)}}")
  }

  targets.parse("\{{fields.join(", ")}}")
}

pub fn crop_of(source: Recording, take own: Recording) -> Recording {
  own.ties.extend(source.ties.filter(tie => tie is :original(_)))
  own
}

// Adds recordings that are mostly in their wearer's own room. Some are crops, or have two wearers.
// Their rooms and wearers are numbered from `first`.
pub fn draw_batch(
  edit rng: random.Rng,
  edit recordings: List<Recording>,
  batch: Str,
  count: Int,
  first: Int = 0,
) {
  pool = rng.between(2, 2 + count / 2)
  for at in 0..count {
    home = first + rng.below(pool)
    room = room_numbered(if rng.chance(0.4) { first + rng.below(pool) } else { home })
    (lighting, motion) = (rng.below(2), rng.below(8) / 7)
    var recording = sample("{batch}{at}", room, wearer_numbered(home), "{lighting}", "{motion}")
    if rng.chance(0.1) {
      _ = recording.ties.push_unique(:wearer(wearer_numbered(first + rng.below(pool))))
    }

    if rng.chance(0.2) and rng.choice(recordings) is some(source) {
      recording = crop_of(source, recording)
    }

    recordings.push(recording)
  }
}
