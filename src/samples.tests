// Recordings for the other tests.
import random
import ./recording { Recording }
import ./targets { Targets }

pub fn sample(
  name: Str,
  room: Str,
  wearer: Str,
  lighting: Str = "bright",
  motion: Str = "slow",
) -> Recording {
  Recording { name, ties: [:room(room), :wearer(wearer), :original(name)], lighting, motion }
}

// Targets for recordings whose conditions are small numbers. No recording's motion is "absent".
pub fn draw_targets(edit rng: random.Rng) -> Targets {
  var fields: List<Text> = [`"evaluation": ` + "{rng.between(1, 99)}"]
  if rng.chance(0.3) {
    fields.push("\"lighting\": \{\" 0\": {rng.between(30, 80)}}")
  }

  if rng.chance(0.2) {
    fields.push("\"motion\": \{\"absent\": {rng.between(0, 12)}}")
  }

  targets.parse("\{{fields.join(", ")}}")
}

pub fn crop_of(source: Recording, take own: Recording) -> Recording {
  own.ties.extend(source.ties.filter(tie => tie is :original(_)))
  own
}

// Adds recordings that are mostly in their wearer's own room. Some are crops, or have two wearers.
pub fn draw_batch(edit rng: random.Rng, edit recordings: List<Recording>, batch: Str, count: Int) {
  pool = rng.between(2, 2 + count / 2)
  for at in 0..count {
    wearer = rng.below(pool)
    room = if rng.chance(0.4) { rng.below(pool) } else { wearer }
    (lighting, motion) = (rng.below(2), rng.below(8) / 7)
    var recording = sample("{batch}{at}", "{room}", "{wearer}", "{lighting}", "{motion}")
    if rng.chance(0.1) { _ = recording.ties.push_unique(:wearer("{rng.below(pool)}")) }
    if rng.chance(0.2) and rng.choice(recordings) is some(source) {
      recording = crop_of(source, recording)
    }

    recordings.push(recording)
  }
}
