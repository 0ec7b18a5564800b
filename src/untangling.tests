import random
import ./choice_model { Question }
import ./samples { draw_batch, draw_targets }

// Half have had a build, since which a recording may have been tuned on, or deleted.
fn draw_question(edit rng: random.Rng, newcomer_count: Int) -> Question {
  var recordings = List<Recording>(), history = History()
  targets = draw_targets(edit rng)
  if rng.chance(0.5) {
    draw_batch(edit rng, edit recordings, "earlier", 4)
    history.record(plan.make(recordings, history, targets))
    if rng.chance(0.3) { history.mark_tuned(recordings[rng.below(4)]) }
    if rng.chance(0.3) { _ = recordings.remove(rng.below(4)) }
  }

  draw_batch(edit rng, edit recordings, "new", newcomer_count)
  usual = plan.make(recordings, history, targets)
  Question { usual, history, targets, allowance: rng.below(1 + newcomer_count) }
}

// Checks that any split that's chosen is allowed and lasts, and returns how good it is.
fn answer(question: Question) -> choice_model.Preference? {
  Question { usual, history, targets, allowance } = question
  decision = try decide(usual.recordings, history, targets, Nat.from_u64(u64(allowance)))
  preference = question.judge(decision.split.sides)
  expect preference is not none

  var saved = copy history
  saved.record(decision.split)
  expect plan.make(usual.recordings, saved, targets).sides == decision.split.sides
  preference
}

test "with up to 12 newcomers, the split is the best that's allowed" (seed: u64) {
  var rng = random.new(seed)
  question = draw_question(edit rng, min(rng.below(16), 12))
  expect answer(question) == question.best([], sides => question.judge(sides))
}

test "with more newcomers, the split is allowed, and no worse than the usual one" (seed: u64) {
  var rng = random.new(seed)
  question = draw_question(edit rng, rng.between(13, 40))
  chosen = answer(question)
  if question.judge(question.usual.sides) is some(usual) {
    expect chosen is some(preference) and preference <= usual
  }
}
