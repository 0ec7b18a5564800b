import random
import ./samples { sample }
import ./spellings { disguise }

// Returns the goals for six bright recordings, three dim ones and a dark one.
fn goals_for(contents: Str) -> List<(Condition, Int, Int)> {
  lightings = List.filled(6, "bright") + List.filled(3, "dim") + ["dark"]
  recordings = lightings.map(lighting => sample("a", "lab", "ann", lighting))
  goals = parse(contents).goals(recordings, List.filled_by(10, index => index))
  goals.map(goal => (goal.condition, goal.total, goal.wanted))
}

test "by default, evaluation gets a fifth of each condition" {
  expect goals_for(`{}`) == [
    (:overall, 10, 200),
    (:lighting("bright"), 6, 120),
    (:lighting("dark"), 1, 20),
    (:lighting("dim"), 3, 60),
    (:motion("slow"), 10, 200),
  ]
}

test "conditions with no target divide what the others leave" {
  expect goals_for(`{"evaluation": 40, "lighting": {"Dark": 25}, "motion": {"fast": 10}}`) == [
    (:overall, 10, 400),
    (:lighting("bright"), 6, 200),
    (:lighting("dark"), 1, 100),
    (:lighting("dim"), 3, 100),
    (:motion("fast"), 0, 40),
    (:motion("slow"), 10, 360),
  ]
}

test "a target applies to its condition however it's spelled, and only once" (seed: u64) {
  var rng = random.new(seed)
  for (field, name) in [("lighting", "dim"), ("lighting", "low light"), ("motion", "slow")] {
    written = json.encode(disguise(edit rng, name))
    expect goals_for("\{\"{field}\": \{{written}: 40}}")
      == goals_for("\{\"{field}\": \{\"{name}\": 40}}")
    expect parse("\{\"{field}\": \{{written}: 40, \"{name}\": 10}}") fails json.Error { .. }
  }
}

test "targets that make no sense are refused" {
  contents = each(
    `{"evaluation": 0}`,
    `{"evaluation": 100}`,
    `{"evaluation": 0.2}`,
    `{"evalution": 30}`,
    `{"lighting": {"dim": -1}}`,
    `{"lighting": {"dim": 60, "dark": 41}}`,
    `{"motion": {"fast": 10, "Fast": 20}}`,
  )

  expect parse(contents) fails json.Error { .. }
}
