// Which split is chosen without --untangle.
import io
import server/scenarios { read_file, run_command }
import ../main { describe, describe_site, linked, with_tool }

test "a first split with an empty side is shown, and refused" with scenarios {
  with_tool(() => {
    describe("a", "lab", "ann")
    describe("b", "lab", "bob")
    result = run_command(each("preview in", "build in out"))
    expect result.exit_code == 1 and result.stderr.contains("the recordings form one group")
    expect result.stderr.contains("--untangle")
    expect result.stdout.contains(`2 share room "lab"`)
    expect read_file("in/split-history.json") is none and not io.exists("out")
  })
}

test "a room is evaluated, though a stray recording alone would be a better balance"
    with scenarios {
  with_tool(() => {
    for lighting in ["sun", "led", "tube", "dusk", "dark"] { describe_site(lighting, 20, lighting) }
    describe("extra", "attic", "cy", "dark", "fast")
    expect run_command("build in out").stdout.ends_with("""
      Balance
                        tuning        evaluation        target
        all recordings      81   80%          20   20%     20%
        lighting dark        1    1%          20  100%     21%
        lighting dusk       20   25%           0    0%     20%  missing from evaluation
        lighting led        20   25%           0    0%     20%  missing from evaluation
        lighting sun        20   25%           0    0%     20%  missing from evaluation
        lighting tube       20   25%           0    0%     20%  missing from evaluation
        motion fast         81  100%          20  100%    100%

      101 recordings: 81 for tuning and 20 for evaluation in 6 groups, and 0 held out.

      """)
    expect linked("evaluation").all(name => name.starts_with("dark-"))
  })
}

test "evaluation gets its share when every recording has its own lighting" with scenarios {
  run_as_written()
  with_tool(() => {
    for number in 1..=100 { describe_site("site{number}", 1, "{number} lux") }
    expect run_command("build in out").exit_code == 0
    expect 15 <= linked("evaluation").size <= 25
  })
}

test "if no share is within 5 points, evaluation gets the nearest" with scenarios {
  with_tool(() => {
    describe_site("attic", 1)
    describe_site("hall", 6, "bright")
    describe_site("lab", 13)
    expect run_command("build in out").stdout.contains("""
      Balance
                         tuning        evaluation        target
        all recordings       14   70%           6   30%     20%
        lighting bright       0    0%           6  100%     30%  missing from tuning
        lighting dim         14  100%           0    0%     70%  missing from evaluation
        motion fast          14  100%           6  100%    100%
      """)
  })
}

// Ann is in tuning and Bob is in evaluation, and each of them visits each of these new sites once.
fn describe_visited_sites(sites: [(Str, Int)]) {
  describe("t", "lab", "ann", "dim", "fast")
  describe("e", "hall", "bob", "dim", "fast")
  expect run_command("build in out --tuned t").exit_code == 0
  for (site, count) in sites {
    describe_site(site, count)
    for visitor in ["ann", "bob"] { describe("{site}-{visitor}", site, visitor, "dim", "fast") }
  }
}

test "new sites that both sides visit are divided between them" with scenarios {
  with_tool(() => {
    describe_visited_sites([("a", 20), ("b", 20), ("c", 20), ("d", 20), ("e", 20)])
    expect run_command("build in out").stdout.ends_with(
      "112 recordings: 85 for tuning and 22 for evaluation in 2 groups, and 5 held out.\n"
    )
  })
}

test "the visited site that fits is evaluated, and each hold-out is explained" with scenarios {
  with_tool(() => {
    describe_visited_sites([("barn", 4), ("dock", 8), ("yard", 9)])
    expect run_command("build in out").stdout.ends_with("""
      Held out
        barn-ann would join the two sides:
          it shares wearer "ann" with t, which is in tuning
          it shares room "barn" with barn-bob, which shares wearer "bob" with e, which is in evaluation
        dock-bob would join the two sides:
          it shares room "dock" with dock-ann, which shares wearer "ann" with t, which is in tuning
          it shares wearer "bob" with e, which is in evaluation
        yard-bob would join the two sides:
          it shares room "yard" with yard-ann, which shares wearer "ann" with t, which is in tuning
          it shares wearer "bob" with e, which is in evaluation

      29 recordings: 20 for tuning and 6 for evaluation in 2 groups, and 3 held out.

      """)
    expect linked("evaluation") == ["barn-1", "barn-2", "barn-3", "barn-4", "barn-bob", "e"]
  })
}
