// Which split is chosen without --untangle.
import io
import server/scenarios { CommandResult, read_file, run_command, write_file }
import ../main { describe, describe_series, linked, refusal, snapshot, success, with_tool }

test "a first split with an empty side is shown, and refused" with scenarios {
  with_tool(() => {
    describe("a", "lab", "ann")
    describe("b", "lab", "bob")
    result = run_command(each("preview in", "build in out"))
    expect result.exit_code == 1 and result.stderr.contains("the recordings form one group")
    expect result.stderr.contains("--untangle")
    expect result.stdout.contains(`2 share room "lab"`)
    expect read_file("in/split-history.json") is none and not io.exists("out")
  })
}

test "recordings that one visit joins into one group are reported, and nothing is built"
    with scenarios {
  with_tool(() => {
    describe("a", "lab", "ann", "dim", "fast")
    describe("b", "hall", "bob", "dim", "fast")
    describe("v", "lab", "bob", "dim", "fast")
    disk = snapshot(".")
    shown = success("""
      New
        tuning: a, b, v

      Balance
                        tuning        evaluation      target
        all recordings       3  100%           0  0%     20%  missing from evaluation
        lighting dim         3  100%           0   -    100%  missing from evaluation
        motion fast          3  100%           0   -    100%  missing from evaluation

      Oversized groups
        a and 2 more, in tuning. The smaller side has room for 1.
          2 share room "lab"
          2 share wearer "bob"

      3 recordings: 3 for tuning and 0 for evaluation in 1 group, and 0 held out.
      """)

    refused = refusal(
      "the recordings form one group, so they can't be split. "
        + "Add unrelated ones, move out those that join the rest, or try --untangle N"
    )

    expect run_command("build in out") == CommandResult { ..refused, stdout: shown.stdout }
    expect snapshot(".") == disk
  })
}

test "a recording with several rooms and wearers joins the groups of them all" with scenarios {
  with_tool(() => {
    describe("a", "lab", "ann", "dim", "fast")
    describe("b", "yard", "cy", "dim", "fast")
    describe("e", "hall", "bob", "dim", "fast")
    write_file(
      "in/walk/recording.json",
      `{"room": ["lab", "attic"], "wearer": ["di", "cy"], "take": "walk",`
        + `"lighting": "dim", "motion": "fast"}`,
    )
    write_file("in/split-targets.json", `{"evaluation": 25, "lighting": {"dark": 10}}`)
    expect run_command("preview in") == success("""
      New
        tuning: a, b, walk
        evaluation: e

      Balance
                        tuning        evaluation        target
        all recordings       3   75%           1   25%     25%
        lighting dark        0    0%           0    0%     10%  no recordings
        lighting dim         3  100%           1  100%     90%
        motion fast          3  100%           1  100%    100%

      Oversized groups
        a and 2 more, in tuning. The smaller side has room for 1.
          2 share room "lab"
          2 share wearer "cy"

      4 recordings: 3 for tuning and 1 for evaluation in 2 groups, and 0 held out.
      """)
  })
}

test "of two shares that miss by as many points, the nearer wins, even with a worse balance"
    with scenarios {
  with_tool(() => {
    describe_series("lab", "lab", "ann", ["dim", "bright"])
    describe_series("hall", "hall", "bob", ["dim", "dim", "dim"])
    describe_series("yard", "yard", "cy", ["bright", "bright"])
    write_file("in/split-targets.json", `{"evaluation": 36}`)
    expect run_command("preview in") == success("""
      New
        tuning: lab-1, lab-2
        tuning: yard-1, yard-2
        evaluation: hall-1, hall-2, hall-3

      Balance
                         tuning        evaluation        target
        all recordings        4   57%           3   43%     36%
        lighting bright       3   75%           0    0%     43%  missing from evaluation
        lighting dim          1   25%           3  100%     57%
        motion fast           4  100%           3  100%    100%

      7 recordings: 4 for tuning and 3 for evaluation in 3 groups, and 0 held out.
      """)
  })
}

// A series such as dock-1 and dock-2, in a room and by a wearer of its own.
fn describe_site(site: Str, count: Int, lighting: Str = "dim") {
  describe_series(site, site, "{site}-host", List.filled(count, lighting))
}

test "a room is evaluated, though a stray recording alone would be a better balance"
    with scenarios {
  with_tool(() => {
    for lighting in ["sun", "led", "tube", "dusk", "dark"] { describe_site(lighting, 20, lighting) }
    describe("extra", "attic", "cy", "dark", "fast")
    expect run_command("build in out").stdout.ends_with("""
      Balance
                        tuning        evaluation        target
        all recordings      81   80%          20   20%     20%
        lighting dark        1    1%          20  100%     21%
        lighting dusk       20   25%           0    0%     20%  missing from evaluation
        lighting led        20   25%           0    0%     20%  missing from evaluation
        lighting sun        20   25%           0    0%     20%  missing from evaluation
        lighting tube       20   25%           0    0%     20%  missing from evaluation
        motion fast         81  100%          20  100%    100%

      101 recordings: 81 for tuning and 20 for evaluation in 6 groups, and 0 held out.

      """)
    expect linked("evaluation").all(name => name.starts_with("dark-"))
  })
}

test "evaluation gets its share when every recording has its own lighting" with scenarios {
  run_as_written()
  with_tool(() => {
    for number in 1..=100 { describe_site("site{number}", 1, "{number} lux") }
    expect run_command("build in out").exit_code == 0
    expect 15 <= linked("evaluation").size <= 25
  })
}

test "if no share is within 5 points, evaluation gets the nearest" with scenarios {
  with_tool(() => {
    describe_site("attic", 1)
    describe_site("hall", 6, "bright")
    describe_site("lab", 13)
    expect run_command("build in out").stdout.contains("""
      Balance
                         tuning        evaluation        target
        all recordings       14   70%           6   30%     20%
        lighting bright       0    0%           6  100%     30%  missing from tuning
        lighting dim         14  100%           0    0%     70%  missing from evaluation
        motion fast          14  100%           6  100%    100%
      """)
  })
}

// Ann is in tuning and Bob is in evaluation, and each of them visits each of these new sites once.
fn describe_visited_sites(sites: [(Str, Int)]) {
  describe("t", "lab", "ann", "dim", "fast")
  describe("e", "hall", "bob", "dim", "fast")
  expect run_command("build in out --tuned t").exit_code == 0
  for (site, count) in sites {
    describe_site(site, count)
    for visitor in ["ann", "bob"] { describe("{site}-{visitor}", site, visitor, "dim", "fast") }
  }
}

test "new sites that both sides visit are divided between them" with scenarios {
  with_tool(() => {
    describe_visited_sites([("a", 20), ("b", 20), ("c", 20), ("d", 20), ("e", 20)])
    expect run_command("build in out").stdout.ends_with(
      "112 recordings: 85 for tuning and 22 for evaluation in 2 groups, and 5 held out.\n"
    )
  })
}

test "the visited site that fits is evaluated, and each hold-out is explained" with scenarios {
  with_tool(() => {
    describe_visited_sites([("barn", 4), ("dock", 8), ("yard", 9)])
    expect run_command("build in out").stdout.ends_with("""
      Held out
        barn-ann would join the two sides:
          it shares wearer "ann" with t, which is in tuning
          it shares room "barn" with barn-bob, which shares wearer "bob" with e, which is in evaluation
        dock-bob would join the two sides:
          it shares room "dock" with dock-ann, which shares wearer "ann" with t, which is in tuning
          it shares wearer "bob" with e, which is in evaluation
        yard-bob would join the two sides:
          it shares room "yard" with yard-ann, which shares wearer "ann" with t, which is in tuning
          it shares wearer "bob" with e, which is in evaluation

      29 recordings: 20 for tuning and 6 for evaluation in 2 groups, and 3 held out.

      """)
    expect linked("evaluation") == ["barn-1", "barn-2", "barn-3", "barn-4", "barn-bob", "e"]
  })
}
