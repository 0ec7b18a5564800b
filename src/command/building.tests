// The links that a build makes, and the outputs that it refuses.
import file_details
import io
import random
import server/scenarios { read_file, run_command, write_file }
import ../main { build_founders, describe, describe_founders, linked, refusal, snapshot, with_tool }
import ../split { Side }

test "a build does what its preview showed, and the links lead to the recordings" with scenarios {
  with_tool(() => {
    describe_founders()
    preview = run_command("preview in")
    expect io.list_names("in") == ["e1", "t1", "t2"]
    expect run_command("build in out") == preview
    expect linked("tuning") == ["t1", "t2"] and linked("evaluation") == ["e1"]
    expect io.real_path("out/evaluation/e1") == io.real_path("in/e1")
  })
}

// Returns the newcomers that a report announces for a side.
fn announced(report: Str, side: Side) -> List<Text> {
  lines = report.lines().filter_map(line => line.strip_prefix("  {side.name}: "))
  lines.flat_map(line => line.split_text(", ").map(name => Text(name)))
}

// Up to 20 free groups, every split is tried. Beyond that, the search makes random choices.
test "a build does what its preview showed when there are many groups" with scenarios {
  run_as_written()
  with_tool(() => {
    var rng = random.new(1)
    group_count = each(20, 21, 60)
    for round in 0..2 {
      for group in round * group_count..(round + 1) * group_count {
        for member in 0..rng.between(1, 3) {
          (lighting, motion) = ("{rng.below(3)}", "{rng.below(2)}")
          describe("r{group}-{member}", "room{group}", "wearer{group}", lighting, motion)
        }
      }

      preview = run_command("preview in")
      expect preview.stdout.contains("in {(round + 1) * group_count} groups, and 0 held out")
      expected =
        Side.all.map(side => (linked(side.name) + announced(preview.stdout, side)).sorted())

      scenarios.wait(1h)
      expect run_command("build in out") == preview
      expect Side.all.map(side => linked(side.name)) == expected
    }
  })
}

test "a later build adds newcomers, and unlinks what's deleted or withdrawn" with scenarios {
  with_tool(() => {
    build_founders()
    describe("bridge", "lab", "bob")
    describe("e2", "hall", "cy")
    expect run_command("build in out").stdout.contains("bridge would join the two sides")
    expect linked("tuning") == ["t1", "t2"] and linked("evaluation") == ["e1", "e2"]

    io.remove_tree("in/t2")
    describe("e2", "hall", "amy")
    expect run_command("build in out").stdout.contains("e2 is withdrawn from evaluation")
    expect linked("tuning") == ["t1"] and linked("evaluation") == ["e1"]
  })
}

test "links are mended after the recordings move" with scenarios {
  with_tool(() => {
    build_founders()
    io.rename("in", "moved")
    expect run_command("build moved out").exit_code == 0
    expect io.real_path("out/tuning/t1") == io.real_path("moved/t1")
  })
}

test "a build is refused if the links show that the history was lost" with scenarios {
  with_tool(() => {
    build_founders()
    io.remove("in/split-history.json")
    result = run_command("build in out")
    expect result.exit_code == 1
    expect result.stderr.starts_with("splitter: out/tuning/t1 isn't in the history.")
    expect read_file("in/split-history.json") is none and linked("tuning") == ["t1", "t2"]
  })
}

test "the user's own files in the output are left alone" with scenarios {
  with_tool(() => {
    describe_founders()
    write_file("out/tuning/.DS_Store", "")
    write_file("out/tuning/t1", "mine")
    expect run_command("build in out")
      == refusal("out/tuning/t1 isn't a link, so move it elsewhere")
    io.rename("out/tuning/t1", "out/t1")
    expect run_command("build in out").exit_code == 0
    expect read_file("out/t1") == "mine" and linked("tuning") == [".DS_Store", "t1", "t2"]
  })
}

test "a first build that finds the user's file on a side saves no history and makes no link"
    with scenarios {
  with_tool(() => {
    describe_founders()
    write_file("out/evaluation/scores.csv", "e,0.93\n")
    expect run_command("build in out")
      == refusal("out/evaluation/scores.csv isn't a link, so move it elsewhere")
    expect read_file("in/split-history.json") is none
    expect linked("tuning") == [] and linked("evaluation") == ["scores.csv"]
  })
}

test "a link that the history doesn't have on that side is refused" with scenarios {
  with_tool(() => {
    build_founders()
    (side, name, remedy) =
      each(("tuning", "e1", "name it with --tuned"), ("evaluation", "t1", "remove the link"))

    file_details.make_symlink("../../in", "out/{side}/{name}")
    disk = snapshot(".")
    expect run_command("build in out")
      == refusal("out/{side}/{name} isn't in the history. Restore split-history.json, or {remedy}")
    expect snapshot(".") == disk
  })
}

test "a copy of a recording in place of its link is refused before anything changes"
    with scenarios {
  with_tool(() => {
    build_founders()
    io.remove("out/evaluation/e1")
    write_file("out/evaluation/e1/imu.csv", "mine")
    describe("e2", "hall", "cy")
    disk = snapshot(".")
    expect run_command("build in out")
      == refusal("out/evaluation/e1 isn't a link, so move it elsewhere")
    expect snapshot(".") == disk
  })
}

test "the output can't be among the recordings" with scenarios {
  with_tool(() => {
    describe_founders()
    expect run_command("build in " + each("in", "in/out", "in/t1/../t2"))
      == refusal("the output can't be inside the folder of recordings")
  })
}
