// No leak comes of a build that's cut short or runs beside another, and none changes a recording.
import file_details
import io
import server/scenarios { check_all_or_nothing, check_concurrent, run_command, write_file }
import ../collection
import ../main {
  build_founders, describe, describe_founders, linked, snapshot, snapshot_of_recordings, with_tool,
}
import ../split { Side }

// After this, a build with --tuned t1 has to unlink e1, whose wearer is now t1's and the newcomer
// t3's.
fn prepare_withdrawal() {
  build_founders()
  describe("t1", "lab", "bob")
  describe("t3", "lab", "bob")
  describe("e2", "yard", "cy")
  io.remove_tree("in/t2")
}

test "whatever fails, the history is the old one or the new one, and a rerun finishes"
    with scenarios {
  with_tool(() => {
    prepare_withdrawal()
    check_all_or_nothing("build in out --tuned t1", reads: ["preview in --tuned t1"])
  })
}

test "a build that's cut short leaves no leak, and no link that isn't recorded" with scenarios {
  with_tool(() => {
    prepare_withdrawal()
    _ = simulate(() => run_command("build in out --tuned t1"))
    expect not (linked("tuning").has("t3") and linked("evaluation").has("e1"))
    history = collection.read_history("in")
    expect linked("tuning").all(name => history.tuning.has(name))

    expect run_command("build in out --tuned t1").exit_code == 0
    expect linked("tuning") == ["t1", "t3"] and linked("evaluation") == ["e2"]
  })
}

test "two commands at once act as if one ran after the other" with scenarios {
  with_tool(() => {
    prepare_withdrawal()
    (first, second) = each(
      ("build in out --tuned t1", "build in out --tuned t1"),
      ("build in out --tuned t1", "build in other --tuned t1"),
      ("build in out --tuned t1", "build in out --tuned t1 --tuned e2"),
      ("build in out --tuned t1", "preview in --tuned t1"),
      ("preview in --tuned t1", "build in out --tuned t1"),
      ("build in out --tuned t1", "build in other"),
    )

    check_concurrent(first, second)
  })
}

// The next build has to keep a link, add some, remove some, and mend one that leads to the wrong
// recording.
fn prepare_relinking() {
  describe("kept", "lab", "al")
  describe("moved", "lab", "al")
  prepare_withdrawal()
  io.remove("out/tuning/moved")
  file_details.make_symlink("../../in/e1", "out/tuning/moved")
  for name in ["kept", "moved", "t1", "t3", "e1", "e2"] {
    write_file("in/{name}/frames/0001.raw", "seen by {name}")
  }

  write_file("in/split-targets.json", `{"evaluation": 20}`)
  file_details.make_symlink("t1", "in/latest")

  // Otherwise a simulated power cut could undo the links that were made here.
  io.sync_all(["in", "out/tuning"])
}

test "a build leaves the recordings as they were, and a preview the whole disk" with scenarios {
  with_tool(() => {
    prepare_relinking()
    (disk, recordings) = (snapshot("."), snapshot_of_recordings())
    options = " --tuned t1" + each("", " --tuned e1")
    expect run_command("preview in" + options).exit_code == 0
    expect snapshot(".") == disk

    out = each("out", "other", ".")
    expect run_command("build in {out}{options}").exit_code == 0
    expect snapshot_of_recordings() == recordings
  })
}

test "a build that's cut short leaves the recordings as they were" with scenarios {
  with_tool(() => {
    prepare_relinking()
    recordings = snapshot_of_recordings()
    _ = simulate(() => run_command("build in out --tuned t1"))
    expect snapshot_of_recordings() == recordings
  })
}

test "an output that leads to the recordings by a link or by .. is refused" with scenarios {
  with_tool(() => {
    prepare_relinking()
    file_details.make_symlink("in/t1", "alias")
    file_details.make_symlink("in/new", "broken")
    for side in Side.all {
      io.make_folders("./{side.name}-linked")
      file_details.make_symlink("../in/t1", "./{side.name}-linked/{side.name}")
    }

    recordings = snapshot("in")
    out = each(
      "alias",
      "alias/split",
      "broken",
      "out/tuning/t1",
      "new/../in/t1",
      "in/new/../../other",
      "tuning-linked",
      "evaluation-linked",
    )

    expect run_command("build in {out} --tuned t1").exit_code == 1
    expect snapshot("in") == recordings
  })
}

test "recordings that are kept where a side's links would go are refused" with scenarios {
  with_tool(() => {
    describe_founders()
    folder: Path = "./{each(Side.all).name}"
    io.rename("in", folder)
    recordings = snapshot(folder)
    expect run_command("build {folder.display()} .").exit_code == 1
    expect snapshot(folder) == recordings
  })
}
