// Recordings that were cut from others, and chains of cuts that are too long.
import io
import server/scenarios { run_command, write_file }
import ../main {
  build_founders, describe, describe_crop, linked, long_chain_refusal, snapshot, with_tool,
}

test "a crop of a held-out crop of a tuning take isn't evaluated" with scenarios {
  with_tool(() => {
    build_founders()
    fields = `{"room": "hall", "wearer": "bob", "lighting": "dim", "motion": "slow", "take": `
    write_file("in/crop/recording.json", fields + `"t1"}`)
    write_file("in/recrop/recording.json", fields + `"crop"}`)
    expect run_command("build in out").stdout.contains("recrop would join the two sides")
    expect linked("evaluation") == ["e1"]
  })
}

test "a crop of a tuning take isn't evaluated once the crop between them is deleted or renamed"
    with scenarios {
  with_tool(() => {
    build_founders()
    describe_crop("crop", "hall", "bob", "t1")
    describe_crop("recrop", "hall", "bob", "crop")
    expect run_command("build in out").exit_code == 0

    if each(true, false) { io.remove_tree("in/crop") } else { io.rename("in/crop", "in/renamed") }
    expect run_command("build in out").stdout.contains("recrop would join the two sides")
    expect linked("evaluation") == ["e1"]
  })
}

test "a renamed evaluation recording stays on the side of its crop" with scenarios {
  with_tool(() => {
    describe("t", "lab", "ann")
    describe_crop("source", "hall", "bob", "original")
    describe_crop("crop", "yard", "cy", "source")
    expect run_command("build in out --tuned t").exit_code == 0
    expect linked("evaluation") == ["crop", "source"]

    io.rename("in/source", "in/renamed")
    expect run_command("build in out").exit_code == 0
    expect linked("evaluation") == ["crop", "renamed"]
  })
}

test "correcting a wrong take frees a recording and its crops" with scenarios {
  with_tool(() => {
    build_founders()
    describe_crop("crop", "hall", "bob", "t1")
    describe_crop("recrop", "hall", "bob", "crop")
    expect run_command("build in out").stdout.contains("and 2 held out")

    describe_crop("crop", "hall", "bob", "e1")
    expect run_command("build in out").exit_code == 0
    expect linked("evaluation") == ["crop", "e1", "recrop"]
  })
}

test "a newcomer that reveals a take on both sides withdraws the evaluation recording"
    with scenarios {
  with_tool(() => {
    // One side's recording names the original, and the other's names a crop that isn't there yet.
    (tuned, evaluated) = each(("original", "middle"), ("middle", "original"))
    describe_crop("t", "lab", "ann", tuned)
    describe_crop("e", "hall", "bob", evaluated)
    expect run_command("build in out --tuned t").exit_code == 0
    expect linked("evaluation") == ["e"]

    describe_crop("middle", "yard", "cy", "original")
    expect run_command("build in out").stdout.contains(`it shares take "original" with t`)
    expect linked("tuning") == ["middle", "t"] and linked("evaluation") == []
  })
}

test "the original of a deleted tuning crop is withdrawn once the crop between them arrives"
    with scenarios {
  with_tool(() => {
    describe_crop("t", "lab", "ann", "middle")
    describe("original", "hall", "bob")
    expect run_command("build in out --tuned t").exit_code == 0
    expect linked("evaluation") == ["original"]

    io.remove_tree("in/t")
    describe_crop("middle", "hall", "bob", "original")
    expect run_command("build in out").stdout.contains("""
        original is withdrawn from evaluation:
          it shares take "original" with t, as it was when it was used for tuning
      """)
    expect linked("tuning") == ["middle"] and linked("evaluation") == []
  })
}

test "a take may be inherited by way of 100 other recordings, and no more" with scenarios {
  run_as_written()
  with_tool(() => {
    describe("other", "hall", "bob")
    for number in 1..=101 {
      describe_crop("rec-{number}", "lab", "ann", "rec-{number + 1}")
    }

    expect run_command("preview in").stdout.contains(`101 share take "rec-101"`)

    describe_crop("rec-102", "lab", "ann", "rec-103")
    disk = snapshot(".")
    for command in ["preview in", "build in out", "build in out --untangle 1 --tuned other"] {
      expect run_command(command) == long_chain_refusal("rec-1")
    }

    expect snapshot(".") == disk
  })
}

test "a long renumbering is refused, until the names are put back" with scenarios {
  run_as_written()
  with_tool(() => {
    for number in 1..=150 {
      describe("rec-{number}", "room {number / 10}", "wearer {number}")
    }

    expect run_command("build in out").exit_code == 0

    io.remove_tree("in/rec-1")
    for number in 2..=150 { io.rename("in/rec-{number}", "in/rec-{number - 1}") }
    disk = snapshot(".")
    expect run_command("build in out") == long_chain_refusal("rec-1")
    expect snapshot(".") == disk

    for number in reverse 2..151 { io.rename("in/rec-{number - 1}", "in/rec-{number}") }
    expect run_command("build in out").stdout.ends_with("and 0 held out.\n")
  })
}
