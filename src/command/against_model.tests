// The random driver, which runs the command through drawn changes and compares it with the model.
import file_details
import io
import json
import random
import server/scenarios { CommandResult, read_file, run_command, write_file }
import ../balance_table { read_balance }
import ../history { History }
import ../main {
  blaming, exclude, linked, long_chain_refusal, saved_history, snapshot, snapshot_of_recordings,
  with_tool,
}
import ../model { Description, Model }
import ../recording { Tie }
import ../spellings { disguise }
import ../split { Side }

// Drawn lists lean toward the same few values, which would join everything into one group. So a
// seed draws the steps, from pools that leave some recordings related and others not.
fn draw_names(edit rng: random.Rng, prefix: Str, pool: Int) -> List<Text> {
  List.filled_by(if rng.chance(0.2) { 2 } else { 1 }, _ => "{prefix}{rng.below(pool)}")
}

// Writes names as a person might: alone or in a list, and in any spelling.
fn spell(edit rng: random.Rng, names: [Text]) -> Text {
  written = names.map(name => disguise(edit rng, name))
  if written.size == 1 and rng.chance(0.8) { json.encode(written[0]) } else { json.encode(written) }
}

fn write_description(edit rng: random.Rng, name: Text, description: Description) {
  write_file(
    "in/{name}/recording.json",
    """
      \{"room": {spell(edit rng, description.rooms)},
       "wearer": {spell(edit rng, description.wearers)},
       "take": {spell(edit rng, description.takes)},
       "lighting": "{rng.below(3)}", "motion": "{rng.below(2)}"}
      """,
  )
}

const folder_pool = 10

fn describe_at_random(edit rng: random.Rng, edit model: Model, name: Text) {
  is_crop = rng.chance(0.35)
  description = Description {
    rooms: draw_names(edit rng, "room ", 16),
    wearers: draw_names(edit rng, "visitor ", 16),
    takes: if is_crop {
      draw_names(edit rng, "r", folder_pool)
    } else {
      draw_names(edit rng, "clip ", 16)
    },
  }

  write_description(edit rng, name, description)
  model.present[name] = description
}

// An older build kept odd spaces and invisible characters, so one name could have several entries.
fn disguise_history(edit rng: random.Rng) {
  saved = saved_history()
  var older = History { tuning: Map(), evaluation: saved.evaluation }
  for name, ties in saved.tuning {
    older.tuning[name] = Set.of(ties.map(tie => match tie {
      :room(room) => Tie.room(disguise(edit rng, room))
      :wearer(wearer) => :wearer(disguise(edit rng, wearer))
      :original(original) => :original(disguise(edit rng, original))
    }))
  }

  for name, takes in saved.sources {
    for original in takes {
      older.sources.get_or_insert(disguise(edit rng, name), []).push(disguise(edit rng, original))
    }
  }

  write_file("in/split-history.json", json.encode(older))
}

// Takes every mark off, and returns the names that had one.
fn include_all(edit model: Model) -> List<Text> {
  names = model.excluded.keys()
  for name in names {
    path = "in/{name}/recording.json"
    write_file(path, (read_file(path) else never).replace(`, "exclude": true`, ""))
    model.present[name] = model.excluded.swap_remove(name) else never
  }

  names
}

// A recording that was excluded from the last build is likely to be again.
fn exclude_at_random(edit rng: random.Rng, edit model: Model, earlier: [Text]) {
  for name in model.present.keys() {
    if not rng.chance(if earlier.has(name) { 0.6 } else { 0.25 }) { continue }
    exclude(name)
    model.excluded[name] = model.present.swap_remove(name) else never
  }
}

// Checks that each folder that's to blame has one true line, and returns their names.
fn check_blames(model: Model, named: [Text], stderr: Str) -> List<Text> {
  blames = model.blames(named)
  folders = Set.of(blames.map(blame => copy blame.0)).keys().sorted()
  expect stderr.lines().size == folders.size
  for at, line in stderr.lines() {
    expect blames.any(((folder, tie, withdrawn)) => {
      shown = match tie {
        :room(name) => "room \"{name}\""
        :wearer(name) => "wearer \"{name}\""
        :original(name) => "take \"{name}\""
      }

      folder == folders[at] and blaming([(folder, shown, withdrawn)]).stderr == "{line}\n"
    })
  }

  folders
}

// What a report shows. `share` is evaluation's, and `is_allowed` says whether --untangle allows it.
data Overview { held: Int, share: Int?, is_allowed: Bool }

fn overview_of(report: Str) -> Overview {
  overall = read_balance(report).overall
  Overview {
    held: report.count("would join the two sides"),
    share: overall.share,
    is_allowed: overall.is_within(5) and overall.tuning != 0 and overall.evaluation != 0,
  }
}

// Compares a command that has --untangle with the same one without it.
fn check_untangling(untangled: CommandResult, usual: CommandResult, allowance: Int) {
  if usual.stdout == "" {
    expect untangled == usual
    return
  }

  Overview { held: usual_held, share: usual_share, is_allowed: was_allowed } =
    overview_of(usual.stdout)
  if untangled.exit_code != 0 {
    expect not was_allowed
    return
  }

  Overview { held, share, is_allowed } = overview_of(untangled.stdout)
  expect is_allowed and usual_held <= held <= usual_held + allowance
  expect untangled.stdout.contains(
    "Held out {held - usual_held} more, of {allowance} allowed. "
      + "Evaluation goes from {usual_share else panic("nothing is placed")}% to {share else never}%."
  )
}

// Returns the changed folders that the build was refused for, if any.
fn check_build(edit model: Model, out: Str, named: [Text], allowance: Int? = none) -> List<Text> {
  tuned = named.map(name => " --tuned {name}").join("")
  options = tuned + (allowance.map(most => " --untangle {most}") else "")
  (disk, recordings) = (snapshot("."), snapshot_of_recordings())
  preview = run_command("preview in" + options)
  if allowance is some(most) {
    check_untangling(preview, run_command("preview in" + tuned), most)
  }

  expect run_command("build in {out}{options}") == preview
  if model.refuses(named, is_untangling: allowance is not none) {
    expect preview.exit_code == 1 and snapshot(".") == disk
    return []
  }

  if model.has_costly_changes(named) {
    expect preview.exit_code == 1 and preview.stdout == "" and snapshot(".") == disk
    return check_blames(model, named, preview.stderr)
  }

  // Whether there really is none is checked in ../untangling.tests.
  if allowance is not none and preview.stderr.contains("found no allowed split") {
    expect preview.exit_code == 1 and preview.stdout == "" and snapshot(".") == disk
    return []
  }

  expect preview.exit_code == 0 and snapshot_of_recordings() == recordings
  model.check_build(named, linked("tuning", out), linked("evaluation", out), preview.stdout)
  history = saved_history()
  expect history.tuning == model.tuned and history.evaluation == model.evaluated
  expect Map.of_pairs(history.sources.map((name, takes) => (copy name, Set.of(takes))))
    == Map.of_pairs(model.seen.map((name, seen) => (copy name, Set.of(seen.takes + [name]))))
  for side in Side.all {
    for name in linked(side.name, out) {
      target = file_details.link_target("./{out}/{side.name}/{name}")
      expect target == io.real_path("in/{name}").bytes
    }
  }

  if allowance is not none {
    untangled = Side.all.map(side => linked(side.name, out))
    expect check_build(edit model, out, []) == []
    expect Side.all.map(side => linked(side.name, out)) == untangled
  }

  []
}

fn check_random_changes(seed: u64, is_untangling: Bool, is_excluding: Bool = false) {
  with_tool(() => {
    var rng = random.new(seed), model = Model {}
    io.make_folders("in")
    for _ in 0..5 {
      marked = include_all(edit model)
      for _ in 0..rng.below(7) {
        (name, other) = ("r{rng.below(folder_pool)}", "r{rng.below(folder_pool)}")
        if not model.present.has(name) or rng.chance(0.5) {
          describe_at_random(edit rng, edit model, name)
        } else if model.present.has(other) {
          io.remove_tree("in/{name}")
          _ = model.present.swap_remove(name)
        } else {
          io.rename("in/{name}", "in/{other}")
          model.present[other] = model.present.swap_remove(name) else never
        }
      }

      if is_excluding { exclude_at_random(edit rng, edit model, marked) }
      if io.exists("in/split-history.json") and rng.chance(0.3) { disguise_history(edit rng) }
      write_file("in/split-targets.json", "\{\"evaluation\": {rng.between(20, 80)}}")
      named = if rng.chance(0.3) { draw_names(edit rng, "r", folder_pool) } else { [] }
      out = if rng.chance(0.8) { "out" } else { "other" }
      allowance = if is_untangling and rng.chance(0.7) { some(rng.below(4)) } else { none }
      blamed = check_build(edit model, out, named, allowance)

      // Confirming the folders that were named is enough.
      if not blamed.is_empty() and rng.chance(0.7) {
        expect check_build(edit model, out, named + blamed, allowance) == []
      }
    }
  })
}

test "the command keeps the rules through any crops, edits, renames and uses of --tuned" (seed: u64)
    with scenarios {
  check_random_changes(seed, is_untangling: false)
}

test "the command keeps the rules when builds are untangled too" (seed: u64) with scenarios {
  check_random_changes(seed, is_untangling: true)
}

test "the command keeps the rules as recordings are excluded and put back" (seed: u64)
    with scenarios {
  check_random_changes(seed, is_untangling: each(false, true), is_excluding: true)
}

// Each is cut from the next, and the last from the first or from an outside take. A few skip one,
// or also have a shorter way. Any may be excluded, deleted or in tuning.
fn describe_chain_at_random(edit rng: random.Rng, edit model: Model) {
  (length, is_loop) = (rng.between(101, 110), rng.chance(0.3))
  var history = History()
  for at in 0..length {
    steps: List<Int> = if rng.chance(0.98) { [1] } else if rng.chance(0.5) { [2] } else { [1, 3] }
    takes = steps.map(step => "r{if is_loop { (at + step) % length } else { at + step }}")
    (name, description) = ("r{at}", Description { rooms: ["lab"], wearers: ["ann"], takes })
    if rng.chance(0.3) {
      history.tuning[name] = Set.of([Tie.original(name)])
      model.tuned[name] = history.tuning[name]
    }

    if rng.chance(0.3) {
      history.sources[name] = takes
      model.seen[name] = description
      continue
    }

    write_description(edit rng, name, description)
    if rng.chance(0.4) {
      exclude(name)
      model.excluded[name] = description
    } else {
      model.present[name] = description
    }
  }

  write_file("in/split-history.json", json.encode(history))
}

test "a chain of cuts is refused just when it's too long, and then nothing changes" with scenarios {
  run_as_written()
  set_time_limit(120s)
  with_tool(() => {
    var rng = random.new(each(0..24)), model = Model {}
    describe_chain_at_random(edit rng, edit model)
    (too_far, disk) = (model.too_far_from_takes(), snapshot("."))
    result = run_command("build in out")
    if too_far.is_empty() {
      expect result.exit_code == 0
    } else {
      expect too_far.any(name => result == long_chain_refusal(name)) and snapshot(".") == disk
    }
  })
}
