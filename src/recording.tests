import random
import ./spellings { disguise }

const conditions = `"lighting": "Dim", "motion": "fast"`

fn parse_fields(fields: Str) -> Recording { parse("Walk-1", "\{{fields}, {conditions}}") }

test "names are read without their case or outer spaces, and other fields are ignored" {
  expect parse_fields(`"room": " Lab ", "wearer": "ZOË", "take": "t1", "firmware": 7`)
    == Recording {
      name: "Walk-1",
      ties: [:room("lab"), :wearer("zoë"), :original("t1"), :original("walk-1")],
      lighting: "dim",
      motion: "fast",
    }
}

test "every spelling of a name is read in its plain form, wherever it's given" (seed: u64) {
  var rng = random.new(seed)
  for plain in ["lab a", "lab-a", "laba", "the far end 2", "zoë", "işik", "研究室 1"] {
    fields = ["room", "wearer", "take", "lighting", "motion"]
    description = json.encode(Map.of(fields, field => (Text(field), disguise(edit rng, plain))))
    folder = disguise(edit rng, "walk 1")
    expect parse(folder, description) == Recording {
      name: folder,
      ties: [:room(plain), :wearer(plain), :original(plain), :original("walk 1")],
      lighting: plain,
      motion: plain,
    }
  }

  blank = json.encode(disguise(edit rng, ""))
  expect parse_fields(`"wearer": "ann", "take": "t1", "room": ` + blank) fails json.Error { .. }
}

test "a recording may have several rooms, and may be its own take" {
  expect parse_fields(`"room": ["lab", "hall", "LAB"], "wearer": "ann", "take": "walk-1"`).ties
    == [:room("lab"), :room("hall"), :wearer("ann"), :original("walk-1")]
}

test "a description that could hide a tie is refused" {
  room = each(
    `"rooom": "lab"`,
    `"room": null`,
    `"room": " "`,
    `"room": []`,
    `"room": ["lab", ""]`,
    `"room": 7`,
    `"room": "lab", "room": "hall"`,
  )

  expect parse_fields(`"wearer": "ann", "take": "t1", ` + room) fails json.Error { .. }
}

const usual_ties = `"room": "lab", "wearer": "ann", "take": "t1"`

test "a recording is excluded only if its description says true" {
  usual = parse_fields(usual_ties)
  expect not usual.is_excluded
  expect parse_fields(usual_ties + `, "exclude": false`) == usual
  expect parse_fields(usual_ties + `, "exclude": true`) == Recording { ..usual, is_excluded: true }
  expect parse_fields(usual_ties + `, "exclude": true, "exclude": false`) fails json.Error { .. }
}

test "any other value of exclude is refused, and the right ones are named" {
  value = each("null", `"true"`, `""`, "0", "1", "[true]", `{}`)
  _ = parse_fields(usual_ties + `, "exclude": ` + value) catch e {
    expect "{e}" == `"exclude": must be true or false`
    return
  }

  panic("it was read")
}

test "a damaged description is read or refused, and never panics" (position: u8, new_byte: u8?) {
  var text = copy `{"room":["a"],"wearer":"b","take":"c","lighting":"d","motion":"e"}`.bytes
  index = Int(position) % text.size
  if new_byte is some(byte) { text[index] = byte } else { text.truncate(index) }
  recording = parse("walk", text) catch _ { return }
  expect recording.ties.size == 4
}
