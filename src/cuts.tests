import json
import ./recording { parse }

fn cut_from(name: Str, takes: [Text]) -> Recording {
  others = `"room": "lab", "wearer": "ann", "lighting": "dim", "motion": "fast"`
  parse(name, "\{\"take\": {json.encode(takes)}, {others}}")
}

test "takes are inherited from sources and not from crops, even if they form a loop" {
  var recordings = [("a", "t1"), ("b", "a"), ("c", "b"), ("x", "y"), ("y", "x")].map(
    ((name, source)) => cut_from(name, [source])
  )

  inherit_takes(edit recordings, sources_of(recordings))
  expect recordings.map(recording => takes_in(recording.ties).sorted().join(" "))
    == ["a t1", "a b t1", "a b c t1", "x y", "x y"]
}

// "a" and "A" are different folders with the same name, and "t" is a take that has no folder.
type Name = a | capital_a | b | c | d | t
type Names = List<Name> where 1 <= it.size <= 3

table spelling(name: Name) -> Str {
  :a         => "a"
  :capital_a => " A"
  :b         => "b"
  :c         => "c"
  :d         => "d"
  :t         => "t"
}

test "a recording has the takes that its sources lead to, and no others" (drawn: Map<Name, Names>) {
  var cuts = drawn
  _ = cuts.swap_remove(:t)
  var recordings = cuts.map((name, sources) => {
    cut_from(spelling(name), sources.map(source => Text(spelling(source))))
  })

  inherit_takes(edit recordings, sources_of(recordings))
  for at, name in cuts.keys() {
    var reached = Set.of([name])
    for _ in Name.all {
      if reached.has(:a) or reached.has(:capital_a) { reached.extend([:a, :capital_a]) }
      for crop, sources in cuts {
        if reached.has(crop) { reached.extend(sources) }
      }
    }

    expected = reached.keys().filter(each => each != :capital_a).map(each => Text(each.name))
    expect takes_in(recordings[at].ties).sorted() == expected.sorted()
  }
}
