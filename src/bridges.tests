import ./recording { Recording, Tie }
import ./samples { numbered_sample, sample, tangle_of }
import ./split { opposite }

// Flags the newcomers that are held out if every piece goes to the side that isn't `near`.
fn bridges_among(newcomers: [Recording], near: Side) -> List<Bool> {
  (tangled, bundle_of) = tangle_of(newcomers)
  ways = find(tangled)
  sides = ways.sides_for(List.filled(ways.pieces.size, opposite(near)))
  bundle_of.map(bundle => bundle is none or bundle is some(at) and sides[at] is none)
}

test "a new wearer's fewer recordings are held out, whichever side they touch" {
  (many, few) = each(("lab", "hall"), ("hall", "lab"))
  newcomers = [sample("a", many, "cy"), sample("b", few, "cy"), sample("c", many, "cy")]
  expect bridges_among(newcomers, each(Side.all)) == [false, true, false]
}

test "given an equal choice, the recording that's nearest to the given side is held out" {
  newcomers = [sample("a", "hall", "cy"), sample("b", "lab", "cy")]
  expect bridges_among(newcomers, :tuning) == [false, true]
  expect bridges_among(newcomers, :evaluation) == [true, false]
}

type Label = Int where 0 <= it < 4
type FewPairs = List<(Label, Label)> where it.size <= 7

// Spreads tuning through the newcomers that are kept, and sees whether it reaches evaluation.
fn connects(newcomers: [Recording], is_held: [Bool]) -> Bool {
  var reached = Set.of([Tie.room("lab"), :wearer("ann")])
  for _ in newcomers {
    for at, newcomer in newcomers {
      if not is_held[at] and newcomer.ties.any(tie => reached.has(tie)) {
        reached.extend(newcomer.ties)
      }
    }
  }

  reached.has(:room("hall")) or reached.has(:wearer("bob"))
}

test "the bridges part the two sides, and no fewer would" (pairs: FewPairs, near: Side) {
  newcomers = List.filled_by(pairs.size, at => numbered_sample("{at}", pairs[at].0, pairs[at].1))
  held = bridges_among(newcomers, near)
  expect not connects(newcomers, held)
  for bits in 0..1 << newcomers.size {
    other = List.filled_by(newcomers.size, at => ((bits >> at) & 1) == 1)
    if other.count(flag => flag) < held.count(flag => flag) { expect connects(newcomers, other) }
  }
}
