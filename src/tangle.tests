import ./samples { crop_of, sample, tangle_of }

test "recordings of one wearer in one room are one bundle, with their crops" {
  source = sample("a", "yard", "cy")
  (tangle, bundle_of) = tangle_of([
    source,
    crop_of(source, sample("b", "yard", "cy")),
    sample("c", "yard", "cy"),
    sample("d", "attic", "di"),
  ])

  expect bundle_of == [0, 0, 0, 1] and tangle.holders == [[0], [1]]
  expect tangle.bundles[0].load == Load { size: 3, counts: [(0, 3), (1, 3)] }
}

test "a take is kept if nothing else ties its crops" {
  source = sample("a", "yard", "cy")
  crop = crop_of(source, sample("b", "lab", "di"))
  (tangle, _) = tangle_of([source, crop, sample("c", "yard", "cy"), sample("d", "yard", "cy")])
  expect tangle.holders.sorted() == [[0, 1], [0, 2]]
}

test "a tie to one side is an anchor, and ties to both leave nothing to choose" {
  (tangle, bundle_of) =
    tangle_of([sample("a", "lab", "cy"), sample("b", "hall", "cy"), sample("c", "lab", "bob")])
  expect bundle_of == [0, 1, none] and tangle.holders == [[0, 1]]
  expect tangle.bundles.map(bundle => bundle.anchor) == [:tuning, :evaluation]
}
