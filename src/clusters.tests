import ./recording { Recording }
import ./samples { sample }
import ./split { Split }
import ./targets { Targets }

// Each of three sites has two rooms and two wearers, and a visitor from the next site.
fn three_sites() -> Tangle {
  var recordings = List<Recording>()
  for site in 0..3 {
    for at in 0..20 {
      recordings.push(sample("{site}-{at}", "{site}-{at % 2}", "{site}-{at / 10}"))
    }

    recordings.push(sample("visit-{site}", "{site}-0", "{(site + 1) % 3}-0"))
  }

  tangle.of_newcomers(Split(recordings, Set()), recordings.map(_ => true), Targets {}).0
}

test "at some level, each site is one node, and only the visits join them" (seed: u64) {
  var rng = random.new(seed)
  levels = levels_of(three_sites(), List.filled(12, false), edit rng)
  expect levels.any(level => {
    shapes = level.tangle.bundles.map(bundle => (bundle.nodes.size, bundle.load.size))
    shapes.sorted() == [(1, 20), (1, 20), (1, 20), (2, 1), (2, 1), (2, 1)]
  })
}

test "every level can hold the starting split" (seed: u64, start: [Bool; 12]) {
  var rng = random.new(seed)
  for level in levels_of(three_sites(), start, edit rng) {
    expect level.to_nodes(level.to_clusters(start)) == start
  }
}
