import random
import ./samples { draw_batch, founders, tangle_of }

test "a move leaves a split that the rules allow, and can be undone" (seed: u64) {
  var rng = random.new(seed), recordings = founders()
  draw_batch(edit rng, edit recordings, "new", 20)
  (newcomers, _) = tangle_of(recordings[founders().size..])

  var layout = Layout(newcomers, List.filled(newcomers.holders.size, false))
  for _ in 0..2 * layout.sides.size {
    (before, mark) = (copy layout.sides, layout.mark())
    (index, side) = (rng.below(layout.sides.size), Side.all[rng.below(2)])
    layout.move(index, side)
    expect (layout.sides[index] == side) == (newcomers.bundles[index].anchor != opposite(side))
    if rng.chance(0.3) {
      layout.undo(mark)
      expect layout.sides == before
    }

    afresh = Layout(newcomers, layout.evaluated_nodes())
    expect layout.sides == afresh.sides
    expect layout.held == afresh.held and layout.tally.cost() == afresh.tally.cost()
  }
}
