// The newcomers and what ties them together, made as small as it can be without losing any split.
// Both searches start from here, in these terms:
// - A *node* is a room, wearer or take that neither side has yet. No node may end up on both.
// - A *bundle* is the newcomers that have the same nodes and are tied to the same side, if any. It
//   goes to a side or is held out as one. A `Tangle` is all the bundles, and which have each node.
//
// There are two searches, because they put the same two wishes in opposite orders.
//
// The usual one (usual_search.stet) must hold out the fewest, and only then looks at the targets.
// bridges.stet finds every way to hold out the fewest, exactly. What those leave open is a side for
// each *piece*, which is some bundles that change sides together. A `Trial` (trial.stet) gives each
// piece a side, and the search moves pieces. No move changes how many are held out.
//
// The one for --untangle (untangle_search.stet) must get near the targets, and only then holds out
// as few as it can. Pieces can't express that, so a `Layout` (layout.stet) gives each bundle a side
// or holds it out, and the search moves bundles. It starts from the usual split, and moves whole
// sites at first, by merging their nodes (clusters.stet).
//
// Both measure a split with a `Tally` (tally.stet). Neither is trusted: each only proposes sides,
// which `plan.make_by` follows as far as the rules allow.
import ./recording { Tie }
import ./split { Side, Split }
import ./tally { Load, Tally }
import ./targets { Targets }

// `anchor` is the side that these newcomers are tied to already, if any.
pub data Bundle { nodes: List<Size>, anchor: Side?, load: Load }

pub fn Bundle.can_be_held(self) -> Bool {
  @nodes.size > if @anchor is none { 1 } else { 0 }
}

// `holders` lists the bundles that have each node. `earlier` counts what's already on a side.
pub data Tangle { bundles: List<Bundle>, holders: List<List<Size>>, earlier: Tally }

// Also returns each recording's bundle. It has none unless it's a newcomer that a side could take.
pub fn of_newcomers(split: Split, is_newcomer: [Bool], targets: Targets) -> (Tangle, List<Size?>) {
  var earlier = Tally(split.recordings, targets), node_of = Map<Tie, Size>()
  var singles = List<Bundle>(), indexes = List<Size>()
  for index, recording in split.recordings {
    load = earlier.load_of(recording)
    if split.sides[index] is some(side) { earlier.add(load, side) }
    if not is_newcomer[index] { continue }

    anchors = recording.ties.filter_map(tie => split.side_of(tie))
    if anchors.has(:tuning) and anchors.has(:evaluation) { continue }
    var nodes = List<Size>()
    for tie in recording.ties {
      if split.side_of(tie) is none { nodes.push(node_of.get_or_insert(tie, node_of.size)) }
    }

    singles.push(Bundle { nodes, anchor: anchors.first(), load })
    indexes.push(index)
  }

  (tangle, homes) = gather(singles, needed_nodes(singles, node_of.size), earlier)
  var bundle_of = List<Size?>.filled(split.sides.size, none)
  for at, index in indexes { bundle_of[index] = homes[at] }
  (tangle, bundle_of)
}

// The tangle in which nodes that are given the same number are one. The numbers count up from 0.
pub fn Tangle.merged(self, numbers: [Size]) -> Tangle {
  gather(@bundles, numbers.map(number => some(number)), copy @earlier).0
}

// A bundle's anchor, or else its commonest node.
type Mainstay = anchor(Side) | node(Size)

// Gives a new number to each node that matters. One doesn't if all that have it are tied by
// something else too, as the crops of a take usually are by their room.
fn needed_nodes(bundles: [Bundle], node_count: Size) -> List<Size?> {
  var holder_counts = List.filled(node_count, 0)
  for bundle in bundles {
    for node in bundle.nodes { holder_counts[node] += 1 }
  }

  var is_needed = List.filled(node_count, false)
  var seen_with = List<Mainstay?>.filled(node_count, none)
  for bundle in bundles {
    commonest = bundle.nodes.max_by(node => (holder_counts[node], node)) else continue
    mainstay: Mainstay = if bundle.anchor is some(side) { :anchor(side) } else { :node(commonest) }
    for node in bundle.nodes {
      is_between = seen_with[node] is some(other) and other != mainstay
      if is_between or mainstay == :node(node) { is_needed[node] = true }
      seen_with[node] = mainstay
    }
  }

  var numbers = List<Size?>(), count: Size = 0
  for is_kept in is_needed {
    numbers.push(if is_kept { count } else { none })
    if is_kept { count += 1 }
  }

  numbers
}

// Gives the nodes their new numbers, and joins the parts that are then alike. Also returns the
// bundle that each part went into.
fn gather(parts: [Bundle], numbers: [Size?], take earlier: Tally) -> (Tangle, List<Size>) {
  var bundle_with = Map<(List<Size>, Side?), Size>(), homes = List<Size>()
  var bundles = List<Bundle>(), holders = List<List<Size>>()
  for part in parts {
    var nodes = part.nodes.filter_map(node => numbers[node]).sorted()
    nodes.dedup()
    home = bundle_with.get_or_insert((nodes, part.anchor), bundles.size)
    homes.push(home)
    if home < bundles.size {
      bundles[home].load.add(part.load)
      continue
    }

    for node in nodes {
      holders.grow_to(node + 1, [])
      holders[node].push(home)
    }

    bundles.push(Bundle { ..part, nodes })
  }

  for edit bundle in bundles { bundle.load.compact() }
  (Tangle { bundles, holders, earlier }, homes)
}
