// Finds the newcomers to hold out. Several may join the two sides only together, as when a new
// wearer records in one tuning room and in ten evaluation rooms. Holding out the one is enough.
import graph
import ./recording { Tie }
import ./split { Side, Split }

const source = 0
const sink = 1

// Each recording is an edge from its entry to its exit. The ties' nodes come after all of those.
fn entry_node(index: Size) -> Int { 2 + 2 * index }
fn exit_node(index: Size) -> Int { 3 + 2 * index }

// Flags the fewest newcomers without which nothing connects the two sides. That's a minimum cut in
// a network where only a newcomer's own edge can be cut. Of equal cuts it takes the one nearest to
// the side `near`, which leaves the newcomers between those cuts to the other side.
pub fn find(split: Split, is_newcomer: [Bool], near: Side) -> List<Bool> {
  first_tie_node = entry_node(is_newcomer.size)
  var tie_nodes = Map<Tie, Int>(), edges = List<(Int, Int)>(), capacities = List<u32>()
  for index, recording in split.recordings {
    if not is_newcomer[index] { continue }
    edges.push((entry_node(index), exit_node(index)))
    capacities.push(1)
    for tie in recording.ties {
      node = match split.side_of(tie) {
        some(side) => if side == near { source } else { sink }
        none => tie_nodes.get_or_insert(tie, first_tie_node + tie_nodes.size)
      }

      edges.extend([(node, entry_node(index)), (exit_node(index), node)])
      capacities.grow_by(2, u32.max_value())
    }
  }

  network = graph.Network.from_edges(first_tie_node + tie_nodes.size, edges)
    else panic("a collection that fits in memory has fewer than 2^30 ties")
  is_reached = network.max_flow(source, sink, capacities).is_source_side
  List.filled_by(is_newcomer.size, index => {
    is_reached[entry_node(index)] and not is_reached[exit_node(index)]
  })
}
