// Finds every way to hold out the fewest newcomers. Several may join the two sides only together,
// as when a new wearer records in one tuning room and in ten evaluation rooms. Holding out the one
// is enough. And if each side visits a new site once, either visit will do.
import graph
import ./split { Side }
import ./tangle { Tangle }

// Bundles that change sides together. It lists those that are placed if it goes to each side. A
// group that's tied to neither side has the same ones for both. A site that both sides visit has
// itself and that side's visit, since the other visit is then held out.
// If one piece can only be evaluated along with another, that other one has a lower `position`.
pub data Piece { for_tuning: List<Size> = [], for_evaluation: List<Size> = [], position: Int }

pub fn Piece.bundles_for(self, side: Side) -> edit List<Size> {
  if side == :tuning { @for_tuning } else { @for_evaluation }
}

// `settled` has the side of each bundle that's placed the same way in every such split. To get one,
// give each piece a side, so that no node is on both.
pub data Ways { settled: List<Side?>, pieces: List<Piece> }

// Returns the side of each bundle, given that of each piece.
pub fn Ways.sides_for(self, chosen: [Side]) -> List<Side?> {
  var sides = copy @settled
  for at, side in chosen {
    for bundle in @pieces[at].bundles_for(side) { sides[bundle] = side }
  }

  sides
}

const source = 0
const sink = 1

// In the flow network, each bundle is an edge from its entry vertex to its exit vertex. After all
// of those, there's a vertex for each of the tangle's nodes.
fn entry_vertex(index: Size) -> Int { 2 + 2 * index }
fn exit_vertex(index: Size) -> Int { 3 + 2 * index }

// The fewest newcomers that part the sides are a minimum cut in a network where only a bundle's own
// edge can be cut. Tuning is the source's side, so a bundle is in tuning if its exit is, and in
// evaluation if its entry is. A cut is a minimum one just when no edge that a maximum flow leaves
// room on leads out of tuning. So the pieces are the strongly connected components of those edges.
pub fn find(tangle: Tangle) -> Ways {
  room_left = residual_graph(tangle)
  vertex_count = room_left.node_count
  is_tuning = room_left.descendants(List.filled_by(vertex_count, vertex => vertex == source))
  is_evaluation = room_left.ancestors(List.filled_by(vertex_count, vertex => vertex == sink))
  components = room_left.strongly_connected_components()
  var settled = List<Side?>.filled(tangle.bundles.size, none), pieces = Map<Int, Piece>()
  for index in 0..tangle.bundles.size {
    for side in Side.all {
      vertex = if side == :tuning { exit_vertex(index) } else { entry_vertex(index) }
      if not is_tuning[vertex] and not is_evaluation[vertex] {
        position = Int(components.labels[vertex])
        pieces.get_or_insert(position, Piece { position }).bundles_for(side).push(index)
      } else if is_tuning[vertex] == (side == :tuning) {
        settled[index] = side
      }
    }
  }

  Ways { settled, pieces: pieces.values() }
}

// The edges along which more could be sent, or some sent back, after a maximum flow.
fn residual_graph(tangle: Tangle) -> graph.Graph {
  first_node_vertex = entry_vertex(tangle.bundles.size)
  var edges = List<(Int, Int)>(), capacities = List<u32>()
  for index, bundle in tangle.bundles {
    edges.push((entry_vertex(index), exit_vertex(index)))
    capacities.push(u32(bundle.load.size))
    var neighbors = bundle.nodes.map(node => first_node_vertex + node)
    if bundle.anchor is some(side) {
      neighbors.push(if side == :tuning { source } else { sink })
    }

    for vertex in neighbors {
      edges.extend([(vertex, entry_vertex(index)), (exit_vertex(index), vertex)])
      capacities.grow_by(2, u32.max_value())
    }
  }

  vertex_count = first_node_vertex + tangle.holders.size
  network = graph.Network.from_edges(vertex_count, edges) else panic(too_large)
  var open = List<(Int, Int)>()
  for at, flow in network.max_flow(source, sink, capacities).edge_flows {
    (from, to) = edges[at]
    if flow < capacities[at] { open.push((from, to)) }
    if flow > 0 { open.push((to, from)) }
  }

  graph.Graph.from_edges(vertex_count, open) else panic(too_large)
}

const too_large = "a collection that fits in memory has fewer than 2^30 ties"
