// Finds what connects a recording to a side, so that a hold-out can be explained.
import ./history { History }
import ./recording { Recording, Tie }
import ./split { Side, Split }

// `earlier` is one that an earlier build placed, and `former` is a tuning recording that has since
// been removed or has lost the tie. A connection goes on through a `newcomer`, and ends at an
// `arrival`, which is a newcomer with no chain to an earlier recording.
pub type Standing = earlier | former | newcomer | arrival

// One step of a connection: the tie is shared with the recording of this name.
pub data Hop { tie: Tie, name: Text, standing: Standing }

// The last hop of the shortest way from a side to a tie. If that's through a newcomer, `onward` is
// the newcomer's tie that's one hop closer.
data Route { hop: Hop, length: Int, onward: Tie? = none }

pub type Connections { routes: Map<Tie, Route>, first_arrival_with: Map<Tie, Text> }

// Searches outward from what earlier builds placed on this side, through the newcomers that join
// it.
pub fn Connections.new(split: Split, history: History, side: Side) -> Connections {
  var routes = Map<Tie, Route>(), newcomers_with = Map<Tie, List<Size>>()
  for index, recording in split.recordings {
    if split.sides[index] != side { continue }
    for tie in recording.ties {
      if history.is_newcomer(recording.name) {
        newcomers_with.get_or_insert(tie, []).push(index)
      } else if not routes.has(tie) {
        routes[tie] = Route {
          hop: Hop { tie, name: recording.name, standing: :earlier },
          length: 1,
        }
      }
    }
  }

  if side == :tuning {
    for name, ties in history.tuning {
      for tie in ties {
        if not routes.has(tie) {
          routes[tie] = Route { hop: Hop { tie, name, standing: :former }, length: 1 }
        }
      }
    }
  }

  var waiting = Deque<Tie>()
  for tie, _ in routes { waiting.push_back(tie) }
  while waiting.pop_front() is some(reached) {
    length = routes[reached].length + 1
    for index in newcomers_with.get(reached) else continue {
      newcomer = split.recordings[index]
      for tie in newcomer.ties {
        if routes.has(tie) { continue }
        hop = Hop { tie, name: newcomer.name, standing: :newcomer }
        routes[tie] = Route { hop, length, onward: reached }
        waiting.push_back(tie)
      }
    }
  }

  var first_arrival_with = Map<Tie, Text>()
  for index, held in split.recordings {
    if split.sides[index] is not none { continue }
    for tie in held.ties {
      if not routes.has(tie) and newcomers_with.get(tie) is some(arrivals) {
        first_arrival_with[tie] = split.recordings[arrivals[0]].name
      }
    }
  }

  Connections { routes, first_arrival_with }
}

// Returns the shortest chain from this held-out recording to one that an earlier build placed on
// the side. If there's none, it's the hop to a newcomer there by the first tie that has one. A
// recording's rooms come before its wearers, and its takes are last.
pub fn Connections.from_recording(self, recording: Recording) -> List<Hop> {
  connected = recording.ties.filter(tie => @routes.has(tie))
  if connected.is_empty() {
    tie = recording.ties.first_where(each => @first_arrival_with.has(each)) else return []
    return [Hop { tie, name: @first_arrival_with[tie], standing: :arrival }]
  }

  var next: Tie? = connected.min_by(tie => @routes[tie].length), hops = List<Hop>()
  while next is some(tie) {
    route = @routes[tie]
    hops.push(route.hop)
    next = route.onward
  }

  hops
}
