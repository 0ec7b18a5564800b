// Joins related recordings into groups.
import graph
import ./recording { Tie }
import ./split { Side, Split }

// `members` are indexes of recordings. Related ones never straddle a split, so they have one side.
pub data Group { members: List<Size>, side: Side }

// Groups the placed recordings, in order of their first members. The others connect nothing.
pub fn find(split: Split) -> List<Group> {
  var related = graph.UnionFind.new(), first_with = Map<Tie, Size>()
  for index, recording in split.recordings {
    if split.sides[index] is none { continue }
    for tie in recording.ties {
      _ = related.union(index, first_with.get_or_insert(tie, index))
    }
  }

  var by_root = Map<Size, Group>()
  for index, placement in split.sides {
    side = placement else continue
    by_root.get_or_insert(related.find(index), Group { members: [], side }).members.push(index)
  }

  by_root.values()
}
