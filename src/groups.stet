// Joins related recordings into groups.
import graph
import ./recording { Tie }
import ./split { Side, Split }

// `members` are indexes of recordings. `side` is the one that the group is already tied to, if any.
pub data Group { members: List<Size>, side: Side? }

// Groups the recordings that pass `is_included`, in order of their first members. The others
// connect nothing.
pub fn find(split: Split, is_included: fn(Size) -> Bool) -> List<Group> {
  var related = graph.UnionFind.new(), first_with = Map<Tie, Size>(), included = List<Size>()
  for index, recording in split.recordings {
    if not is_included(index) { continue }
    included.push(index)
    for tie in recording.ties {
      _ = related.union(index, first_with.get_or_insert(tie, index))
    }
  }

  var by_root = Map<Size, Group>()
  for index in included {
    edit group = by_root.get_or_insert(related.find(index), Group { members: [], side: none })
    group.members.push(index)
    for tie in split.recordings[index].ties { group.side = group.side else split.side_of(tie) }
  }

  by_root.values()
}
