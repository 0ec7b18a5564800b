// The output folder, which has a folder of symbolic links for each side.
import file_details
import io
import system
import ./collection { Problems }
import ./history { History }
import ./split { Side, Split }

// Makes the folders if they're missing. Fails if they hold anything that the history doesn't
// account for, since that's either the user's own or a sign that the history was lost.
pub fn prepare(out: Path, history: History) {
  // All that it changes is to make the output folder, and the sides' folders in it.
  claim never uses files except [files.read, io.Folder.open_or_create, io.Folder.make_folders]
  claim before io.Folder.open_or_create(path) { path == out }
  claim before io.Folder.make_folders(parent, name, _, _) {
    io.Folder.open_or_create returned parent and any side: Side { name == side.name }
  }

  top = io.Folder.open_or_create(out)
  var messages = List<Text>()
  for side in Side.all {
    top.make_folders(side.name)
    for entry in visible_entries(top, side) {
      path = "{out.display()}/{side.name}/{entry.name}"
      if entry.stat.kind is not :link {
        messages.push("{path} isn't a link, so move it elsewhere")
      } else if not history.has_been_on(side, entry.name) {
        remedy = if side == :tuning { "name it with --tuned" } else { "remove the link" }
        messages.push("{path} isn't in the history. Restore split-history.json, or {remedy}")
      }
    }
  }

  if not messages.is_empty() { fail Problems { messages } }
}

// Makes the links match the split. `source` is the absolute path of the folder of recordings.
pub fn update(out: Path, source: Str, split: Split) {
  // All that it changes is to remove links from the sides' folders, and to make links there.
  claim never uses files except [
    files.read,
    io.Folder.open_to_edit,
    io.Folder.remove,
    io.Folder.sync,
    file_details.make_symlink,
  ]

  // The folders that the claims below speak of are the ones in `out`.
  claim before io.Folder.open_to_edit(path) { path == out }
  claim before io.Folder.subfolder(parent, _) { io.Folder.open_to_edit returned parent }
  claim before io.Folder.list(parent, _) { io.Folder.open_to_edit returned parent }

  // A link is only removed if it isn't planned, or leads elsewhere.
  claim before io.Folder.remove(folder, name, _) {
    any side: Side {
      is_folder_of(side, folder) and any file_details.link_target_in(parent, link) returned target {
        parent == folder
          and link == name
          and not (split.has_named(side, name) and leads_to(target, source, name))
      }
    }
  }

  // Each link that it makes is on its recording's side, and leads to that recording's own folder.
  claim before file_details.make_symlink(target, at) {
    any i, recording in split.recordings {
      split.sides[i] is some(side)
        and at == link_path(out, side, recording.name)
        and any text: Text {
          text == "{source}/{recording.name}" and target == target_path(text)
        }
    }
  }

  // Both sides' stale links are gone before any is made, so stopping partway can't make a leak.
  claim before file_details.make_symlink(_, _) {
    every side: Side { has_only_planned(side, source, split) }
  }

  // Nor can a power cut bring one back.
  claim before file_details.make_symlink(_, _) {
    after io.Folder.remove(folder, _, _) returned _ { io.Folder.sync(folder, "") returned _ }
  }

  // In the end, each side has the links that are planned for it, and no others.
  claim if succeeds {
    every side: Side { has_only_planned(side, source, split) }
  }

  claim if succeeds {
    every side: Side {
      every name: Text {
        if split.has_named(side, name) {
          was_made(out, side, name) or was_right(side, source, name)
        }
      }
    }
  }

  top = io.Folder.open_to_edit(out)
  for_tuning = remove_stale(top, :tuning, source, split)
  for_evaluation = remove_stale(top, :evaluation, source, split)
  make_links(out, :tuning, for_tuning)
  make_links(out, :evaluation, for_evaluation)
  for side in Side.all { top.sync(side.name) }
}

spec fn is_folder_of(side: Side, folder: io.Folder) -> Bool {
  io.Folder.subfolder(_, side.name) returned folder
}

// Whether a link's target is the folder of the recording with this name.
spec fn leads_to(target: [u8], source: Str, name: Str) -> Bool {
  system.escaped_name(target) == "{source}/{name}".bytes
}

// Whether this side already had a link that led to the recording with this name.
spec fn was_right(side: Side, source: Str, name: Str) -> Bool {
  any file_details.link_target_in(folder, link) returned target {
    is_folder_of(side, folder) and link == name and leads_to(target, source, name)
  }
}

spec fn was_removed(side: Side, name: Str) -> Bool {
  any io.Folder.remove(folder, link, _) returned _ { is_folder_of(side, folder) and link == name }
}

spec fn was_made(out: Path, side: Side, name: Str) -> Bool {
  any file_details.make_symlink(_, at) returned _ { at == link_path(out, side, name) }
}

// Whether all that was found on this side has been removed, apart from hidden files and the links
// that are planned.
spec fn has_only_planned(side: Side, source: Str, split: Split) -> Bool {
  any io.Folder.list(_, listed) returned entries {
    listed == side.name and every entry in entries {
      entry.name.starts_with(".")
        or was_removed(side, entry.name)
        or (split.has_named(side, entry.name) and was_right(side, source, entry.name))
    }
  }
}

fn link_path(out: Path, side: Side, name: Str) -> Path { "{out}/{side.name}/{name}" }

// The recording's name came from listing its folder, and the limits keep the target inside that.
fn target_path(target: Str) -> Path { system.any_path(target) }

// Returns each link's target, by its name.
fn wanted_links(source: Str, split: Split, side: Side) -> Map<Text, Text> {
  // They're exactly the recordings that are planned for the side, each leading to its own folder.
  claim every name: Text { result.has(name) == split.has_named(side, name) }
  claim every name, target in result { target == "{source}/{name}" }

  var links = Map<Text, Text>()
  for index, recording in split.recordings {
    if split.sides[index] == side { links[recording.name] = "{source}/{recording.name}" }
  }

  links
}

// Removes the links that aren't wanted or lead elsewhere, and returns the wanted ones that are left
// to make.
fn remove_stale(top: io.Folder, side: Side, source: Str, split: Split) -> Map<Text, Text> {
  claim if succeeds { has_only_planned(side, source, split) }
  claim if succeeds {
    every name, target in result { split.has_named(side, name) and target == "{source}/{name}" }
  }

  claim if succeeds {
    every name: Text {
      if split.has_named(side, name) { result.has(name) or was_right(side, source, name) }
    }
  }

  folder = top.subfolder(side.name)
  entries = visible_entries(top, side)
  var wanted = wanted_links(source, split, side), kept = Set<Text>()
  for at, entry in entries {
    invariant every name in kept { was_right(side, source, name) }
    invariant every i in 0..at {
      was_removed(side, entries[i].name)
        or (kept.has(entries[i].name) and wanted.has(entries[i].name))
    }

    // This fails for anything but a link, so nothing else is ever removed.
    target = system.decode_file_name(file_details.link_target_in(folder, entry.name))
    if wanted.get(entry.name) == target {
      kept.add(entry.name)
    } else {
      folder.remove(entry.name, durable: false)
    }
  }

  folder.sync()
  wanted.retain((name, _) => not kept.has(name))
  wanted
}

fn make_links(out: Path, side: Side, links: Map<Text, Text>) {
  claim if succeeds {
    every name, _ in links { was_made(out, side, name) }
  }

  for name, target in links {
    file_details.make_symlink(target_path(target), link_path(out, side, name))
  }
}

// File managers leave hidden files behind, and no recording has such a name.
fn visible_entries(top: io.Folder, side: Side) -> List<io.Entry> {
  top.list(side.name).filter(entry => not entry.name.starts_with("."))
}
