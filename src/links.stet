// The output folder, which has a folder of symbolic links for each side.
import file_details
import io
import system
import ./collection { Problems }
import ./history { History }
import ./split { Side, Split }

// Makes the folders if they're missing. Fails if they hold anything that the history doesn't
// account for, since that's either the user's own or a sign that the history was lost.
pub fn prepare(out: Path, history: History) {
  // All that it changes is to make the output folder, and the sides' folders in it.
  claim never uses files except [files.read, io.Folder.open_or_create, io.Folder.make_folders]
  claim before io.Folder.open_or_create(path) { path == out }
  claim before io.Folder.make_folders(parent, name, _, _) {
    io.Folder.open_or_create returned parent and any side: Side { name == side.name }
  }

  top = io.Folder.open_or_create(out)
  var messages = List<Text>()
  for side in Side.all {
    top.make_folders(side.name)
    for entry in visible_entries(top, side) {
      path = "{out.display()}/{side.name}/{entry.name}"
      if entry.stat.kind is not :link {
        messages.push("{path} isn't a link, so move it elsewhere")
      } else if not history.has_been_on(side, entry.name) {
        remedy = if side == :tuning { "name it with --tuned" } else { "remove the link" }
        messages.push("{path} isn't in the history. Restore split-history.json, or {remedy}")
      }
    }
  }

  if not messages.is_empty() { fail Problems { messages } }
}

// Makes the links match the split. `source` is the absolute path of the folder of recordings.
pub fn update(out: Path, source: Str, split: Split) {
  // All that it changes is to remove links from the sides' folders, and to make links there.
  claim never uses files except [
    files.read,
    io.Folder.open_to_edit,
    io.Folder.remove,
    io.Folder.sync,
    file_details.make_symlink,
  ]

  claim before io.Folder.remove(folder, name, _) {
    file_details.link_target_in(folder, name) returned _
      and any side: Side { is_folder_of(side, folder, out) }
  }

  // Each link that it makes is on its recording's side, and leads to that recording's own folder.
  claim before file_details.make_symlink(target, at) {
    any i, recording in split.recordings {
      split.sides[i] is some(side)
        and at == link_path(out, side, recording.name)
        and any text: Text {
          text == "{source}/{recording.name}" and target == target_path(text)
        }
    }
  }

  // Both sides' stale links are gone before any is made, so stopping partway can't make a leak.
  claim before file_details.make_symlink(_, _) {
    every side: Side { remove_stale(_, side, _) returned _ }
  }

  top = io.Folder.open_to_edit(out)
  missing = Side.all.map(side => remove_stale(top, side, wanted_links(source, split, side)))
  for at, side in Side.all {
    for name, target in missing[at] {
      file_details.make_symlink(target_path(target), link_path(out, side, name))
    }

    top.sync(side.name)
  }
}

// Whether `folder` was opened as this side's folder in `out`.
spec fn is_folder_of(side: Side, folder: io.Folder, out: Path) -> Bool {
  any io.Folder.open_to_edit(path) returned top {
    path == out and io.Folder.subfolder(top, side.name) returned folder
  }
}

fn link_path(out: Path, side: Side, name: Str) -> Path { "{out}/{side.name}/{name}" }

// The recording's name came from listing its folder, and the limits keep the target inside that.
fn target_path(target: Str) -> Path { system.any_path(target) }

// Returns each link's target, by its name.
fn wanted_links(source: Str, split: Split, side: Side) -> Map<Text, Text> {
  // They're exactly the recordings that are planned for the side, each leading to its own folder.
  claim every name: Text { result.has(name) == split.has_named(side, name) }
  claim every name, target in result { target == "{source}/{name}" }

  var links = Map<Text, Text>()
  for index, recording in split.recordings {
    if split.sides[index] == side { links[recording.name] = "{source}/{recording.name}" }
  }

  links
}

// Removes the links that aren't wanted or lead elsewhere, and returns the wanted ones that are left
// to make.
fn remove_stale(top: io.Folder, side: Side, take wanted: Map<Text, Text>) -> Map<Text, Text> {
  claim if succeeds {
    every name, target in result { (old wanted).get(name) == target }
  }

  folder = top.subfolder(side.name)
  for entry in visible_entries(top, side) {
    // This fails for anything but a link, so nothing else is ever removed.
    target = system.decode_file_name(file_details.link_target_in(folder, entry.name))
    if wanted.get(entry.name) == target {
      _ = wanted.swap_remove(entry.name)
    } else {
      folder.remove(entry.name, durable: false)
    }
  }

  folder.sync()
  wanted
}

// File managers leave hidden files behind, and no recording has such a name.
fn visible_entries(top: io.Folder, side: Side) -> List<io.Entry> {
  top.list(side.name).filter(entry => not entry.name.starts_with("."))
}
