// The folder that holds an atlas's pictures and their index.
import file_changes
import io
import ./pages { PageSet }

const index_name = "atlas.txt"

// New files wait here until they're all written.
const drafts_name = ".atlas-drafts"

pub fn would_replace(folder: Path, picture_names: [Text], file: Path) -> Bool {
  picture_names.any(name => io.is_same_file(file, "{folder}/{name}"))
    or io.is_same_file(file, "{folder}/{index_name}")
}

// Several files can't be replaced in one step. So the old index goes just before the pictures
// change, and the new one comes last. A save that's cut short may leave no index, but never a wrong
// one.
pub fn save(packed: PageSet, path: Path) {
  // A Folder follows no link, which could lead to a picture that has another index beside it.
  folder = io.Folder.open_or_create(path)
  _lock = folder.lock()

  names = pages.picture_names(packed.pictures.size, packed.max_size)
  check_replaceable(folder, index_name)
  for name in names { check_replaceable(folder, name) }

  folder.remove_tree(drafts_name, durable: false)  // A run that was killed may have left it.
  {
    write_drafts(folder, packed, names)
    publish_drafts(folder, names)
  } catch e {
    folder.remove_tree(drafts_name) catch _ {}  // The first failure is the one to report.
    fail e
  }

  folder.remove(drafts_name, durable: false)
}

// Begins a save and abandons it, so it fails for all that a save refuses, and changes nothing.
fn check_replaceable(folder: io.Folder, name: Str) {
  if folder.stat(name)?.kind == :link { fail folder.error(name, :link) }
  file_changes.with_uncommitted_file_in(folder, name, file_changes.SaveOptions {}, _ => {})
}

fn draft_of(name: Str) -> Text { "{drafts_name}/{name}" }

// Each draft takes the permissions of the file that it will replace. They're all synced together,
// since there may be thousands.
fn write_drafts(folder: io.Folder, packed: PageSet, names: [Text]) {
  folder.make_folders(drafts_name, durable: false)
  folder.stage(index_name, packed.index(), at: draft_of(index_name), durable: false)
  for number, name in names {
    folder.stage_with(name, at: draft_of(name), durable: false, fill: add => {
      packed.pictures[number].write_ppm(add)
    })
  }

  folder.sync_all(names.map(name => draft_of(name)) + [draft_of(index_name)])
}

fn publish_drafts(folder: io.Folder, names: [Text]) {
  folder.remove(index_name)
  for name in names { folder.rename(draft_of(name), name, durable: false) }
  folder.sync()
  folder.rename(draft_of(index_name), index_name)
}
