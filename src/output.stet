// The folder that holds an atlas's pictures and their index.
import file_changes
import io
import ./index
import ./pages { PageSet }

const index_name = "atlas.txt"

// New files wait here until they're all written.
const drafts_name = ".atlas-drafts"

// Where a run will save its pictures, and the list that it has to spare.
pub data Plan { folder: Path, picture_names: List<Text>, list_file: Path }

// If the folder and the disk work, only the two checks below stop a save. They fail with this for
// the list's sake, and with an io.Error for a file that can't be replaced or removed.
pub table ListAtRisk | message: Str {
  replaced           | "the atlas would replace the list of textures"
  removed            | "saving the atlas would remove the list of textures"
}

// Refuses a save if a file that it would write is the list, or a link.
pub fn check_before_rendering(plan: Plan) {
  if io.stat(plan.folder)?.kind != :folder { return }
  folder = io.Folder.open_to_read(plan.folder)
  names = [index_name] + plan.picture_names
  if is_one_of(folder, names, plan.list_file) { fail ListAtRisk.replaced }
  for name in names { refuse_link(folder, name) }
}

// Refuses a save that would remove the list, or replace or remove a link or a file that the user
// may not write. Otherwise it returns the old pictures to remove. This needs the lock, since
// another run may have saved while this one was rendering.
fn check_under_lock(folder: io.Folder, plan: Plan) -> List<Text> {
  check_replaceable(folder, index_name)
  stale = stale_pictures(read_index(folder), plan.picture_names)
  if is_one_of(folder, stale, plan.list_file) { fail ListAtRisk.removed }
  if is_among_drafts(folder, plan.list_file) { fail ListAtRisk.removed }
  for name in plan.picture_names + stale { check_replaceable(folder, name) }
  stale
}

pub fn save(page_set: PageSet, plan: Plan) {
  proved require plan.picture_names
    == pages.picture_names(page_set.pictures.size, page_set.max_size)

  // Of the user's files, it only removes the index, and the pictures that only the old one
  // described.
  claim before io.Folder.remove(_, name, _) {
    name == index_name or name == drafts_name or any read_index returned text {
      index.pictures_in(text).has(name) and not plan.picture_names.has(name)
    }
  }

  claim before io.Folder.remove_tree(_, name, _) {
    name == drafts_name and is_among_drafts(file: plan.list_file) returned false
  }

  // A Folder follows no link, which could lead to a picture that has another index beside it.
  folder = io.Folder.open_or_create(plan.folder)
  _lock = folder.lock()
  stale = check_under_lock(folder, plan)
  replace_files(folder, page_set, plan.picture_names, stale)
}

// An index that's missing, or that this user can't read as text, describes nothing.
fn read_index(folder: io.Folder) -> Text {
  folder.read_text(index_name) catch io.Error { reason: :missing | :not_utf8 | :denied, .. } { "" }
}

fn stale_pictures(old_index: Str, new_names: [Text]) -> List<Text> {
  claim every name: Text {
    result.has(name) == (index.pictures_in(old_index).has(name) and not new_names.has(name))
  }

  kept = Set.of(new_names)
  index.pictures_in(old_index).filter(name => not kept.has(name))
}

// Goes by the file's identity, since it may have been named in any way. `io.is_same_file` would
// follow a link in the folder, and be denied if that led outside.
fn is_one_of(folder: io.Folder, names: [Text], file: Path) -> Bool {
  wanted = io.stat(file) else return false
  names.any(name => folder.stat(name) is some(found) and found.is_same_file(wanted))
}

// Like removing the drafts, this follows no link among them.
fn is_among_drafts(folder: io.Folder, file: Path) -> Bool {
  drafts = folder.stat(drafts_name) else return false
  wanted = io.stat(file) else return false
  if drafts.kind != :folder { return drafts.is_same_file(wanted) }
  folder.walk(drafts_name, _ => true).any(entry => entry.stat.is_same_file(wanted))
}

// Begins a save and abandons it, so it fails for all that a save refuses, and changes nothing.
fn check_replaceable(folder: io.Folder, name: Str) {
  refuse_link(folder, name)
  file_changes.with_uncommitted_file_in(folder, name, file_changes.SaveOptions {}, _ => {})
}

fn refuse_link(folder: io.Folder, name: Str) {
  if folder.stat(name)?.kind == :link { fail folder.error(name, :link) }
}

fn replace_files(folder: io.Folder, page_set: PageSet, names: [Text], stale: [Text]) {
  folder.remove_tree(drafts_name, durable: false)  // A run that was killed may have left it.
  {
    write_drafts(folder, page_set, names)
    publish_drafts(folder, names, stale)
  } catch e {
    folder.remove_tree(drafts_name) catch _ {}  // The first failure is the one to report.
    fail e
  }

  folder.remove(drafts_name, durable: false)
}

fn draft_of(name: Str) -> Text { "{drafts_name}/{name}" }

// The drafts are synced together, since there may be thousands.
fn write_drafts(folder: io.Folder, page_set: PageSet, names: [Text]) {
  folder.make_folders(drafts_name, durable: false)
  write_draft(folder, index_name, add => add(index.text_of(page_set)))
  for number, name in names {
    write_draft(folder, name, add => page_set.pictures[number].write_ppm(add))
  }

  file_changes.sync_reachable(folder, names.map(name => draft_of(name)) + [draft_of(index_name)])
}

// A draft takes the permissions of the file that it will replace. If that can't be read, the draft
// can't be opened again for a sync, so it's synced now.
fn write_draft(folder: io.Folder, name: Str, fill: fn(fn([u8]) fails io.Error) fails io.Error) {
  folder.stage_with(
    name,
    at: draft_of(name),
    durable: is_unreadable(folder, name),
    fill: fill,
  ) catch e {
    fail folder.error(name, e.reason)
  }
}

fn is_unreadable(folder: io.Folder, name: Str) -> Bool {
  _ = folder.open(name) catch e { return e.reason is not :missing }
  false
}

// Several files can't be replaced in one step. So the old index goes just before the pictures
// change, and the new one comes last. A save that's cut short may leave no index, but never a wrong
// one.
fn publish_drafts(folder: io.Folder, names: [Text], stale: [Text]) {
  folder.remove(index_name)
  for name in stale { folder.remove(name, durable: false) }
  for name in names { folder.rename(draft_of(name), name, durable: false) }
  folder.sync()
  folder.rename(draft_of(index_name), index_name)
}
