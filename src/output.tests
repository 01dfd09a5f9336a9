import file_details
import system { FakeDisk, FileKind }
import ./atlas { Atlas }
import ./helpers { picture_of }

with Fs, Disk, FileInfo, FileControl = FakeDisk.new()

// Holds one whole texture, named by its size, since any less isn't an atlas that a save removes.
fn whole_texture(size: Int) -> Atlas {
  picture_of(List.filled_by(size.bit_width(), level => ("a{size}", level, size >> level)), 0)
}

fn atlas_of(size: Int) -> PageSet { PageSet([whole_texture(size)], 0, none) }

fn pages_of(count: Int, size: Int) -> PageSet {
  PageSet(List.filled_by(count, number => whole_texture(size << number)), 0, 128)
}

// Returns the name and the bytes of each picture.
fn files_of(page_set: PageSet) -> List<(Text, List<u8>)> {
  List.filled_by(page_set.pictures.size, number => {
    var bytes = List<u8>()
    page_set.pictures[number].write_ppm(piece => bytes.extend(piece))
    (if page_set.max_size is none { "atlas.ppm" } else { "atlas-{number}.ppm" }, bytes)
  })
}

fn has_file(name: Str, bytes: [u8]) -> Bool {
  io.exists("out/{name}") and io.read("out/{name}") == bytes
}

fn has_picture(page_set: PageSet) -> Bool {
  files_of(page_set).all(((name, bytes)) => has_file(name, bytes))
}

fn has_index(page_set: PageSet) -> Bool { has_file("atlas.txt", index.text_of(page_set)) }

// A save spares the user's list. This path leads to no file, so it never gets one refused.
const no_list: Path = "no-such-list"

fn plan_for(page_set: PageSet, folder: Path, list_file: Path) -> Plan {
  Plan { folder, picture_names: files_of(page_set).map(file => file.0), list_file }
}

fn save_in(folder: Path, page_set: PageSet) { save(page_set, plan_for(page_set, folder, no_list)) }

// Returns everything below a folder, with the bytes of each file and the target of each link.
fn contents_of(path: Path) -> List<(Text, FileKind, List<u8>)> {
  folder = io.Folder.open_to_read(path)
  folder.walk(enter: _ => true).map(entry => {
    bytes = match entry.stat.kind {
      :file => folder.read(entry.name)
      :link => file_details.link_target_in(folder, entry.name)
      else => []
    }

    (entry.name, entry.stat.kind, bytes)
  })
}

fn mode_of(path: Path) -> Int? { file_details.metadata(path, follow: false)?.mode }

// A save that's cut short

// Saves one set over another. Whatever fails, each picture is whole, and any index is theirs.
// Returns whether the save succeeded.
fn check_replacing(break_disk: fn(), mend_disk: fn()) -> Bool {
  (earlier, later) = each(
    (atlas_of(2), atlas_of(4)),
    (pages_of(2, 2), pages_of(3, 4)),
    (pages_of(3, 2), pages_of(1, 4)),
    (atlas_of(2), pages_of(2, 4)),
    (pages_of(2, 2), atlas_of(4)),
  )

  save_in("out", earlier)
  break_disk()
  var is_saved = true
  save_in("out", later) catch _ { is_saved = false }
  mend_disk()

  for (name, bytes) in files_of(later) {
    if files_of(earlier).first_where(file => file.0 == name) is some(file) {
      expect has_file(name, bytes) or has_file(name, file.1)
    } else if io.exists("out/{name}") {
      expect has_file(name, bytes)
    }
  }

  kept = if is_saved or has_picture(later) { later } else { earlier }
  if is_saved or io.exists("out/atlas.txt") { expect has_picture(kept) and has_index(kept) }
  if has_index(later) {
    expect io.list_names("out").count(name => name.ends_with(".ppm")) == later.pictures.size
  }

  save_in("out", later)
  expect has_picture(later) and has_index(later)
  expect not io.exists("out/.atlas-drafts")
  is_saved
}

// The tests below check that this is more than any of their saves makes.
const most_changes = 60

test "a power cut never leaves an index beside the wrong picture" {
  (changes, loss) = (each(0..=most_changes), each(0..10))
  is_saved = check_replacing(() => { Disk.power_loss_after = changes }, () => Disk.restart(loss))
  if changes == most_changes { expect is_saved }
}

test "nor does a disk that fails" {
  changes = each(0..=most_changes)
  is_saved =
    check_replacing(() => { Fs.failing_changes = [changes] }, () => { Fs.failing_changes = [] })
  if changes == most_changes { expect is_saved }
}

test "a disk that fills up at the last page leaves the folder as it was" {
  save_in("out", pages_of(3, 2))
  before = contents_of("out")
  Fs.free_bytes = 10_000
  expect save_in("out", pages_of(3, 16)) fails io.Error {
    path: "out/atlas-2.ppm",
    reason: :full,
    ..,
  }

  expect contents_of("out") == before
}

// Permissions

test "both files keep their permissions, and neither changes if one is read-only" {
  save_in("out", atlas_of(2))
  usual = mode_of("out/atlas.ppm") else panic("it was saved")
  modes = [usual, 0o600, 0o640, 0o664, 0o666, 0o400, 0o444]
  (picture_mode, index_mode) = (each(modes), each(modes))
  file_details.chmod("out/atlas.ppm", picture_mode)
  file_details.chmod("out/atlas.txt", index_mode)

  if (picture_mode & index_mode & 0o200) != 0 {
    save_in("out", atlas_of(4))
    expect has_picture(atlas_of(4)) and has_index(atlas_of(4))
  } else {
    expect save_in("out", atlas_of(4)) fails io.Error { reason: :denied, .. }
    expect has_picture(atlas_of(2)) and has_index(atlas_of(2))
  }

  expect mode_of("out/atlas.ppm") == picture_mode and mode_of("out/atlas.txt") == index_mode
}

test "each page keeps its permissions, and nothing changes if one is read-only" {
  (number, mode) = (each(0..3), each(0o600, 0o664, 0o444))
  save_in("out", pages_of(3, 2))
  file_details.chmod("out/atlas-{number}.ppm", mode)
  before = contents_of("out")

  if mode == 0o444 {
    expect save_in("out", pages_of(3, 4)) fails io.Error { reason: :denied, .. }
    expect contents_of("out") == before
  } else {
    save_in("out", pages_of(3, 4))
    expect has_picture(pages_of(3, 4)) and has_index(pages_of(3, 4))
  }

  expect mode_of("out/atlas-{number}.ppm") == mode
}

test "a file that can be written but not read is replaced, and survives a power cut" {
  save_in("out", pages_of(2, 2))
  name = each("atlas.txt", "atlas-1.ppm")
  file_details.chmod("out/{name}", 0o200)
  save_in("out", pages_of(2, 4))
  Disk.restart(each(0..10))
  expect mode_of("out/{name}") == 0o200
  file_details.chmod("out/{name}", 0o600)
  expect has_picture(pages_of(2, 4)) and has_index(pages_of(2, 4))
}

test "a picture that can't be replaced keeps its index" {
  save_in("out", atlas_of(2))
  Fs.denied = ["out/atlas.ppm"]
  expect save_in("out", atlas_of(4)) fails io.Error { reason: :denied, .. }
  expect has_index(atlas_of(2))
}

// Links

// What a save may find under the name of one of its two files.
type Found = nothing | file | link_to_older | hard_link_to_older | link_to_other | broken_link

fn leave(found: Found, name: Literal, other_name: Path) {
  match found {
    :nothing => {}
    :file => io.copy_file("out/v1/{name}", "out/{name}")
    :link_to_older => file_details.make_symlink("v1/{name}", "out/{name}")
    :hard_link_to_older => file_details.make_hard_link("out/v1/{name}", "out/{name}")
    :link_to_other => file_details.make_symlink(other_name, "out/{name}")
    :broken_link => file_details.make_symlink("v1/gone-{name}", "out/{name}")
  }
}

test "whatever is in the folder, a save changes no other atlas, and only a link can stop it" {
  (as_picture, as_index) = (each(Found.all), each(Found.all))
  save_in("out/v1", atlas_of(2))
  leave(as_picture, "atlas.ppm", "atlas.txt")
  leave(as_index, "atlas.txt", "atlas.ppm")
  older = contents_of("out/v1")

  var is_saved = true
  save_in("out", atlas_of(4)) catch io.Error { reason: :link, .. } { is_saved = false }

  expect contents_of("out/v1") == older
  if is_saved {
    expect has_picture(atlas_of(4)) and has_index(atlas_of(4))
  } else {
    expect [as_picture, as_index].any(
      found => found is :link_to_older | :link_to_other | :broken_link
    )
    if as_picture is :file | :hard_link_to_older { expect has_picture(atlas_of(2)) }
    if as_index is :file | :hard_link_to_older { expect has_index(atlas_of(2)) }
  }
}

test "nothing changes if a later page is a link" {
  save_in("out", pages_of(2, 2))
  file_details.make_symlink("atlas-0.ppm", "out/atlas-2.ppm")
  before = contents_of("out")
  expect save_in("out", pages_of(3, 4)) fails io.Error { reason: :link, .. }
  expect contents_of("out") == before
}

// Stale pictures

test "a save removes the old index's pictures that it doesn't need, and no other file" {
  sets = [atlas_of(2), pages_of(1, 2), pages_of(2, 2), pages_of(3, 2)]
  (earlier, later) = (each(sets), each(sets))
  save_in("out", earlier)
  own = ["atlas-00.ppm", "atlas-3.ppm", "atlas-7.ppm", "notes"]
  for name in own { io.save("out/{name}", "mine") }

  save_in("out", later)
  expect io.list_names("out")
    == (files_of(later).map(file => file.0) + ["atlas.txt"] + own.map(name => copy name)).sorted()
  expect own.all(name => has_file(name, "mine"))
}

test "an index that's missing or can't be understood describes nothing" {
  save_in("out", pages_of(2, 2))
  match each(0..4) {
    0 => io.remove("out/atlas.txt")
    1 => io.save("out/atlas.txt", "pages 2 0\n")
    2 => io.save("out/atlas.txt", concat([index.text_of(pages_of(2, 2)), [0xff]]))
    else => file_details.chmod("out/atlas.txt", 0o200)
  }

  save_in("out", atlas_of(4))
  expect has_picture(atlas_of(4)) and has_picture(pages_of(2, 2))
}

test "a stale page that's already gone doesn't stop a save" {
  save_in("out", pages_of(3, 2))
  io.remove("out/atlas-1.ppm")
  save_in("out", atlas_of(4))
  expect io.list_names("out") == ["atlas.ppm", "atlas.txt"]
}

test "nothing changes if a stale picture is read-only, a link or the list" {
  earlier = each(atlas_of(2), pages_of(3, 2))
  save_in("out", earlier)
  stale: Path = "out/{files_of(earlier)[earlier.pictures.size - 1].0}"
  before = contents_of("out")

  expect save(pages_of(1, 4), plan_for(pages_of(1, 4), "out", stale)) fails ListAtRisk.removed
  file_details.chmod(stale, 0o444)
  expect save_in("out", pages_of(1, 4)) fails io.Error { reason: :denied, .. }
  expect contents_of("out") == before

  io.remove(stale)
  file_details.make_symlink("atlas.txt", stale)
  with_link = contents_of("out")
  expect save_in("out", pages_of(1, 4)) fails io.Error { reason: :link, .. }
  expect contents_of("out") == with_link
}

// Protecting the list

type Naming = direct | roundabout | link | linked_folder | hard_link

// Returns one of the paths that lead to a file.
fn path_to(file: Str, naming: Naming) -> Path {
  match naming {
    :direct | :roundabout => {}
    :link => file_details.make_symlink(system.any_path(file), "alias")
    :linked_folder => file_details.make_symlink(".", "alias")
    :hard_link => file_details.make_hard_link(system.any_path(file), "alias")
  }

  system.any_path(match naming {
    :direct => file
    :roundabout => "./out/../{file}"
    :link | :hard_link => "alias"
    :linked_folder => "alias/{file}"
  })
}

// Makes the two calls that a run does, and returns false if it's refused for the list's sake.
fn save_unless_in_the_way(page_set: PageSet, list_file: Path) -> Bool {
  plan = plan_for(page_set, "out", list_file)
  check_before_rendering(plan) catch ListAtRisk(_) { return false }
  save(page_set, plan) catch ListAtRisk(_) { return false }
  true
}

test "wherever the list is and however it's named, it's kept, and only refused if it has to be" {
  earlier = each(atlas_of(2), pages_of(2, 2))
  later = each(atlas_of(2), pages_of(1, 2), pages_of(3, 2))
  save_in("out", earlier)
  place = each(
    "out/{each("atlas.txt", "atlas.ppm", "atlas-0.ppm", "atlas-1.ppm", "atlas-2.ppm", "list")}",
    "out/.atlas-drafts{each("", "/list", "/atlas.txt", "/a/.b/c/list", ".txt", "-old/list")}",
    "out/lists/.atlas-drafts/list",
    ".atlas-drafts/list",
  )

  file = system.any_path(place)
  io.make_folders(system.any_path(place.cut_last('/').0))
  io.save(file, "mine")
  list_file = path_to(place, each(Naming.all))
  before = contents_of(".")

  if save_unless_in_the_way(later, list_file) {
    expect io.exists(file) and io.read(file) == "mine".bytes
    expect has_picture(later) and has_index(later)
  } else {
    expect contents_of(".") == before

    // The same save does away with the file when it isn't the list.
    save_in("out", later)
    expect not io.exists(file) or io.read(file) != "mine".bytes
  }
}

test "a link in the drafts folder, or in its place, is removed without the list that it leads to" {
  io.make_folders("lists")
  io.save("lists/list", "mine")
  io.make_folders("out")
  if each(false, true) {
    file_details.make_symlink(each("../lists", "../lists/list"), "out/.atlas-drafts")
  } else {
    io.make_folders("out/.atlas-drafts")
    file_details.make_symlink(each("../../lists", "../../lists/list"), "out/.atlas-drafts/link")
  }

  expect save_unless_in_the_way(atlas_of(2), "lists/list")
  expect io.read("lists/list") == "mine".bytes
  expect io.list_names("out") == ["atlas.ppm", "atlas.txt"]
}
