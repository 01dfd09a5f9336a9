import file_details
import system { FakeDisk }
import ./atlas { Sprite }
import ./light { Pixel }
import ./tiles

with Fs, Disk, FileInfo, FileControl = FakeDisk.new()

fn atlas_of(size: Int) -> Atlas {
  tile = tiles.filled_by(size, (_, _) => Pixel { red: 1, green: 2, blue: 3 })
  Atlas([Sprite { name: "a", level: 0, tile }], 0)
}

fn has_picture(packed: Atlas) -> Bool {
  var picture = List<u8>()
  packed.write_ppm(piece => picture.extend(piece))
  io.read("out/atlas.ppm") == picture
}

fn has_index(packed: Atlas) -> Bool {
  io.exists("out/atlas.txt") and io.read_text("out/atlas.txt") == packed.index()
}

// Saves one atlas over another. Whatever fails, the picture is whole, and any index is its own.
fn check_replacing(break_disk: fn(), mend_disk: fn()) {
  (earlier, later) = (atlas_of(2), atlas_of(4))
  save(earlier, "out")
  break_disk()
  var is_saved = true
  save(later, "out") catch _ { is_saved = false }
  mend_disk()

  kept = if is_saved or has_picture(later) { later } else { earlier }
  expect has_picture(kept)
  if is_saved or io.exists("out/atlas.txt") { expect has_index(kept) }

  save(later, "out")
  expect has_picture(later) and has_index(later)
}

test "a power cut never leaves an index beside the wrong picture" {
  (changes, loss) = (each(0..20), each(0..10))
  check_replacing(() => { Disk.power_loss_after = changes }, () => Disk.restart(loss))
}

test "nor does a disk that fails" {
  changes = each(0..20)
  check_replacing(() => { Fs.failing_changes = [changes] }, () => { Fs.failing_changes = [] })
}

test "a picture that can't be replaced keeps its index" {
  save(atlas_of(2), "out")
  Fs.denied = ["out/atlas.ppm"]
  expect save(atlas_of(4), "out") fails io.Error { reason: :denied, .. }
  expect has_index(atlas_of(2))
}

test "links to an older atlas don't leave its index beside a new picture" {
  save(atlas_of(2), "out/v1")
  file_details.make_symlink("v1/atlas.ppm", "out/atlas.ppm")
  file_details.make_symlink("v1/atlas.txt", "out/atlas.txt")
  save(atlas_of(4), "out") catch _ {}

  is_new_picture = io.read("out/v1/atlas.ppm").starts_with("P6\n4 4\n")
  expect io.read_text("out/v1/atlas.txt") == atlas_of(if is_new_picture { 4 } else { 2 }).index()
}

// What a save may find under the name of one of its two files.
type Found = nothing | file | link_to_older | hard_link_to_older | link_to_other | broken_link

fn leave(found: Found, name: Literal, other_name: Path) {
  match found {
    :nothing => {}
    :file => io.copy_file("out/v1/{name}", "out/{name}")
    :link_to_older => file_details.make_symlink("v1/{name}", "out/{name}")
    :hard_link_to_older => file_details.make_hard_link("out/v1/{name}", "out/{name}")
    :link_to_other => file_details.make_symlink(other_name, "out/{name}")
    :broken_link => file_details.make_symlink("v1/gone-{name}", "out/{name}")
  }
}

fn files_in(folder: Path) -> List<(Text, List<u8>)> {
  io.list_names(folder).map(name => (name, io.read("{folder}/{name}")))
}

test "whatever is in the folder, a save changes no other atlas, and only a link can stop it" {
  (picture, index) = (each(Found.all), each(Found.all))
  save(atlas_of(2), "out/v1")
  leave(picture, "atlas.ppm", "atlas.txt")
  leave(index, "atlas.txt", "atlas.ppm")
  older = files_in("out/v1")

  var is_saved = true
  save(atlas_of(4), "out") catch io.Error { reason: :link, .. } { is_saved = false }

  expect files_in("out/v1") == older
  if is_saved {
    expect has_picture(atlas_of(4)) and has_index(atlas_of(4))
  } else {
    expect [picture, index].any(found => found is :link_to_older | :link_to_other | :broken_link)
    if picture is :file | :hard_link_to_older { expect has_picture(atlas_of(2)) }
    if index is :file | :hard_link_to_older { expect has_index(atlas_of(2)) }
  }
}

fn mode_of(path: Path) -> Int? { file_details.metadata(path, follow: false)?.mode }

test "a private index stays private" {
  save(atlas_of(2), "out")
  file_details.chmod("out/atlas.txt", 0o600)
  save(atlas_of(4), "out")
  expect mode_of("out/atlas.txt") == 0o600
}

test "both files keep their permissions, and neither changes if one is read-only" {
  modes = [0o600, 0o640, 0o664, 0o666, 0o400, 0o444]
  (picture_mode, index_mode) = (each(modes), each(modes))
  save(atlas_of(2), "out")
  file_details.chmod("out/atlas.ppm", picture_mode)
  file_details.chmod("out/atlas.txt", index_mode)

  if (picture_mode & index_mode & 0o200) != 0 {
    save(atlas_of(4), "out")
    expect has_picture(atlas_of(4)) and has_index(atlas_of(4))
  } else {
    expect save(atlas_of(4), "out") fails io.Error { reason: :denied, .. }
    expect has_picture(atlas_of(2)) and has_index(atlas_of(2))
  }

  expect mode_of("out/atlas.ppm") == picture_mode and mode_of("out/atlas.txt") == index_mode
}
