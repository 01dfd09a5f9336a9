import file_details
import system { FakeDisk }
import ./atlas { Sprite }
import ./light { Pixel }
import ./tiles

with Fs, Disk, FileInfo, FileControl = FakeDisk.new()

fn atlas_of(size: Int) -> Atlas {
  tile = tiles.filled_by(size, (_, _) => Pixel { red: 1, green: 2, blue: 3 })
  Atlas([Sprite { name: "a", level: 0, tile }], 0)
}

fn has_picture(packed: Atlas) -> Bool {
  var picture = List<u8>()
  packed.write_ppm(piece => picture.extend(piece))
  io.read("out/atlas.ppm") == picture
}

fn has_index(packed: Atlas) -> Bool {
  io.exists("out/atlas.txt") and io.read_text("out/atlas.txt") == packed.index()
}

// Saves one atlas over another. Whatever fails, the picture is whole, and any index is its own.
fn check_replacing(break_disk: fn(), mend_disk: fn()) {
  (earlier, later) = (atlas_of(2), atlas_of(4))
  save(earlier, "out")
  break_disk()
  var is_saved = true
  save(later, "out") catch _ { is_saved = false }
  mend_disk()

  kept = if is_saved or has_picture(later) { later } else { earlier }
  expect has_picture(kept)
  if is_saved or io.exists("out/atlas.txt") { expect has_index(kept) }

  save(later, "out")
  expect has_picture(later) and has_index(later)
}

test "a power cut never leaves an index beside the wrong picture" {
  (changes, loss) = (each(0..20), each(0..10))
  check_replacing(() => { Disk.power_loss_after = changes }, () => Disk.restart(loss))
}

test "nor does a disk that fails" {
  changes = each(0..20)
  check_replacing(() => { Fs.failing_changes = [changes] }, () => { Fs.failing_changes = [] })
}

test "a picture that can't be replaced keeps its index" {
  save(atlas_of(2), "out")
  Fs.denied = ["out/atlas.ppm"]
  expect save(atlas_of(4), "out") fails io.Error { reason: :denied, .. }
  expect has_index(atlas_of(2))
}

test "links to an older atlas don't leave its index beside a new picture" {
  save(atlas_of(2), "out/v1")
  file_details.make_symlink("v1/atlas.ppm", "out/atlas.ppm")
  file_details.make_symlink("v1/atlas.txt", "out/atlas.txt")
  save(atlas_of(4), "out") catch _ {}

  is_new_picture = io.read("out/v1/atlas.ppm").starts_with("P6\n4 4\n")
  expect io.read_text("out/v1/atlas.txt") == atlas_of(if is_new_picture { 4 } else { 2 }).index()
}
