// The folder that holds an atlas's picture and its index.
import io
import ./atlas { Atlas }

const picture_name = "atlas.ppm"
const index_name = "atlas.txt"

pub fn would_replace(folder: Path, file: Path) -> Bool {
  io.is_same_file(file, "{folder}/{picture_name}") or io.is_same_file(file, "{folder}/{index_name}")
}

// Two files can't be replaced in one step. So the old index goes just before the picture changes,
// and the new one comes last. A save that's cut short may leave no index, but never a wrong one.
pub fn save(packed: Atlas, path: Path) {
  // A Folder follows no link, which could lead to a picture that has another index beside it.
  folder = io.Folder.open_or_create(path)
  _lock = folder.lock()

  // The index's save begins first, while the old one is still there to take permissions from.
  folder.save_with(index_name, fill: add_to_index => {
    add_to_index(packed.index())
    folder.save_with(picture_name, fill: add_to_picture => {
      packed.write_ppm(add_to_picture)
      folder.remove(index_name)
    })
  })
}
