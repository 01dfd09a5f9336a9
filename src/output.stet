// The folder that holds an atlas's picture and its index.
import io
import ./atlas { Atlas }

fn picture_path(folder: Path) -> Path { "{folder}/atlas.ppm" }
fn index_path(folder: Path) -> Path { "{folder}/atlas.txt" }

pub fn would_replace(folder: Path, file: Path) -> Bool {
  io.is_same_file(file, picture_path(folder)) or io.is_same_file(file, index_path(folder))
}

// Two files can't be replaced in one step. So the old index goes just before the picture changes,
// and the new one comes last. A save that's cut short may leave no index, but never a wrong one.
pub fn save(packed: Atlas, folder: Path) {
  io.make_folders(folder)
  _lock = io.lock("{folder}/")
  io.save_with(picture_path(folder), add => {
    packed.write_ppm(add)
    io.remove(index_path(folder))
  })

  io.save(index_path(folder), packed.index())
}
