// What the tests of several modules share.
import ./atlas { Atlas, Sprite }
import ./lengths { Padding }
import ./light { Pixel }
import ./tiles

// Makes a picture from the name, level and size of each sprite.
pub fn picture_of(levels: [(Text, Int, Int)], padding: Padding) -> Atlas {
  sprites = levels.map(((name, level, size)) => {
    tile = tiles.filled_by(size, (_, _) => Pixel { red: 1, green: 2, blue: 3 })
    Sprite { name, level, tile }
  })

  Atlas(sprites, padding)
}
