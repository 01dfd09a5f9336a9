// Turns a list of textures into an atlas.
import ./atlas { Atlas, Padding, Sprite }
import ./light { Rgb }
import ./mips
import ./patterns
import ./seams
import ./textures { Texture }
import ./tiles { Tile }

pub data SeamFound { name: Text, level: Int }

pub fn build(list: [Texture], padding: Padding) -> Atlas {
  var sprites = List<Sprite>()
  for texture in list {
    sprites.append(checked_sprites(texture, patterns.render(texture)))
  }

  sprites.sort_by(sprite => -sprite.tile.size)
  Atlas(sprites, padding)
}

// Returns every level of a rendered texture, or fails if one has a seam.
fn checked_sprites(texture: Texture, take full: Tile<Rgb>) -> List<Sprite> {
  levels = mips.chain(full)
  if seams.find(levels, (x, y) => patterns.color_at(texture, x, y), mips.halve) is some(level) {
    fail SeamFound { name: texture.name, level }
  }

  List.filled_by(levels.size, level => {
    tile = levels[level]
    Sprite {
      name: texture.name,
      level,
      tile: tiles.filled_by(tile.size, (x, y) => tile.rows[y][x].pixel()),
    }
  })
}
