// Turns a list of textures into an atlas.
import ./atlas { Atlas, Padding, Sprite }
import ./light { Rgb }
import ./mips
import ./patterns
import ./seams
import ./textures { Texture }
import ./tiles { Tile }

pub data SeamFound { name: Text, level: Int }

pub fn build(list: [Texture], padding: Padding) -> Atlas {
  var sprites = List<Sprite>()
  for texture in list {
    sprites.append(checked_sprites(texture, mips.chain(patterns.render(texture))))
  }

  sprites.sort_by(sprite => -sprite.tile.size)
  Atlas(sprites, padding)
}

// Returns every level of a rendered texture, or fails if one has a seam.
fn checked_sprites(texture: Texture, levels: [Tile<Rgb>]) -> List<Sprite> {
  claim if succeeds { seams.find(levels) returned none }
  claim if fails {
    any seams.find(checked) returned some(_) { identical(checked, levels) }
  }

  // The pixels that go on to the atlas are the ones that were checked.
  claim if succeeds { result.size == levels.size }
  claim if succeeds {
    every level, tile in levels { is_sprite_of(result[level], texture.name, level, tile) }
  }

  if seams.find(levels, (x, y) => patterns.color_at(texture, x, y), mips.halve) is some(level) {
    fail SeamFound { name: texture.name, level }
  }

  List.filled_by(levels.size, level => {
    tile = levels[level]
    Sprite {
      name: texture.name,
      level,
      tile: tiles.filled_by(tile.size, (x, y) => tile.rows[y][x].pixel()),
    }
  })
}

spec fn is_sprite_of(sprite: Sprite, name: Text, level: Int, tile: Tile<Rgb>) -> Bool {
  sprite.name == name
    and sprite.level == level
    and sprite.tile.size == tile.size
    and every y in 0..tile.size {
      every x in 0..tile.size { sprite.tile.rows[y][x] == tile.rows[y][x].pixel() }
    }
}
