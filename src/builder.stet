// Turns textures into an atlas, or into the pages of one.
import ./atlas { Atlas, Entry, Sprite }
import ./light { Rgb }
import ./mips
import ./pages { PageSet }
import ./patterns
import ./seams
import ./sizing { Sizing }
import ./textures { Texture }
import ./tiles { Tile }

pub data SeamFound { name: Text, level: Int }

pub fn SeamFound.message(self) -> Text {
  "'{@name}' has a seam at level {@level}, so nothing was saved"
}

// Builds a picture for each page's textures, as `paging.split` returned them.
pub fn build_pages(textures_by_page: [List<Texture>], sizing: Sizing) -> PageSet {
  require sizing.max_size is not none or textures_by_page.size == 1

  claim if fails { build failed _ }
  claim if succeeds {
    result.padding == sizing.padding and result.max_size == sizing.max_size
  }

  claim if succeeds { result.pictures.size == textures_by_page.size }
  claim if succeeds {
    every picture in result.pictures {
      sizing.rounding.allows(picture.width) and sizing.rounding.allows(picture.height)
    }
  }

  claim if succeeds {
    every page, textures in textures_by_page {
      any build(given) returned picture {
        given == textures and identical(picture, result.pictures[page])
      }
    }
  }

  var pictures = List<Atlas>()
  for textures in textures_by_page { pictures.push(build(textures, sizing)) }
  PageSet(pictures, sizing.padding, sizing.max_size)
}

// Builds one picture: the whole atlas, or a page.
pub fn build(textures: [Texture], sizing: Sizing) -> Atlas {
  claim if succeeds {
    result.padding == sizing.padding and result.is_within(sizing.max_size)
  }

  claim if succeeds {
    sizing.rounding.allows(result.width) and sizing.rounding.allows(result.height)
  }

  // Nothing but the seam check can refuse them.
  claim if fails { checked_sprites failed _ }

  // Every level of every texture passed the seam check, and is in the picture where an entry says.
  claim if succeeds {
    every texture in textures { checked_sprites(texture, levels_of(texture)) returned _ }
  }

  claim if succeeds {
    every texture in textures {
      every level, tile in levels_of(texture) {
        any entry in result.entries { holds(result, entry, texture.name, level, tile) }
      }
    }
  }

  // There are no other entries.
  claim if succeeds {
    result.entries.size == textures.sum(texture => levels_of(texture).size)
  }

  var sprites = List<Sprite>()
  for at, texture in textures {
    invariant every done in textures[..at] {
      every level, tile in levels_of(done) {
        any sprite in sprites { is_sprite_of(sprite, done.name, level, tile) }
      }
    }

    sprites.append(checked_sprites(texture, levels_of(texture)))
  }

  sprites.sort_by(sprite => -sprite.tile.size)
  Atlas(sprites, sizing)
}

fn levels_of(texture: Texture) -> List<Tile<Rgb>> {
  claim identical(result, mips.chain(patterns.render(texture)))

  mips.chain(patterns.render(texture))
}

// Returns every level of a rendered texture, or fails if one has a seam.
fn checked_sprites(texture: Texture, levels: [Tile<Rgb>]) -> List<Sprite> {
  claim if succeeds { seams.find(levels) returned none }
  claim if fails {
    any seams.find(checked) returned some(_) { identical(checked, levels) }
  }

  // The pixels that go on to the atlas are the ones that were checked.
  claim if succeeds { result.size == levels.size }
  claim if succeeds {
    every level, tile in levels { is_sprite_of(result[level], texture.name, level, tile) }
  }

  if seams.find(levels, (x, y) => patterns.color_at(texture, x, y), mips.halve) is some(level) {
    fail SeamFound { name: texture.name, level }
  }

  List.filled_by(levels.size, level => {
    tile = levels[level]
    Sprite {
      name: texture.name,
      level,
      tile: tiles.filled_by(tile.size, (x, y) => tile.rows[y][x].pixel()),
    }
  })
}

spec fn is_sprite_of(sprite: Sprite, name: Text, level: Int, tile: Tile<Rgb>) -> Bool {
  sprite.name == name
    and sprite.level == level
    and sprite.tile.size == tile.size
    and every y in 0..tile.size {
      every x in 0..tile.size { sprite.tile.rows[y][x] == tile.rows[y][x].pixel() }
    }
}

spec fn holds(picture: Atlas, entry: Entry, name: Text, level: Int, tile: Tile<Rgb>) -> Bool {
  entry.name == name
    and entry.level == level
    and entry.size == tile.size
    and every y in entry.y - picture.padding..entry.y + entry.size + picture.padding {
      every x in entry.x - picture.padding..entry.x + entry.size + picture.padding {
        picture.rows[y][x] == tile.repeated(x - entry.x, y - entry.y).pixel()
      }
    }
}
