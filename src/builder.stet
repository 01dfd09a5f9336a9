// Turns a list of textures into an atlas.
import ./atlas { Atlas, Padding, Sprite }
import ./mips
import ./patterns
import ./textures { Texture }
import ./tiles

pub fn build(list: [Texture], padding: Padding) -> Atlas {
  var sprites = List<Sprite>()
  for texture in list {
    levels = mips.chain(patterns.render(texture))
    for level, tile in levels {
      pixels = tiles.filled_by(tile.size, (x, y) => tile.rows[y][x].pixel())
      sprites.push(Sprite { name: texture.name, level, tile: pixels })
    }
  }

  sprites.sort_by(sprite => -sprite.tile.size)
  Atlas(sprites, padding)
}

test "every level of every texture is in the atlas once" {
  list = textures.parse_list("a clouds 2 1 red blue\nb clouds 8 2 tan green\nc clouds 1 1 red tan")
  expect build(list, 1).entries.map(entry => "{entry.name}{entry.level}:{entry.size}").join(" ")
    == "b0:8 b1:4 a0:2 b2:2 a1:1 b3:1 c0:1"
}
