// What the tests of several modules share.
import ./atlas { Atlas, Sprite }
import ./lengths { MaxSize, Padding }
import ./light { Pixel }
import ./sizing { Sizing }
import ./tiles

pub fn exact(padding: Padding, max_size: MaxSize?) -> Sizing {
  Sizing { padding, max_size, rounding: :exact }
}

pub fn rounded(padding: Padding, max_size: MaxSize?) -> Sizing {
  Sizing { padding, max_size, rounding: :power_of_two }
}

// Makes a picture from the name, level and size of each sprite.
pub fn picture_of(levels: [(Text, Int, Int)], padding: Padding) -> Atlas {
  sprites = levels.map(((name, level, size)) => {
    tile = tiles.filled_by(size, (_, _) => Pixel { red: 1, green: 2, blue: 3 })
    Sprite { name, level, tile }
  })

  Atlas(sprites, exact(padding, none))
}
