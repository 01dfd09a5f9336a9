import ./atlas { Sprite }
import ./light { Pixel }
import ./tiles

// Makes a picture from the name, level and size of each sprite.
fn picture_of(levels: [(Str, Int, Int)]) -> Atlas {
  sprites = levels.map(((name, level, size)) => {
    Sprite {
      name,
      level,
      tile: tiles.filled_by(size, (_, _) => Pixel { red: 1, green: 2, blue: 3 }),
    }
  })

  Atlas(sprites, 1)
}

fn two_pages() -> PageSet {
  PageSet(
    [picture_of([("sand", 0, 2), ("sand", 1, 1), ("ash", 0, 1)]), picture_of([("moss", 0, 1)])],
    1,
    7,
  )
}

test "the index lists the pages, and then the tiles of them all by name and level" {
  expect two_pages().index() == """
    # pages COUNT PADDING
    pages 2 1
    # page NUMBER WIDTH HEIGHT
    page 0 6 7
    page 1 3 3
    # tile NAME LEVEL X Y SIZE PAGE
    tile ash 0 4 5 1 0
    tile moss 0 1 1 1 1
    tile sand 0 1 1 2 0
    tile sand 1 1 5 1 0

    """
}

test "without a limit, the index is the atlas's own" {
  picture = picture_of([("moss", 0, 1)])
  expect PageSet([picture], 1, none).index() == picture.index()
}

test picture_names {
  1, none => ["atlas.ppm"]
  1, 9    => ["atlas-0.ppm"]
  2, 9    => ["atlas-0.ppm", "atlas-1.ppm"]
}
