// One picture that holds many tiles, and where each of them is.
import ./lengths { MaxSize, Padding, Side }
import ./light { Pixel }
import ./packing { Layout, Square }
import ./rounding { Rounding }
import ./sizing { Sizing }
import ./tiles { Tile }

// One mip level of one texture. Level 0 is the full size.
pub data Sprite { name: Text, level: Int, tile: Tile<Pixel> }

// Where a sprite's own pixels are. Its padding is outside that square, on all four sides.
pub data Entry { name: Text, level: Int, x: Int, y: Int, size: Int }

pub type Atlas {
  pub readonly width: Int,
  pub readonly height: Int,
  pub readonly padding: Padding,
  pub readonly entries: List<Entry>,
  pub readonly rows: List<List<Pixel>>,
}
  claim has_size(@rows, @width, @height)
  // Every entry is inside the picture, and so is its padding.
  claim every entry in @entries {
    @padding <= entry.x <= @width - entry.size - @padding
      and @padding <= entry.y <= @height - entry.size - @padding
  }
  // Any two entries have room for the padding of both between them.
  claim every i in 0..@entries.size {
    every j in 0..i { are_apart(@entries[i], @entries[j], 2 * @padding) }
  }

pub spec fn Atlas.is_within(self, max_size: MaxSize?) -> Bool {
  if max_size is some(limit) { @width <= limit and @height <= limit } else { true }
}

spec fn has_size(rows: [List<Pixel>], width: Int, height: Int) -> Bool {
  rows.size == height and every row in rows { row.size == width }
}

spec fn are_apart(a: Entry, b: Entry, gap: Int) -> Bool {
  a.x + a.size + gap <= b.x
    or b.x + b.size + gap <= a.x
    or a.y + a.size + gap <= b.y
    or b.y + b.size + gap <= a.y
}

// The tile is where the entry says, and goes on repeating through the padding around it. This
// doesn't call `Tile.at`, so that a slip there would break the claim.
spec fn shows(rows: [List<Pixel>], entry: Entry, tile: Tile<Pixel>, padding: Int) -> Bool {
  every y in entry.y - padding..entry.y + entry.size + padding {
    every x in entry.x - padding..entry.x + entry.size + padding {
      rows[y][x]
        == tile.rows[(y - entry.y).floor_mod(tile.size)][(x - entry.x).floor_mod(tile.size)]
    }
  }
}

spec fn describes(entry: Entry, sprite: Sprite) -> Bool {
  entry.name == sprite.name and entry.level == sprite.level and entry.size == sprite.tile.size
}

// Each entry is where the layout has its square, and the picture is the layout, rounded up.
spec fn follows(picture: Atlas, layout: Layout, rounding: Rounding) -> Bool {
  picture.width == rounding.up(layout.width)
    and picture.height == rounding.up(layout.height)
    and every i, entry in picture.entries {
      entry.x == layout.squares[i].x + picture.padding
        and entry.y == layout.squares[i].y + picture.padding
    }
}

const background = Pixel { red: 0, green: 0, blue: 0 }

// Packs and paints the sprites. They take the least room if the largest come first. With a limit,
// they have to be in that order, and be a page that `paging.split` chose.
pub fn Atlas.new(sprites: [Sprite], sizing: Sizing) -> Atlas {
  claim result.is_within(sizing.max_size)
  claim sizing.rounding.allows(result.width) and sizing.rounding.allows(result.height)
  claim result.padding == sizing.padding and result.entries.size == sprites.size
  claim every i in 0..sprites.size { describes(result.entries[i], sprites[i]) }
  claim every i in 0..sprites.size {
    shows(result.rows, result.entries[i], sprites[i].tile, sizing.padding)
  }

  claim if sizing.max_size is none {
    follows(result, packing.pack(sides_of(sprites, sizing.padding)), sizing.rounding)
  }

  Sizing { padding, max_size, rounding } = sizing
  sides = sides_of(sprites, padding)
  room = max_size.map(limit => rounding.down(limit))
  layout = packing.pack_within(sides, room) else panic("a page has room for its levels")
  (width, height) = (rounding.up(layout.width), rounding.up(layout.height))
  entries = List.filled_by(sprites.size, i => entry_in(layout.squares[i], sprites[i], padding))
  var rows = List.filled(height, List.filled(width, background))
  for i, sprite in sprites {
    invariant has_size(rows, width, height)
    invariant every j in 0..i { shows(rows, entries[j], sprites[j].tile, padding) }

    paint(edit rows, entries[i], sprite.tile, padding)
  }

  Atlas { width, height, padding, entries, rows }
}

// Without a limit, rounding only makes the picture larger, and moves no level.
pub proof fn rounding_moves_nothing(sprites: [Sprite], padding: Padding, rounding: Rounding) {
  claim if Atlas(sprites, Sizing { padding, max_size: none, rounding: :exact }) returns plain {
    if Atlas(sprites, Sizing { padding, max_size: none, rounding }) returns rounded {
      rounded.entries == plain.entries
        and rounded.width == rounding.up(plain.width)
        and rounded.height == rounding.up(plain.height)
    }
  }
}

fn sides_of(sprites: [Sprite], padding: Padding) -> List<Side> {
  sprites.map(sprite => Side(sprite.tile.size + 2 * padding))
}

fn entry_in(square: Square, sprite: Sprite, padding: Padding) -> Entry {
  Entry {
    name: sprite.name,
    level: sprite.level,
    x: square.x + padding,
    y: square.y + padding,
    size: sprite.tile.size,
  }
}

// Paints the entry's square and its padding, and leaves every other pixel alone.
fn paint(edit rows: [List<Pixel>], entry: Entry, tile: Tile<Pixel>, padding: Padding) {
  claim every y in 0..rows.size { rows[y].size == (old rows)[y].size }
  claim every y in 0..rows.size {
    every x in 0..rows[y].size {
      rows[y][x]
        == if covers(entry, padding, x, y) {
          tile.at(x - entry.x, y - entry.y)
        } else {
          (old rows)[y][x]
        }
    }
  }

  for y in entry.y - padding..entry.y + entry.size + padding {
    paint_row(edit rows[y], entry, tile, padding, y)
  }
}

fn paint_row(edit row: [Pixel], entry: Entry, tile: Tile<Pixel>, padding: Padding, y: Int) {
  require entry.y - padding <= y < entry.y + entry.size + padding

  claim every x in 0..row.size {
    row[x]
      == if covers(entry, padding, x, y) { tile.at(x - entry.x, y - entry.y) } else { (old row)[x] }
  }

  for x in entry.x - padding..entry.x + entry.size + padding {
    row[x] = tile.at(x - entry.x, y - entry.y)
  }
}

spec fn covers(entry: Entry, padding: Int, x: Int, y: Int) -> Bool {
  entry.x - padding <= x < entry.x + entry.size + padding
    and entry.y - padding <= y < entry.y + entry.size + padding
}

// Passes the picture to `add` as a binary PPM, a piece at a time.
pub fn Atlas.write_ppm<E>(self, add: fn([u8]) fails E) {
  add("P6\n{@width} {@height}\n255\n")
  for row in @rows { add(bytes_of(row)) }
}

fn bytes_of(row: [Pixel]) -> List<u8> {
  claim result.size == 3 * row.size
  claim every x, pixel in row {
    result[3 * x] == pixel.red
      and result[3 * x + 1] == pixel.green
      and result[3 * x + 2] == pixel.blue
  }

  var bytes = List<u8>()
  for pixel in row { bytes.extend([pixel.red, pixel.green, pixel.blue]) }
  bytes
}
