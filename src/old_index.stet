// Reads the index that an earlier run saved. What it describes may be removed, so this is strict.
import ./lengths { Padding }
import ./pages
import ./tiles { TileSize }

// What an index says, which may not be possible.
data Index { padding: Size, pictures: List<Picture>, levels: List<Level> }
data Picture { name: Text, width: Size, height: Size }
data Level { texture: Str, number: Size, x: Size, y: Size, size: Size, page: Size }

// Returns the names of the pictures that an index describes, which is none of them unless every
// line is understood, and what they say is possible.
pub fn pictures_in(text: Str) -> List<Text> {
  lines = text.lines().filter(line => not line.is_blank() and not line.starts_with("#"))
  var index = parse_atlas(lines) else parse_pages(lines) else return []
  index.levels.sort_by(level => (level.texture, level.number))
  if not index.is_possible() { return [] }
  index.pictures.map(picture => picture.name)
}

// The levels have to be sorted, by texture and then by number.
fn Index.is_possible(self) -> Bool {
  Padding.of(@padding) is not none
    and @levels.all(level => @has_room_for(level))
    and Set.of(@levels.map(level => level.page)).size == @pictures.size
    and @levels.chunks_by(level => level.texture).all(is_mip_chain)
}

fn Index.has_room_for(self, level: Level) -> Bool {
  picture = @pictures.get(level.page) else return false
  @padding <= level.x <= picture.width - level.size - @padding
    and @padding <= level.y <= picture.height - level.size - @padding
}

// Whether these are all of a texture's levels, once each and on one picture.
fn is_mip_chain(chain: [Level]) -> Bool {
  full_size = TileSize.of(chain[0].size) else return false
  chain.size == full_size.bit_width() and every number, level in chain {
    level.number == number and level.size == full_size >> number and level.page == chain[0].page
  }
}

fn parse_atlas(lines: [Str]) -> Index? {
  [width, height, padding] = try numbers_in(try lines.first(), "atlas") else return none
  var levels = List<Level>()
  for line in lines[1..] {
    [number, x, y, size] = try numbers_in(line, "tile") else return none
    levels.push(Level { texture: try line.words().get(1), number, x, y, size, page: 0 })
  }

  Index { padding, pictures: [Picture { name: pages.atlas_name, width, height }], levels }
}

fn parse_pages(lines: [Str]) -> Index? {
  [count, padding] = try numbers_in(try lines.first(), "pages") else return none
  if count >= lines.size { return none }

  var pictures = List<Picture>(), levels = List<Level>()
  for number, line in lines[1..count + 1] {
    [page, width, height] = try numbers_in(line, "page") else return none
    if page != number { return none }
    pictures.push(Picture { name: pages.page_name(page), width, height })
  }

  for line in lines[count + 1..] {
    [number, x, y, size, page] = try numbers_in(line, "tile") else return none
    levels.push(Level { texture: try line.words().get(1), number, x, y, size, page })
  }

  Index { padding, pictures, levels }
}

// Returns the numbers in a line that has this keyword, a name if it's a tile's, and only numbers.
fn numbers_in(line: Str, keyword: Str) -> List<Size>? {
  words = line.words().list()
  if words.first() != keyword { return none }

  var numbers = List<Size>()
  for word in try words.slice(if keyword == "tile" { 2 } else { 1 }, words.size) {
    numbers.push(try Size.of(try word.parse_digits(10)))
  }

  numbers
}
