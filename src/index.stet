// The text of atlas.txt, in its two forms: one for a single atlas, and one for pages.
import ./atlas { Atlas, Entry }
import ./lengths { Padding }
import ./pages { PageSet }
import ./tiles { TileSize }

// Writing an index

// An entry, and the number of the picture that it's in.
data Place { entry: Entry, page: Int }

// Returns the index, which has one line for each picture, and one for each entry.
pub fn text_of(page_set: PageSet) -> Text {
  claim result.bytes
    == heading_lines(page_set)
      + tile_lines(in_index_order(places_in(page_set.pictures)), page_set.max_size is not none)

  is_paged = page_set.max_size is not none
  var text = if is_paged { pages_heading(page_set) } else { atlas_heading(page_set.pictures[0]) }
  sorted = in_index_order(places_in(page_set.pictures))
  for at, place in sorted {
    invariant text.bytes == heading_lines(page_set) + tile_lines(sorted[..at], is_paged)

    Place { entry, page } = place
    text.add("tile {entry.name} {entry.level} {entry.x} {entry.y} {entry.size}")
    if is_paged { text.add(" {page}") }
    text.add("\n")
  }

  text
}

fn atlas_heading(picture: Atlas) -> Text {
  claim result.bytes == atlas_lines(picture)

  var text = "# atlas WIDTH HEIGHT PADDING\n"
  text.add("atlas {picture.width} {picture.height} {picture.padding}\n")
  text.add("# tile NAME LEVEL X Y SIZE\n")
  text
}

fn pages_heading(page_set: PageSet) -> Text {
  claim result.bytes
    == page_lines(page_set, page_set.pictures.size) + "# tile NAME LEVEL X Y SIZE PAGE\n".bytes

  var text = "# pages COUNT PADDING\npages {page_set.pictures.size} {page_set.padding}\n"
  text.add("# page NUMBER WIDTH HEIGHT\n")
  for number, picture in page_set.pictures {
    text.add("page {number} {picture.width} {picture.height}\n")
  }

  text.add("# tile NAME LEVEL X Y SIZE PAGE\n")
  text
}

fn places_in(pictures: [Atlas]) -> List<Place> {
  claim result.size == pictures.sum(picture => picture.entries.size)
  claim every page, picture in pictures {
    every entry in picture.entries { result.has(Place { entry, page }) }
  }

  claim every place in result {
    0 <= place.page < pictures.size and pictures[place.page].entries.has(place.entry)
  }

  var places = List<Place>()
  for page, picture in pictures {
    places.append(picture.entries.map(entry => Place { entry, page }))
  }

  places
}

fn in_index_order(take places: List<Place>) -> List<Place> {
  claim is_permutation(result, old places)

  places.sort_by(place => (place.entry.name[..], place.entry.level))
  places
}

spec fn heading_lines(page_set: PageSet) -> [u8] {
  if page_set.max_size is none { return atlas_lines(page_set.pictures[0]) }
  page_lines(page_set, page_set.pictures.size) + "# tile NAME LEVEL X Y SIZE PAGE\n".bytes
}

spec fn atlas_lines(picture: Atlas) -> [u8] {
  "# atlas WIDTH HEIGHT PADDING\n".bytes
    + "atlas {picture.width} {picture.height} {picture.padding}\n".bytes
    + "# tile NAME LEVEL X Y SIZE\n".bytes
}

// The lines of a paged index, as far as this many pages.
spec fn page_lines(page_set: PageSet, count: Int) -> [u8] {
  if count <= 0 or count > page_set.pictures.size {
    return "# pages COUNT PADDING\npages {page_set.pictures.size} {page_set.padding}\n".bytes
      + "# page NUMBER WIDTH HEIGHT\n".bytes
  }

  last = page_set.pictures[count - 1]
  page_lines(page_set, count - 1) + "page {count - 1} {last.width} {last.height}\n".bytes
}

spec fn tile_lines(places: [Place], is_paged: Bool) -> [u8] {
  places.flat_map(place => {
    Place { entry, page } = place
    if is_paged {
      "tile {entry.name} {entry.level} {entry.x} {entry.y} {entry.size} {page}\n".bytes
    } else {
      "tile {entry.name} {entry.level} {entry.x} {entry.y} {entry.size}\n".bytes
    }
  })
}

// Reading the index that an earlier run saved. What it describes may be removed, so this is strict.

// What an index says, which may not be possible.
data Index { padding: Size, pictures: List<Picture>, levels: List<Level> }
data Picture { name: Text, width: Size, height: Size }
data Level { texture: Str, number: Size, x: Size, y: Size, size: Size, page: Size }

// Returns the names of the pictures that an index describes, which is none of them unless every
// line is understood, and what they say is possible.
pub fn pictures_in(text: Str) -> List<Text> {
  lines = text.lines().filter(line => not line.is_blank() and not line.starts_with("#"))
  index = parse_index(lines) else return []
  names = index.pictures.map(picture => picture.name)
  if index.is_possible() { names } else { [] }
}

// It takes the index, so that it can sort the levels without copying them.
fn Index.is_possible(take self) -> Bool {
  @levels.sort_by(level => (level.texture, level.number))
  Padding.of(@padding) is not none
    and @levels.all(level => @has_room_for(level))
    and Set.of(@levels.map(level => level.page)).size == @pictures.size
    and @levels.chunks_by(level => level.texture).all(is_mip_chain)
}

fn Index.has_room_for(self, level: Level) -> Bool {
  picture = @pictures.get(level.page) else return false
  @padding <= level.x <= picture.width - level.size - @padding
    and @padding <= level.y <= picture.height - level.size - @padding
}

// Whether these are all of a texture's levels, once each and on one picture.
fn is_mip_chain(chain: [Level]) -> Bool {
  full_size = TileSize.of(chain[0].size) else return false
  chain.size == full_size.bit_width() and every number, level in chain {
    level.number == number and level.size == full_size >> number and level.page == chain[0].page
  }
}

fn parse_index(lines: [Str]) -> Index? {
  words = (try lines.first()).words().list()
  match (try words.first(), try parse_numbers(words[1..])) {
    ("atlas", [width, height, padding]) => Index {
      padding,
      pictures: [Picture { name: pages.atlas_name, width, height }],
      levels: try parse_levels(lines[1..], is_paged: false),
    }
    ("pages", [count, padding]) if count < lines.size => Index {
      padding,
      pictures: try parse_pages(lines[1..count + 1]),
      levels: try parse_levels(lines[count + 1..], is_paged: true),
    }
    else => none
  }
}

fn parse_pages(lines: [Str]) -> List<Picture>? {
  var pictures = List<Picture>()
  for number, line in lines {
    words = line.words().list()
    ["page", ..] = words else return none
    [page, width, height] = try parse_numbers(words[1..]) else return none
    if page != number { return none }
    pictures.push(Picture { name: pages.page_name(page), width, height })
  }

  pictures
}

fn parse_levels(lines: [Str], is_paged: Bool) -> List<Level>? {
  var levels = List<Level>()
  for line in lines {
    words = line.words().list()
    ["tile", texture, ..] = words else return none
    levels.push(match try parse_numbers(words[2..]) {
      [number, x, y, size] if not is_paged => Level { texture, number, x, y, size, page: 0 }
      [number, x, y, size, page] if is_paged => Level { texture, number, x, y, size, page }
      else => return none
    })
  }

  levels
}

fn parse_numbers(words: [Str]) -> List<Size>? {
  var numbers = List<Size>()
  for word in words { numbers.push(try Size.of(try word.parse_digits(10))) }
  numbers
}
