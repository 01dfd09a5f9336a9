// All that one run saves: a single atlas, or numbered pages, and the one index of them.
import ./atlas { Atlas, Entry }
import ./lengths { MaxSize, Padding }

// Without a limit, the one picture is a plain atlas and not a page.
pub type PageSet {
  pub readonly pictures: List<Atlas>,
  pub readonly padding: Padding,
  pub readonly max_size: MaxSize?,
}
  claim can_be_set(@pictures, @padding, @max_size)

pub spec fn can_be_set(pictures: [Atlas], padding: Int, max_size: MaxSize?) -> Bool {
  (max_size is not none or pictures.size == 1)
    and every picture in pictures { picture.padding == padding and picture.is_within(max_size) }
}

pub fn PageSet.new(take pictures: List<Atlas>, padding: Padding, max_size: MaxSize?) -> PageSet {
  proved require can_be_set(pictures, padding, max_size)

  PageSet { pictures, padding, max_size }
}

pub const atlas_name = "atlas.ppm"

pub fn page_name(number: Int) -> Text { "atlas-{number}.ppm" }

// Returns the names of a set's files, apart from the index, in the order of its pictures.
pub fn picture_names(count: Int, max_size: MaxSize?) -> List<Text> {
  if max_size is none { [atlas_name] } else { List.filled_by(count, page_name) }
}

// An entry, and the number of the page that it's on.
data Place { entry: Entry, page: Int }

// Returns the text of atlas.txt, which has one line for each page, and one for each entry.
pub fn PageSet.index(self) -> Text {
  claim if @max_size is none { result == @pictures[0].index() }
  claim if @max_size is not none {
    result.bytes
      == heading(self)
        + page_lines(@pictures, @pictures.size)
        + tile_heading.bytes
        + tile_lines(in_index_order(places_in(@pictures)))
  }

  if @max_size is none { return @pictures[0].index() }

  var text = "# pages COUNT PADDING\npages {@pictures.size} {@padding}\n"
  text.add("# page NUMBER WIDTH HEIGHT\n")
  for number, picture in @pictures {
    invariant text.bytes == heading(self) + page_lines(@pictures, number)

    text.add("page {number} {picture.width} {picture.height}\n")
  }

  text.add(tile_heading)
  spec above = text.bytes
  sorted = in_index_order(places_in(@pictures))
  for at, place in sorted {
    invariant text.bytes == above + tile_lines(sorted[..at])

    Place { entry, page } = place
    text.add("tile {entry.name} {entry.level} {entry.x} {entry.y} {entry.size} {page}\n")
  }

  text
}

const tile_heading = "# tile NAME LEVEL X Y SIZE PAGE\n"

fn places_in(pictures: [Atlas]) -> List<Place> {
  claim result.size == pictures.sum(picture => picture.entries.size)
  claim every page, picture in pictures {
    every entry in picture.entries { result.has(Place { entry, page }) }
  }

  claim every place in result {
    0 <= place.page < pictures.size and pictures[place.page].entries.has(place.entry)
  }

  var places = List<Place>()
  for page, picture in pictures {
    places.append(picture.entries.map(entry => Place { entry, page }))
  }

  places
}

fn in_index_order(places: [Place]) -> List<Place> {
  claim is_permutation(result, places)

  places.sorted_by(place => (place.entry.name[..], place.entry.level))
}

spec fn heading(set: PageSet) -> [u8] {
  "# pages COUNT PADDING\npages {set.pictures.size} {set.padding}\n".bytes
    + "# page NUMBER WIDTH HEIGHT\n".bytes
}

spec fn page_lines(pictures: [Atlas], count: Int) -> [u8] {
  if count <= 0 or count > pictures.size { return [] }
  last = pictures[count - 1]
  page_lines(pictures, count - 1) + "page {count - 1} {last.width} {last.height}\n".bytes
}

spec fn tile_lines(places: [Place]) -> [u8] {
  places.flat_map(place => {
    Place { entry, page } = place
    "tile {entry.name} {entry.level} {entry.x} {entry.y} {entry.size} {page}\n".bytes
  })
}
