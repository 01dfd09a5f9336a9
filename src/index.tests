import ./builder
import ./helpers { picture_of }
import ./paging
import ./rounding { Rounding }
import ./sizing { Sizing }
import ./textures

// Writing an index

test "without a limit, the index gives the atlas's size, and its tiles by name and level" {
  picture = picture_of([("sand", 0, 2), ("sand", 1, 1), ("moss", 0, 1)], 1)
  expect text_of(PageSet([picture], 1, none)) == """
    # atlas WIDTH HEIGHT PADDING
    atlas 6 7 1
    # tile NAME LEVEL X Y SIZE
    tile moss 0 4 5 1
    tile sand 0 1 1 2
    tile sand 1 1 5 1

    """
  expect text_of(PageSet([picture_of([("moss", 0, 1)], 1)], 1, none))
    == "# atlas WIDTH HEIGHT PADDING\natlas 3 3 1\n# tile NAME LEVEL X Y SIZE\ntile moss 0 1 1 1\n"
}

test "the index lists the pages, and then the tiles of them all by name and level" {
  first = picture_of([("sand", 0, 2), ("sand", 1, 1), ("ash", 0, 1)], 1)
  expect text_of(PageSet([first, picture_of([("moss", 0, 1)], 1)], 1, 7)) == """
    # pages COUNT PADDING
    pages 2 1
    # page NUMBER WIDTH HEIGHT
    page 0 6 7
    page 1 3 3
    # tile NAME LEVEL X Y SIZE PAGE
    tile ash 0 4 5 1 0
    tile moss 0 1 1 1 1
    tile sand 0 1 1 2 0
    tile sand 1 1 5 1 0

    """
}

// Reading an old index

const one_atlas = "# atlas WIDTH HEIGHT PADDING\natlas 5 5 2\ntile été 0 2 2 1\n"
const two_pages = "pages 2 2\npage 0 5 5\npage 1 5 5\ntile a 0 2 2 1 1\ntile page 0 2 2 1 0\n"

test "an index describes its atlas or its pages, even after a checkout has changed its line ends" {
  ending = each("\n", "\r\n", "\n\n# note\n")
  expect pictures_in(one_atlas.replace("\n", ending)) == ["atlas.ppm"]
  expect pictures_in(two_pages.replace("\n", ending)) == ["atlas-0.ppm", "atlas-1.ppm"]
}

test "an index with anything wrong describes nothing" {
  text = each(
    "",
    "my notes",
    "atlas of the cave",
    "atlas 5 5",
    "{one_atlas}tile a 1 2",
    "{one_atlas}tile",
    "{one_atlas}tile a 0 2 2 1 0",
    "{one_atlas}{two_pages}",
    "pages 8 2\n",
    "pages 9999999999999999 2\npage 0 5 5\n",
    two_pages.replace(
      "pages 2",
      "pages {each("-1", "0", "1", "3", "two", "99999999999999999999")}",
    ),
    two_pages.replace("page 1", "page {each("0", "7", "../1")}"),
    "{two_pages}tile b 0 2 2 1 2\n",
    "{two_pages}tile b 0 2 2 1\n",
    "{two_pages}and some notes\n",
  )

  expect pictures_in(text).is_empty()
}

test "a damaged index never describes another picture" (position: u8, inserted: Text) {
  at = Int(position) % two_pages.size
  names = pictures_in("{two_pages[..at]}{inserted}{two_pages[at + 1..]}")
  expect names.is_empty() or names == ["atlas-0.ppm", "atlas-1.ppm"]
}

// What an index says, which the tests below change in any way, and then write out.
data Model { is_paged: Bool, padding: Int, sizes: List<(Int, Int)>, lines: List<Line> }
data Line { name: Text, level: Int, x: Int, y: Int, size: Int, page: Int }

fn Model.text(self) -> Text {
  var text = "atlas {@sizes[0].0} {@sizes[0].1} {@padding}\n"
  if @is_paged {
    text = "pages {@sizes.size} {@padding}\n"
    for page, (width, height) in @sizes { text.add("page {page} {width} {height}\n") }
  }

  for line in @lines {
    text.add("tile {line.name} {line.level} {line.x} {line.y} {line.size}")
    text.add(if @is_paged { " {line.page}\n" } else { "\n" })
  }

  text
}

// The rule in NOTES.md, worked out slowly, and without the builder's types.
fn Model.is_possible(self) -> Bool {
  if not 0 <= @padding <= 16_384 { return false }
  for page in 0..@sizes.size {
    if not @lines.any(line => line.page == page) { return false }
  }

  for line in @lines {
    (width, height) = @sizes.get(line.page) else return false
    if line.x - @padding < 0 or line.x + line.size + @padding > width { return false }
    if line.y - @padding < 0 or line.y + line.size + @padding > height { return false }

    texture = @lines.filter(other => other.name == line.name)
    if texture.size > 15 or texture.any(other => other.page != line.page) { return false }
    for level in 0..texture.size {
      size = 1 << (texture.size - 1 - level)
      if not texture.any(other => other.level == level and other.size == size) { return false }
    }
  }

  true
}

fn Model.check(self) {
  names: List<Text> = if @is_paged {
    List.filled_by(@sizes.size, page => "atlas-{page}.ppm")
  } else {
    ["atlas.ppm"]
  }

  expect pictures_in(@text()) == if @is_possible() { names } else { [] }
}

// Some of its levels touch each edge, so that one pixel decides.
fn snug_model(is_paged: Bool) -> Model {
  Model {
    is_paged,
    padding: 1,
    sizes: if is_paged { [(10, 7), (4, 7)] } else { [(14, 7)] },
    lines: [
      Line { name: "a", level: 0, x: 1, y: 1, size: 4, page: 0 },
      Line { name: "a", level: 1, x: 7, y: 1, size: 2, page: 0 },
      Line { name: "a", level: 2, x: 7, y: 5, size: 1, page: 0 },
      Line { name: "b", level: 0, x: 1, y: 1, size: 2, page: if is_paged { 1 } else { 0 } },
      Line { name: "b", level: 1, x: 1, y: 5, size: 1, page: if is_paged { 1 } else { 0 } },
    ],
  }
}

type Change =
  | padding
  | width
  | height
  | level
  | x
  | y
  | size
  | page
  | name
  | drop
  | repeat
  | move
  | add_page

// `at` picks a line or a picture.
fn Model.change(edit self, change: Change, at: Int, number: Int) {
  if @lines.is_empty() { return }
  (line, page) = (at % @lines.size, at % @sizes.size)
  match change {
    :padding => @padding = number
    :width => @sizes[page].0 = number
    :height => @sizes[page].1 = number
    :level => @lines[line].level = number
    :x => @lines[line].x = number
    :y => @lines[line].y = number
    :size => @lines[line].size = number
    :page => if @is_paged { @lines[line].page = number }
    :name => @lines[line].name = if number == 0 { "a" } else { "t{number}" }
    :drop => _ = @lines.remove(line)
    :repeat => @lines.push(@lines[line])
    :move => @lines.swap(line, number.floor_mod(@lines.size))
    :add_page => if @is_paged { @sizes.push((number, number)) }
  }
}

test "after any one change, an index describes its pictures just if it's still possible" {
  var model = snug_model(each(false, true))
  expect model.is_possible()
  model.change(each(Change.all), each(0..5), each(each(-1..12), 99_999))
  model.check()
}

type Small = Int where 0 <= it <= 12

test "and after two or three" (
  is_paged: Bool,
  first: (Change, Small, Small),
  second: (Change, Small, Small),
  third: (Change, Small, Small),
) {
  var model = snug_model(is_paged)
  for (change, at, number) in [first, second, third] {
    model.change(change, at, number)
    model.check()
  }
}

test "with room to spare, the padding and a whole chain's size still have to be allowed" {
  padding = each(0, 16_384, 16_385)
  var lines = List<Line>(), size = each(each(0..=65), 16_384, 32_768)
  for level in 0..each(0..=16) {
    lines.push(Line { name: "a", level, x: padding, y: padding, size, page: 0 })
    size /= 2
  }

  Model { is_paged: each(false, true), padding, sizes: [(99_999, 99_999)], lines }.check()
}

test "the largest numbers describe nothing, and don't overflow" {
  huge = each(1 << 56, Int.max_value())
  expect pictures_in("atlas {huge} {huge} {each(0, huge)}\ntile a 0 {huge} {huge} 1").is_empty()
  expect pictures_in("atlas 9 9 0\ntile a {huge} 0 0 {each(1, huge)}").is_empty()
}

test "names are compared byte for byte, and may have the Unicode spaces that lists once allowed" {
  expect pictures_in("atlas 3 1 0\ntile a\u{a0}b 0 0 0 1\ntile A 0 1 0 1\ntile a 0 2 0 1\n")
    == ["atlas.ppm"]
}

type Halvings = Int where 0 <= it <= 3
type Limit = Int where 64 <= it <= 100

test "every index that the builder writes describes its pictures" (
  first: Halvings,
  rest: List<Halvings>,
  padding: Small,
  limit: Limit?,
  rounding: Rounding,
) {
  var text = ""
  for n, halvings in [first] + rest { text.add("t{n} sand {1 << halvings} 1 red tan\n") }
  sizing = Sizing { padding, max_size: limit.map(side => Int(side)), rounding }
  textures_by_page = paging.split(textures.parse_list(text), sizing)
  page_set = builder.build_pages(textures_by_page, sizing)
  expect pictures_in(text_of(page_set))
    == pages.picture_names(textures_by_page.size, sizing.max_size)
}
