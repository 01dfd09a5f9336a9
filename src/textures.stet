// The user's list of textures, which has a line for each:
//
//     NAME KIND SIZE PERIOD COLOR COLOR... [seed=N] [group=NAME]
import colors
import unicode
import ./light { Pixel }
import ./tiles { TileSize }

pub type Kind = stone | moss | sand | clouds

pub type Period = Int where 1 <= it <= tiles.max_size

// The colors that a texture blends through, from its lowest points to its highest.
pub type Ramp = List<Pixel> where it.size >= 2

pub data Texture {
  name: Text,
  kind: Kind,
  size: TileSize,
  period: Period,  // How many cells of noise fit across the tile.
  ramp: Ramp,
  seed: u64 = 0,
  group: Text? = none,  // The textures of a group share a page.
} where period <= size

pub type Mistake =
  | incomplete
  | unprintable_name
  | repeated_name(Text)
  | unknown_kind(Text)
  | bad_size(Text)
  | bad_period(Text)
  | bad_color(Text)
  | too_few_colors
  | bad_seed(Text)
  | empty_group
  | two_groups

pub type ListError = no_textures | bad_line(number: Int, Mistake)

fn Mistake.message(self) -> Text {
  match self {
    :incomplete => "expected NAME KIND SIZE PERIOD COLOR COLOR..."
    :unprintable_name => "the name has a character that can't be printed"
    :repeated_name(name) => "there's already a texture named '{name}'"
    :unknown_kind(word) =>
      "'{word}' isn't one of the kinds: {Kind.all.map(kind => kind.name).join(", ")}"
    :bad_size(word) => "the size '{word}' isn't a power of two from 1 to {tiles.max_size}"
    :bad_period(word) => "the period '{word}' isn't a whole number from 1 to the tile's size"
    :bad_color(word) => "'{word}' isn't an opaque color, such as #8d8779 or tan"
    :too_few_colors => "a texture needs at least two colors"
    :bad_seed(word) => "the seed '{word}' isn't a whole number from 0 to {u64.max_value()}"
    :empty_group => "the group has no name"
    :two_groups => "a texture can only be in one group"
  }
}

pub fn ListError.message(self) -> Text {
  match self {
    :no_textures => "there are no textures in the list"
    :bad_line(number, mistake) => "line {number}: {mistake.message()}"
  }
}

// Skips blank lines, and those that begin with #.
pub fn parse_list(text: Str) -> List<Texture> {
  claim if succeeds { result.size > 0 }

  // No other line is dropped, however long the list is.
  claim if succeeds { result.size == lines_of(text).count(is_texture_line) }

  // A game finds a texture in the index by its name.
  claim if succeeds {
    every i in 0..result.size {
      every j in 0..i { result[i].name != result[j].name }
    }
  }

  var textures = List<Texture>(), names = Set<Text>()
  for index, line in lines_of(text) {
    invariant every texture in textures { names.has(texture.name) }

    if line.is_empty() or line.starts_with("#") { continue }
    texture = parse_texture(line) catch mistake { fail ListError.bad_line(index + 1, mistake) }
    if names.has(texture.name) {
      fail ListError.bad_line(index + 1, :repeated_name(texture.name))
    }

    names.add(texture.name)
    textures.push(texture)
  }

  if textures.is_empty() { fail ListError.no_textures }
  textures
}

spec fn is_texture_line(line: Text) -> Bool { line.size > 0 and not line.starts_with("#") }

// Returns the lines that an editor shows, trimmed. A line may end with LF, CR LF or CR, and any of
// them may begin with a byte-order mark, since lists can be joined.
fn lines_of(text: Str) -> List<Text> {
  with_lf = text.replace("\r\n", "\n").replace("\r", "\n")
  with_lf.lines().map(line => copy unicode.trim(line.trim_prefix("\u{feff}")))
}

fn parse_texture(line: Str) -> Texture {
  words = unicode.words(line)
  [name, kind_word, size_word, period_word, ..] = words else fail Mistake.incomplete
  if name.char_list().any(c => c.is_unsafe_to_print()) { fail Mistake.unprintable_name }
  kind = Kind.from_name(kind_word) else fail Mistake.unknown_kind(kind_word)
  size = parse_size(size_word) else fail Mistake.bad_size(size_word)
  period = parse_period(period_word, size) else fail Mistake.bad_period(period_word)

  // The seed and the group follow the colors, in either order.
  var color_words = words[4..], seed: u64? = none, group: Text? = none
  while color_words.last() is some(word) {
    if word.strip_prefix("group=") is some(group_name) {
      if group is not none { fail Mistake.two_groups }
      if group_name.is_empty() { fail Mistake.empty_group }
      group = group_name
    } else if seed is none and word.strip_prefix("seed=") is some(digits) {
      seed = digits.to_u64() else fail Mistake.bad_seed(digits)
    } else {
      break
    }

    color_words = color_words[..color_words.size - 1]
  }

  ramp = Ramp.of(color_words.map(parse_color)) else fail Mistake.too_few_colors
  Texture { name, kind, size, period, ramp, seed: seed else 0, group }
}

fn parse_size(word: Str) -> TileSize? { TileSize.of(try word.to_int()) }

// A cell that's smaller than a pixel can't be drawn.
fn parse_period(word: Str, size: TileSize) -> Period? {
  period = try word.to_int()
  if 1 <= period <= size { period } else { none }
}

// A PPM has no alpha channel, so a color that needs one is refused.
fn parse_color(word: Str) -> Pixel {
  color = colors.parse(word) else fail Mistake.bad_color(word)
  if color.alpha() != 255 { fail Mistake.bad_color(word) }
  Pixel { red: color.red(), green: color.green(), blue: color.blue() }
}
