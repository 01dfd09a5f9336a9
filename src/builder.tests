import crc
import ./helpers { exact }
import ./lengths { MaxSize }
import ./light { Pixel }
import ./paging
import ./textures { Kind, Ramp }

test "every level of every texture is in the atlas once" {
  list = textures.parse_list("a clouds 2 1 red blue\nb clouds 8 2 tan green\nc clouds 1 1 red tan")
  entries = build(list, exact(1, none)).entries
  expect entries.map(entry => "{entry.name}{entry.level}:{entry.size}").join(" ")
    == "b0:8 b1:4 a0:2 b2:2 a1:1 b3:1 c0:1"
}

type Halvings = Int where 0 <= it <= 5

test "no texture has a seam" (kind: Kind, halvings: Halvings, cells: u8, ramp: Ramp, seed: u64) {
  size = 1 << halvings
  texture = Texture { name: "a", kind, size, period: 1 + Int(cells) % size, ramp, seed }
  expect build([texture], exact(1, none)).entries.size == halvings + 1
}

test "a tile that's cut from a larger one is refused" {
  kind = each(Kind.all)
  texture = textures.parse_list("rock {kind.name} 16 2 black white")[0]
  larger = Texture { ..texture, size: 32, period: 4 }
  corner = tiles.filled_by(16, (x, y) => patterns.color_at(larger, x, y))
  expect checked_sprites(texture, mips.chain(corner)) fails SeamFound { name: "rock", level: 0 }
}

test "a seam at any one level is refused, and the level is named" {
  texture = textures.parse_list("rock stone 16 2 black white")[0]
  var levels = mips.chain(patterns.render(texture))
  level = each(0..5)
  right = levels[level]
  levels[level] = tiles.filled_by(right.size, (x, y) => {
    if x == 0 { right.at(x, y) / 2 } else { right.at(x, y) }
  })

  expect checked_sprites(texture, levels) fails SeamFound { name: "rock", level }
}

expect SeamFound { name: "rock", level: 3 }.message()
  == "'rock' has a seam at level 3, so nothing was saved"

// Cuts one texture out of an atlas: the rows of each of its levels, from the largest down.
fn cut_out(picture: Atlas, name: Str) -> List<Pixel> {
  entries = picture.entries.filter(entry => entry.name == name).sorted_by(entry => entry.level)
  var pixels = List<Pixel>()
  for entry in entries {
    for row in picture.rows[entry.y..entry.y + entry.size] {
      pixels.extend(row[entry.x..entry.x + entry.size])
    }
  }

  pixels
}

fn checksum_of_look(description: Str) -> u32 {
  pixels = cut_out(build(textures.parse_list("a {description}"), exact(2, none)), "a")
  crc.crc32(0, pixels.flat_map(pixel => [pixel.red, pixel.green, pixel.blue]))
}

// Games ship these pixels. If a checksum changes, so do their textures, so don't just update it.
test checksum_of_look {
  "stone 64 3 #102030 #a09060 #f0fff0"            => 0xa7daa6a9
  "stone 32 5 black white seed=7"                 => 0xe55950ce
  "stone 8 8 red blue seed=18446744073709551615"  => 0x221dd55e
  "moss 64 3 #102030 #a09060 #f0fff0"             => 0x131c93a6
  "moss 32 5 black white seed=7"                  => 0xcfafdbe8
  "moss 8 8 red blue seed=18446744073709551615"   => 0x4d2dfe4d
  "sand 64 3 #102030 #a09060 #f0fff0"             => 0xe121b52a
  "sand 32 5 black white seed=7"                  => 0x876faeac
  "sand 8 8 red blue seed=18446744073709551615"   => 0xd4c0df94
  "clouds 64 3 #102030 #a09060 #f0fff0"           => 0xdbf3f369
  "clouds 32 5 black white seed=7"                => 0x3ba636b7
  "clouds 8 8 red blue seed=18446744073709551615" => 0x63ccaee0
}

test "a look doesn't depend on the name, the other textures or the padding" {
  (kind, name, padding) = (each(Kind.all), each("b", "a-longer-name", "été"), each(0, 3))
  description = "{kind.name} 8 2 navy tan seed=5"
  alone = build(textures.parse_list("a {description}"), exact(2, none))
  list = textures.parse_list("x moss 16 3 red blue\n{name} {description}\ny sand 8 1 red blue")
  expect cut_out(build(list, exact(padding, none)), name) == cut_out(alone, "a")
}

test "without a limit, groups change nothing" {
  list =
    "a moss 8 2 red blue{each("", " group=x")}\nb sand 4 2 red blue\nc stone 8 2 red tan group=x"
  expect build(textures.parse_list(list), exact(2, none))
    == build(textures.parse_list(list.replace("group=x", "")), exact(2, none))
}

fn paged(text: Str, max_size: MaxSize?) -> PageSet {
  sizing = exact(2, max_size)
  build_pages(paging.split(textures.parse_list(text), sizing), sizing)
}

const mixed =
  "d moss 16 3 red blue\nc sand 8 1 red tan\nb stone 16 2 red tan\na clouds 2 1 red blue"

test "an atlas that's within the limit is the one page" {
  whole = build(textures.parse_list(mixed), exact(2, none))
  limit: MaxSize? = each(none, max(whole.width, whole.height), 4096)
  expect paged(mixed, limit).pictures == [whole]
}

test "a texture has the same pixels on a page, and is on no other" {
  (whole, pictures) = (build(textures.parse_list(mixed), exact(2, none)), paged(mixed, 32).pictures)
  expect pictures.size == 2
  for name in ["a", "b", "c", "d"] {
    expect pictures.map(picture => cut_out(picture, name)).filter(pixels => pixels.size > 0)
      == [cut_out(whole, name)]
  }
}
