import ./helpers { exact, rounded }
import ./index
import ./pages { PageSet }

// Each pixel's red is a letter, so that a picture can be read as text.
fn lettered(name: Str, level: Int, lines: [Str]) -> Sprite {
  tile = tiles.filled_by(lines.size, (x, y) => Pixel { red: lines[y][x], green: '1', blue: '2' })
  Sprite { name, level, tile }
}

fn Atlas.letters(self) -> List<Text> {
  @rows.map(row => row.map(pixel => if pixel == background { '.' } else { pixel.red }).utf8_lossy())
}

fn index_of(picture: Atlas) -> Text { index.text_of(PageSet([picture], picture.padding, none)) }

test "padding comes from the opposite edge, and its corners from the opposite corner" {
  atlas = Atlas([lettered("a", 0, ["abcd", "efgh", "ijkl", "mnop"])], exact(1, none))
  expect atlas.letters() == ["pmnopm", "dabcda", "hefghe", "lijkli", "pmnopm", "dabcda"]
}

test "padding that's wider than the tile goes on repeating it" {
  atlas = Atlas([lettered("a", 0, ["ab", "cd"])], exact(3, none))
  expect atlas.letters().join("") == ("dc".repeat(4) + "ba".repeat(4)).repeat(4)
}

test "each entry points inside its padding" {
  atlas = Atlas(
    [lettered("sand", 0, ["ab", "cd"]), lettered("sand", 1, ["e"]), lettered("moss", 0, ["m"])],
    exact(1, none),
  )
  expect atlas.letters() == ["dcdc..", "baba..", "dcdc..", "baba..", "eeemmm", "eeemmm", "eeemmm"]
  expect atlas.entries.map(entry => (entry.x, entry.y)) == [(1, 1), (1, 5), (4, 5)]
}

test "a PPM has its header, and then each row's red, green and blue" {
  atlas = Atlas([lettered("a", 0, ["ab", "cd"]), lettered("a", 1, ["e"])], exact(0, none))
  var file = List<u8>()
  atlas.write_ppm(piece => file.extend(piece))
  expect file == concat(["P6\n2 3\n255\n", "a12b12", "c12d12", "e12", [0, 0, 0]])
}

test "rounding up adds black at the right and the bottom, and moves nothing" {
  sprites = [lettered("a", 0, ["abcd", "efgh", "ijkl", "mnop"])]
  atlas = Atlas(sprites, rounded(1, none))
  expect atlas.letters() == [
    "pmnopm..", "dabcda..", "hefghe..", "lijkli..", "pmnopm..", "dabcda..", "........", "........",
  ]
  expect index_of(atlas)
    == index_of(Atlas(sprites, exact(1, none))).replace("atlas 6 6 1", "atlas 8 8 1")
}

test "each side is rounded on its own" {
  sprites = [lettered("a", 0, ["ab", "cd"]), lettered("a", 1, ["e"])]
  expect Atlas(sprites, rounded(0, none)).letters() == ["ab", "cd", "e.", ".."]
}

test "a layout that would be rounded up past the limit gives way to one that isn't" {
  dots = ["a", "b", "c"].map(name => lettered(name, 0, [name]))
  expect Atlas(dots, exact(0, 3)).letters() == ["a", "b", "c"]
  expect Atlas(dots, rounded(0, 3)).letters() == ["ab", "c."]
  expect Atlas(dots, rounded(0, 4)).letters() == ["a", "b", "c", "."]
}
