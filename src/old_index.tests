const one_atlas = "# atlas WIDTH HEIGHT PADDING\natlas 5 5 2\ntile été 0 2 2 1\n"
const two_pages = "pages 2 2\npage 0 5 5\npage 1 5 5\ntile a 0 2 2 1 1\ntile page 0 2 2 1 0\n"

test "an index describes its atlas or its pages, even after a checkout has changed its line ends" {
  ending = each("\n", "\r\n", "\n\n# note\n")
  expect pictures_in(one_atlas.replace("\n", ending)) == ["atlas.ppm"]
  expect pictures_in(two_pages.replace("\n", ending)) == ["atlas-0.ppm", "atlas-1.ppm"]
}

test "an index with anything wrong describes nothing" {
  text = each(
    "",
    "my notes",
    "atlas of the cave",
    "atlas 5 5",
    "{one_atlas}tile a 1 2",
    "{one_atlas}tile",
    "{one_atlas}{two_pages}",
    "pages 8 2\n",
    "pages 9999999999999999 2\npage 0 5 5\n",
    two_pages.replace(
      "pages 2",
      "pages {each("-1", "0", "1", "3", "two", "99999999999999999999")}",
    ),
    two_pages.replace("page 1", "page {each("0", "7", "../1")}"),
    "{two_pages}tile b 0 2 2 1 2\n",
    "{two_pages}tile b 0 2 2 1\n",
    "{two_pages}and some notes\n",
  )

  expect pictures_in(text).is_empty()
}

test "a damaged index never describes another picture" (position: u8, inserted: Text) {
  at = Int(position) % two_pages.size
  names = pictures_in("{two_pages[..at]}{inserted}{two_pages[at + 1..]}")
  expect names.is_empty() or names == ["atlas-0.ppm", "atlas-1.ppm"]
}
