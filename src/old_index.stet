// Reads the index that an earlier run saved. What it describes may be removed, so this is strict.
import ./pages

// Returns the names of the pictures that an index describes, which is none of them unless every
// line is understood.
pub fn pictures_in(text: Str) -> List<Text> {
  lines = text.lines().filter(line => not line.is_blank() and not line.starts_with("#"))
  if is_atlas_index(lines) { return [pages.atlas_name] }
  count = page_count(lines) else return []
  List.filled_by(count, pages.page_name)
}

fn is_atlas_index(lines: [Str]) -> Bool {
  lines.size > 0
    and numbers_in(lines[0], "atlas")?.size == 3
    and lines[1..].all(line => numbers_in(line, "tile")?.size == 4)
}

fn page_count(lines: [Str]) -> Size? {
  [count, _] = try numbers_in(try lines.first(), "pages") else return none
  if count >= lines.size { return none }

  for number, line in lines[1..count + 1] {
    [page, _, _] = try numbers_in(line, "page") else return none
    if page != number { return none }
  }

  for line in lines[count + 1..] {
    [_, _, _, _, page] = try numbers_in(line, "tile") else return none
    if page >= count { return none }
  }

  count
}

// Returns the numbers in a line that has this keyword, a name if it's a tile's, and only numbers.
fn numbers_in(line: Str, keyword: Str) -> List<Size>? {
  words = line.words().list()
  if words.first() != keyword { return none }

  var numbers = List<Size>()
  for word in try words.slice(if keyword == "tile" { 2 } else { 1 }, words.size) {
    numbers.push(try Size.of(try word.parse_digits(10)))
  }

  numbers
}
