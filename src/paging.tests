import random
import ./helpers { exact, rounded }
import ./tiles

fn texture_of(name: Str, size: Int, group: Text? = none) -> Texture {
  Texture { ..textures.parse_list("{name} sand 1 1 red tan")[0], size, group }
}

fn many(count: Int, size: Int) -> List<Texture> {
  List.filled_by(count, n => texture_of("{size}-{n}", size))
}

fn names_on(pages: [List<Texture>]) -> List<Text> {
  pages.map(page => page.map(texture => texture.name).join(" "))
}

// The padded levels, worked out without a Load.
fn sides_of(textures: [Texture], padding: Padding) -> List<Side> {
  var sides = List<Side>()
  for texture in textures {
    var size: Int = texture.size
    while size > 0 {
      sides.push(size + 2 * padding)
      size /= 2
    }
  }

  sides.sorted().reversed()
}

expect 1 << (size_count - 1) == tiles.max_size

test "forty 512-pixel textures take one page of 4,096, and a hundred take three" {
  expect split(many(40, 512), exact(2, 4096)).size == 1
  expect split(many(100, 512), exact(2, 4096)).size == 3
}

test "small textures fill the room beside large ones" {
  expect split(many(3, 16) + many(3, 64), exact(2, 104)).size == 3

  // Four of the large ones fit across, and leave a strip at the right and at the bottom.
  expect split(many(160, 64) + many(700, 8), exact(2, 400)).size == 8
}

test "a large group is placed before textures that are larger than any of its own" {
  groups = List.filled_by(240, n => texture_of("dot-{n}", 1, "group-{n / 40}"))
  expect split(many(24, 2) + groups, exact(0, 8)).size == 6
}

test "a group keeps to one page, and doesn't take in a texture of the same name" {
  list = [texture_of("a", 1, "b"), texture_of("b", 1), texture_of("c", 1, "b")]
  expect names_on(split(list + [texture_of("d", 1, "b"), texture_of("e", 1, "b")], exact(0, 2)))
    == ["a c d e", "b"]
}

test "a refusal names the texture or the group, and a limit for the whole list" {
  cave = [texture_of("a", 1), texture_of("b", 64, "cave"), texture_of("c", 64, "cave")]
  expect split(cave, exact(2, 104)) fails TooLarge { bundle: :group("cave"), working_limit: 136 }
  expect split([texture_of("a", 64), texture_of("b", 128)], exact(2, 103)) fails TooLarge {
    bundle: :texture("a"),
    working_limit: 200,
  }
}

test "the largest texture and padding are planned without overflow" {
  list = many(3, tiles.max_size)
  expect split(list, exact(tiles.max_size, Int.max_value())) == [list]
  expect split(list, exact(tiles.max_size, 150_000)).size == 3
  expect split(list, exact(tiles.max_size, 1)) fails TooLarge { .. }
}

type Halvings = Int where 0 <= it <= 5
type Thin = Int where 0 <= it <= 3
type Limit = Int where 1 <= it <= 120
type Group = a | b | c
data Choice { halvings: Halvings, group: Group? }

fn list_of(choices: [Choice]) -> List<Texture> {
  List.filled_by(choices.size, n => {
    texture_of("t{n}", 1 << choices[n].halvings, choices[n].group.map(group => copy group.name))
  })
}

fn check_pages(list: [Texture], padding: Padding, limit: MaxSize) {
  pages = split(list, exact(padding, limit))
  expect pages.flat_map(page => page.map(texture => texture.name)).sorted()
    == list.map(texture => texture.name).sorted()
  for page in pages {
    expect not page.is_empty()
    expect packing.pack_within(sides_of(page, padding), limit) is not none
  }

  for group in Group.all {
    expect pages.count(page => page.any(texture => texture.group == group.name)) <= 1
  }

  if packing.pack(sides_of(list, padding)).longer_side() <= limit {
    expect pages == [copy list]
  } else {
    expect split(list.reversed(), exact(padding, limit)) == pages
  }
}

test "any list is split into pages that have room, or is rightly refused" (
  first: Choice,
  rest: List<Choice>,
  padding: Thin,
  limit: Limit,
) {
  list = list_of([first] + rest)
  check_pages(list, padding, limit) catch TooLarge(refusal) {
    members = list.filter(texture => bundle_of(texture) == refusal.bundle)
    expect packing.pack(sides_of(members, padding)).longer_side() > limit
    expect refusal.working_limit > limit
    check_pages(list, padding, refusal.working_limit)
  }
}

test "a group whose own atlas is just within the limit is never refused" (
  first: Halvings,
  rest: List<Halvings>,
  padding: Thin,
) {
  choices = ([first] + rest).map(halvings => Choice { halvings, group: :a })
  limit = packing.pack(sides_of(list_of(choices), padding)).longer_side()
  check_pages(
    list_of(choices + choices.map(choice => Choice { ..choice, group: :b })),
    padding,
    limit,
  )
}

test "nor is one that only fits in its usual layout" {
  list = [texture_of("a", 1, "g"), texture_of("b", 8, "g"), texture_of("c", 8, "g")]
  expect load_of(list).usual_side(3) == 32
  expect blocks.place_at(load_of(list).runs(3), 32) is none
  expect blocks.place_at_or_below(load_of(list).runs(3), 32) is none
  check_pages(list + many(5, 1), 3, 32)
}

test "pages that will be rounded up are filled to the last power of two within the limit" {
  list = many(2, 64)
  expect split(list, exact(2, each(136, 255))).size == 1
  expect split(list, rounded(2, each(128, 136, 255))).size == 2
  expect split(list, rounded(2, each(256, Int.max_value()))).size == 1
}

test "a texture that would be rounded up past the limit is refused" {
  expect split(many(1, 64), rounded(2, each(1, 104, 127))) fails TooLarge {
    bundle: :texture("64-0"),
    working_limit: 128,
  }
}

test "with rounding, any list has room on its rounded pages, or is told a limit that works" (
  first: Choice,
  rest: List<Choice>,
  padding: Thin,
  limit: Limit,
) {
  list = list_of([first] + rest)
  check_rounded_pages(list, padding, limit) catch TooLarge(refusal) {
    members = list.filter(texture => bundle_of(texture) == refusal.bundle)
    expect packing.pack(sides_of(members, padding)).longer_side() > last_power_of_two(limit)
    expect refusal.working_limit > limit and refusal.working_limit.is_power_of_two()
    check_rounded_pages(list, padding, refusal.working_limit)
  }
}

fn check_rounded_pages(list: [Texture], padding: Padding, limit: MaxSize) {
  pages = split(list, rounded(padding, limit))
  expect pages == split(list, exact(padding, last_power_of_two(limit)))
  check_pages(list, padding, last_power_of_two(limit))
}

// Worked out without a Rounding.
fn last_power_of_two(limit: MaxSize) -> MaxSize {
  var power = 1
  while 2 * power <= limit { power *= 2 }
  power
}

// Few groups trouble the packer, and only at a few limits. So this tries many, at every limit.
test "a list has room on its pages at every limit from the first that takes it" {
  var rng = random.new(each(0..150))
  padding = rng.below(6)
  group = List.filled_by(2 + rng.below(12), n => texture_of("t{n}", 1 << rng.below(7), "cave"))
  list = group + many(rng.below(3), 4)

  var has_built = false
  for limit in 1..=load_of(list).usual_side(padding) {
    pages = split(list, exact(padding, limit)) catch TooLarge(_) {
      expect not has_built
      continue
    }

    has_built = true
    for page in pages {
      expect packing.pack_within(sides_of(page, padding), limit) is not none
    }
  }

  expect has_built
}
