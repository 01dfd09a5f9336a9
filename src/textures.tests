fn mistake_in(line: Str) -> Mistake? {
  _ = parse_texture(line) catch mistake { return mistake }
  none
}

test "a list may have comments, blank lines, tabs, CR LF and a byte-order mark" {
  black = Pixel { red: 0, green: 0, blue: 0 }
  white = Pixel { red: 255, green: 255, blue: 255 }
  blue = Pixel { red: 0x12, green: 0x34, blue: 0xab }
  expect parse_list(
    "\u{feff}# skies\r\n\r\nday\tclouds 64 3 #1234ab white\r\n  # dark\n  été clouds 1 1 #000 #1234AB #fff seed=7"
  )
    == [
      Texture { name: "day", kind: :clouds, size: 64, period: 3, ramp: [blue, white] },
      Texture {
        name: "été",
        kind: :clouds,
        size: 1,
        period: 1,
        ramp: [black, blue, white],
        seed: 7,
      },
    ]
}

type Halvings = Int where 0 <= it <= 14
data Choice { kind: Kind, halvings: Halvings, cells: u16, ramp: Ramp, seed: u64 }

fn Choice.texture(self, name: Str) -> Texture {
  size = 1 << @halvings
  Texture { name, kind: @kind, size, period: 1 + Int(@cells) % size, ramp: @ramp, seed: @seed }
}

fn line_for(texture: Texture) -> Text {
  hex_colors =
    texture.ramp.map(color => "#{color.red.hex(2)}{color.green.hex(2)}{color.blue.hex(2)}")
  "{texture.name} {texture.kind.name} {texture.size} {texture.period} {hex_colors.join(" ")} seed={texture.seed}"
}

test "any textures that are written as a list are read back" (first: Choice, rest: List<Choice>) {
  var list = List<Texture>()
  for index, choice in [first] + rest { list.push(choice.texture("Tile-{index}")) }
  expect parse_list(list.map(line_for).join("\n")) == list
}

table Space   | text: Str {
  plain       | " "
  tab         | "\t"
  no_break    | "\u{a0}"
  thin        | "\u{2009}"
  ideographic | "\u{3000}"
}

table Ending | text: Str {
  lf         | "\n"
  cr_lf      | "\r\n"
  cr         | "\r"
}

type Role = texture | comment | blank

// One line of a list, with all that an editor wouldn't show of it.
data Line {
  role: Role,
  choice: Choice,
  has_byte_order_mark: Bool,
  margin: List<Space>,
  gap: (Space, List<Space>),
  ending: Ending,
}

fn Line.text(self, name: Str) -> Text {
  mark = if @has_byte_order_mark { "\u{feff}" } else { "" }
  margin = @margin.map(space => space.text).join("")
  gap = ([@gap.0] + @gap.1).map(space => space.text).join("")
  words = line_for(@choice.texture(name)).replace(" ", gap)
  match @role {
    :texture => "{mark}{margin}{words}{margin}{@ending.text}"
    :comment => "{mark}{margin}#{words}{margin}{@ending.text}"
    :blank => "{mark}{margin} {@ending.text}"
  }
}

test "a list is read as it looks, and its lines are numbered as they look" (lines: List<Line>) {
  var text = "", list = List<Texture>()
  for index, line in lines {
    text.add(line.text("été-{index}"))
    if line.role is :texture { list.push(line.choice.texture("été-{index}")) }
  }

  if list.is_empty() {
    expect parse_list(text) fails :no_textures
  } else {
    expect parse_list(text) == list
  }

  expect message_for("{text}oops")?.starts_with("line {lines.size + 1}: ") == true
}

test "a size is a power of two" {
  size = each("0", "-8", "96", "32768", "8.0", "99999999999999999999")
  expect mistake_in("a clouds {size} 1 red blue") == :bad_size(size)
}

test "a period is from 1 to the size" {
  period = each("0", "-1", "9", "2.5")
  expect mistake_in("a clouds 8 {period} red blue") == :bad_period(period)
  expect mistake_in("a clouds 16384 16384 red blue") is none
}

test "a color is opaque" {
  color = each("#12", "123456", "reddish", "transparent", "#12345680", "seed=1")
  expect mistake_in("a clouds 8 2 red {color} blue") == :bad_color(color)
}

test "each other mistake in a line is named" {
  expect mistake_in("a clouds 8") == :incomplete
  expect mistake_in("a\u{1b}b clouds 8 2 red blue") == :unprintable_name
  expect mistake_in("a lava 8 2 red blue") == :unknown_kind("lava")
  expect mistake_in("a clouds 8 2") == :too_few_colors
  expect mistake_in("a clouds 8 2 red seed=1") == :too_few_colors
  expect mistake_in("a clouds 8 2 red blue seed=-1") == :bad_seed("-1")
}

fn seed_and_group(ending: Str) -> (u64, Text?) {
  texture = parse_texture("a clouds 8 2 red blue {ending}")
  expect texture.ramp.size == 2
  (texture.seed, texture.group)
}

test seed_and_group {
  ""                  => (0, none)
  "group=cave"        => (0, "cave")
  "group=cave seed=3" => (3, "cave")
  "seed=3 group=Été"  => (3, "Été")
  "group=seed=3"      => (0, "seed=3")
}

test "a line has at most one group, which has a name and follows the colors" {
  line = "a clouds 8 2 red blue"
  expect mistake_in("{line} {each("group=", "group= seed=1", "seed=1 group=")}") == :empty_group
  expect mistake_in("{line} group=a {each("group=a", "group=b", "seed=1 group=b")}") == :two_groups
  expect mistake_in("{line} group=a tan") == :bad_color("group=a")
  expect mistake_in("{line} seed=1 group=a seed=2") == :bad_color("seed=1")
  expect mistake_in("a clouds 8 2 red group=a") == :too_few_colors
}

fn message_for(text: Str) -> Text? {
  _ = parse_list(text) catch e { return e.message() }
  none
}

test message_for {
  "a clouds 8"                                   => "line 1: expected NAME KIND SIZE PERIOD COLOR COLOR..."
  "a\u{1b}b clouds 8 2 red blue"                 => "line 1: the name has a character that can't be printed"
  "# sky\n\na lava 8 2 red blue"                 => "line 3: 'lava' isn't one of the kinds: stone, moss, sand, clouds"
  "a clouds 8 9 red blue"                        => "line 1: the period '9' isn't a whole number from 1 to the tile's size"
  "a clouds 8 2 red #12"                         => "line 1: '#12' isn't an opaque color, such as #8d8779 or tan"
  "a clouds 8 2 red"                             => "line 1: a texture needs at least two colors"
  "a sand 1 1 red tan group="                    => "line 1: the group has no name"
  "a sand 1 1 red tan group=b group=c"           => "line 1: a texture can only be in one group"
  "a sand 1 1 red tan\na moss 1 1 red tan"       => "line 2: there's already a texture named 'a'"
  "a sand 1 1 red tan seed=18446744073709551616" => "line 1: the seed '18446744073709551616' isn't a whole number from 0 to 18446744073709551615"
}

test "a list needs a texture, and a different name for each" {
  expect parse_list("# nothing yet\n") fails :no_textures
  expect parse_list("a clouds 8 2 red blue\n\na clouds 4 2 red blue") fails :bad_line(
    3,
    :repeated_name("a"),
  )
}

test "a damaged list is read or refused, and never panics" (position: u8, inserted: Text) {
  valid = "# sky\nday clouds 64 3 #1234ab white seed=7\n"
  at = Int(position) % valid.size
  _ = parse_list("{valid[..at]}{inserted}{valid[at + 1..]}") catch e {
    expect not e.message().is_empty()
  }
}

fn names_in(text: Str) -> List<Text> { parse_list(text).map(texture => texture.name) }

test "a no-break space after a name isn't part of it" {
  expect names_in("wall\u{a0} stone 8 2 red blue") == ["wall"]
}

test "lists that each begin with a byte-order mark can be joined" {
  lists = ["wall stone 8 2 red blue\n", "#old moss 8 2 red blue\n", "sky clouds 8 2 red blue\n"]
  expect names_in(lists.map(list => "\u{feff}{list}").join("")) == ["wall", "sky"]
}

test "a comment ends at a carriage return" {
  expect names_in("wall stone 8 2 red blue\n# skies\rsky clouds 8 2 red blue\r") == ["wall", "sky"]
}
