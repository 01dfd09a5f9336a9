fn mistake_in(line: Str) -> Mistake? {
  _ = parse_texture(line) catch mistake { return mistake }
  none
}

test "a list may have comments, blank lines, tabs, CR LF and a byte-order mark" {
  black = Pixel { red: 0, green: 0, blue: 0 }
  white = Pixel { red: 255, green: 255, blue: 255 }
  blue = Pixel { red: 0x12, green: 0x34, blue: 0xab }
  expect parse_list(
    "\u{feff}# skies\r\n\r\nday\tclouds 64 3 #1234ab white\r\n  # dark\n  été clouds 1 1 #000 #1234AB #fff seed=7"
  )
    == [
      Texture { name: "day", kind: :clouds, size: 64, period: 3, ramp: [blue, white] },
      Texture {
        name: "été",
        kind: :clouds,
        size: 1,
        period: 1,
        ramp: [black, blue, white],
        seed: 7,
      },
    ]
}

test "a size is a power of two" {
  size = each("0", "-8", "96", "32768", "8.0", "99999999999999999999")
  expect mistake_in("a clouds {size} 1 red blue") == :bad_size(size)
}

test "a period is from 1 to the size" {
  period = each("0", "-1", "9", "2.5")
  expect mistake_in("a clouds 8 {period} red blue") == :bad_period(period)
  expect mistake_in("a clouds 16384 16384 red blue") is none
}

test "a color is opaque" {
  color = each("#12", "123456", "reddish", "transparent", "#12345680", "seed=1")
  expect mistake_in("a clouds 8 2 red {color} blue") == :bad_color(color)
}

test "each other mistake in a line is named" {
  expect mistake_in("a clouds 8") == :incomplete
  expect mistake_in("a\u{1b}b clouds 8 2 red blue") == :unprintable_name
  expect mistake_in("a lava 8 2 red blue") == :unknown_kind("lava")
  expect mistake_in("a clouds 8 2") == :too_few_colors
  expect mistake_in("a clouds 8 2 red seed=1") == :too_few_colors
  expect mistake_in("a clouds 8 2 red blue seed=-1") == :bad_seed("-1")
}

test "a list needs a texture, and a different name for each" {
  expect parse_list("# nothing yet\n") fails :no_textures
  expect parse_list("a clouds 8 2 red blue\n\na clouds 4 2 red blue") fails :bad_line(
    3,
    :repeated_name("a"),
  )
}

test "a damaged list is read or refused, and never panics" (position: u8, inserted: Text) {
  valid = "# sky\nday clouds 64 3 #1234ab white seed=7\n"
  at = Int(position) % valid.size
  _ = parse_list("{valid[..at]}{inserted}{valid[at + 1..]}") catch e {
    expect not e.message().is_empty()
  }
}
