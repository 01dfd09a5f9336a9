// These tests run the real main on a simulated machine.
import server/scenarios {
  CommandResult, check_concurrent, read_file, read_file_bytes, run_command, write_file,
}

// The textures are flat, so that a test can say what every byte has to be.
const lists: [(Str, [u8])] = [
  ("flat", "a clouds 2 1 #414243 #414243\n"),
  ("other", "b clouds 4 2 navy white\n"),
  ("two", "wall stone 64 4 black white\nfloor sand 64 4 tan white seed=3\n"),
  ("dots", "a sand 1 1 red tan\nb sand 1 1 red blue\nc sand 1 1 tan blue\n"),
]

fn with_tool(scene: fn()) { scenarios.run(main, autostart: false, files: lists, scene) }

fn success(levels: Int, saved: Str) -> CommandResult {
  CommandResult { stdout: "checked {levels} levels, and found no seams\nsaved {saved} pixels\n" }
}

fn refusal(exit_code: u8, message: Str) -> CommandResult {
  CommandResult { exit_code, stderr: "atlas: {message}\n" }
}

// A single atlas

test "saves the picture and its index in a new folder" with scenarios {
  with_tool(() => {
    expect run_command("flat art/out --padding 0") == CommandResult {
      stdout: "checked 2 levels, and found no seams\nsaved an atlas of 2 by 3 pixels\n",
    }

    expect read_file("art/out/atlas.ppm") == "P6\n2 3\n255\n{"ABC".repeat(5)}\0\0\0"
    expect read_file("art/out/atlas.txt") == """
      # atlas WIDTH HEIGHT PADDING
      atlas 2 3 0
      # tile NAME LEVEL X Y SIZE
      tile a 0 0 0 2
      tile a 1 0 2 1

      """
  })
}

test "the padding is 2 unless it's given, and can't be negative" with scenarios {
  with_tool(() => {
    expect run_command("flat out").exit_code == 0
    expect read_file("out/atlas.txt")?.contains("tile a 0 2 2 2\n") == true
    expect run_command("flat out --padding -1").exit_code == 2
  })
}

test "the padding can't be more than 16,384" with scenarios {
  with_tool(() => {
    expect run_command("flat out --padding 16385").exit_code == 2
  })
}

// Reading the list

test "a list may have a byte-order mark, comments, and any line ends and spaces" with scenarios {
  with_tool(() => {
    wall = "\u{feff}# the cave\r\n\r\nwall\tstone 64 4 black white\r\n"
    write_file("x", "{wall}  # its floor\rfloor\u{a0}sand 64 4 tan white seed=3")
    expect run_command("x out") == success(14, "an atlas of 136 by 104")
  })
}

test "a list that's missing or wrong saves nothing" with scenarios {
  with_tool(() => {
    expect run_command("x out") == refusal(2, "\"x\": no such file or folder")
    write_file("x", each("", "# nothing yet\n\n"))
    expect run_command("x out") == refusal(2, "there are no textures in the list")
    write_file("x", "a clouds 2 1 red blue\nb clouds 100 1 red blue\n")
    expect run_command("x out")
      == refusal(2, "line 2: the size '100' isn't a power of two from 1 to 16384")
    write_file("x", "# walls\nwall stone 64 4 black white\nbrick stone 100 4 black white\n")
    expect run_command("x out")
      == refusal(2, "line 3: the size '100' isn't a power of two from 1 to 16384")
    write_file("x", "wall stone 64 4 black white\nwall sand 16 2 tan white\n")
    expect run_command("x out") == refusal(2, "line 2: there's already a texture named 'wall'")
    expect read_file_bytes("out/atlas.ppm") is none
  })
}

// Pages

test "saves numbered pages and one index" with scenarios {
  with_tool(() => {
    expect run_command("two out --max-size 104") == success(14, "2 pages of at most 104 by 104")
    expect read_file("out/atlas.txt")?.starts_with("""
      # pages COUNT PADDING
      pages 2 2
      # page NUMBER WIDTH HEIGHT
      page 0 68 104
      page 1 68 104
      # tile NAME LEVEL X Y SIZE PAGE
      tile floor 0 2 2 64 0

      """)
      == true
    for page in 0..2 {
      expect read_file_bytes("out/atlas-{page}.ppm")?.starts_with("P6\n68 104\n") == true
    }

    expect read_file_bytes("out/atlas.ppm") is none
  })
}

test "an atlas that's within the limit is saved as page 0" with scenarios {
  with_tool(() => {
    expect run_command("two whole") == success(14, "an atlas of 136 by 104")
    expect run_command("two out --max-size 4096") == success(14, "1 page of at most 4096 by 4096")
    expect read_file_bytes("out/atlas-0.ppm") == read_file_bytes("whole/atlas.ppm")
  })
}

test "the limit is a whole number from 1 up" with scenarios {
  with_tool(() => {
    for limit in ["0", "-1", "1.5", "big"] {
      expect run_command("dots out -p 0 --max-size {limit}").exit_code == 2
    }

    expect run_command("dots out -p 0 --max-size 1") == success(3, "3 pages of at most 1 by 1")
    expect run_command("dots out --max-size {Int.max_value()}").exit_code == 0
  })
}

test "small textures that come first in the list still go beside the large ones" with scenarios {
  with_tool(() => {
    small = List.filled_by(3, n => "small{n} moss 16 2 black green\n")
    large = List.filled_by(3, n => "large{n} stone 64 4 black white seed={n}\n")
    write_file("x", (small + large).join(""))
    expect run_command("x out --max-size 104") == success(36, "3 pages of at most 104 by 104")
  })
}

test "groups aren't split, even to save a page" with scenarios {
  with_tool(() => {
    var list = ""
    for n, ending in ["group=G", "seed=1 group=G", "group=G seed=2"] {
      for group in ["a", "b", "c", "d"] {
        list.add("{group}{n} clouds 1 1 blue white {ending.replace("G", group)}\n")
      }
    }

    write_file("x", list)
    expect run_command("x out --max-size 2 --padding 0") == success(12, "4 pages of at most 2 by 2")
  })
}

test "a texture or a group that's too large is named, and nothing is saved" with scenarios {
  with_tool(() => {
    advice = "doesn't fit on a page, but the whole list builds with --max-size"
    write_file("x", "dot sand 4 1 tan white\nwall stone 64 4 black white\n")
    expect run_command("x out --max-size 103") == refusal(2, "the texture 'wall' {advice} 104")
    write_file(
      "x",
      "wall stone 64 4 black white group=cave\nfloor sand 64 4 tan white group=cave seed=3\n",
    )
    expect run_command("x out --max-size 104") == refusal(2, "the group 'cave' {advice} 136")
    expect read_file("out/atlas.txt") is none
    expect run_command("x out") == success(14, "an atlas of 136 by 104")
    expect run_command("x out --max-size 136") == success(14, "1 page of at most 136 by 136")
  })
}

test "a higher limit doesn't refuse a group that a lower one takes" with scenarios {
  (sizes, limit, levels): (List<Int>, Int, Int) = each(
    ([64, 64, 32, 8, 8, 8, 8, 4], each(149, 150, 151), 39),
    ([64, 64, 64, 32, 32, 32, 8, 4, 4, 4, 4], 192, 55),
  )

  with_tool(() => {
    lines = List.filled_by(sizes.size, n => "t{n} sand {sizes[n]} 1 black white group=cave\n")
    write_file("x", lines.join(""))
    expect run_command("x out --padding 4 --max-size {limit}")
      == success(levels, "1 page of at most {limit} by {limit}")
  })
}

// Powers of two

test "--power-of-two rounds up each side of the atlas" with scenarios {
  with_tool(() => {
    write_file("x", "wall stone 64 4 black white\n")
    expect run_command("x out --power-of-two") == success(7, "an atlas of 128 by 128")
    write_file("x", "patch moss 16 2 black green\n")
    expect run_command("x out --power-of-two") == success(5, "an atlas of 32 by 64")
    expect run_command("--power-of-two two out") == success(14, "an atlas of 256 by 128")
    expect run_command("two out") == success(14, "an atlas of 136 by 104")
  })
}

test "a side of 1 is a power of two, and the padding counts toward a side" with scenarios {
  with_tool(() => {
    write_file("x", "dot clouds 1 1 blue white\n")
    for (padding, side) in [(0, 1), (4, 16)] {
      expect run_command("x out --power-of-two --padding {padding}") == CommandResult {
        stdout: "checked 1 level, and found no seams\nsaved an atlas of {side} by {side} pixels\n",
      }
    }
  })
}

test "the picture and its index both have the rounded size" with scenarios {
  with_tool(() => {
    expect run_command("flat out --padding 0 --power-of-two") == success(2, "an atlas of 2 by 4")
    expect read_file("out/atlas.ppm") == "P6\n2 4\n255\n{"ABC".repeat(5)}{"\0\0\0".repeat(3)}"
    expect read_file("out/atlas.txt")?.contains("\natlas 2 4 0\n") == true
  })
}

test "--power-of-two takes no value, and is in the help" with scenarios {
  with_tool(() => {
    expect run_command("flat out --power-of-two=4").exit_code == 2
    expect run_command("--help").stdout.contains("--power-of-two")
  })
}

test "each page is rounded up on its own" with scenarios {
  with_tool(() => {
    expect run_command("two out --power-of-two --max-size 128")
      == success(14, "2 pages of at most 128 by 128")
    expect run_command("two out --power-of-two --max-size 256")
      == success(14, "1 page of at most 256 by 256")

    // Four of these fill a page, and the fifth has one to itself.
    write_file("x", List.filled_by(5, n => "dot{n} sand 1 1 red tan\n").join(""))
    expect run_command("x out --power-of-two --max-size 16 --padding 3").exit_code == 0
    expect read_file("out/atlas.txt")?.contains("page 0 16 16\npage 1 8 8\n") == true
    expect read_file_bytes("out/atlas-1.ppm")?.starts_with("P6\n8 8\n") == true
  })
}

test "no page is rounded up past a limit that isn't a power of two" with scenarios {
  with_tool(() => {
    advice = "doesn't fit on a page, but the whole list builds with --max-size 128"
    expect run_command("two out --power-of-two --max-size 104")
      == refusal(2, "the texture 'floor' {advice}")
    expect read_file("out/atlas.txt") is none
    expect run_command("two out --power-of-two --max-size 200")
      == success(14, "2 pages of at most 200 by 200")
    expect read_file("out/atlas.txt")?.contains("page 0 128 128\npage 1 128 128\n") == true
  })
}

test "a texture that only fits the limit before it's rounded up is refused" with scenarios {
  with_tool(() => {
    advice = "doesn't fit on a page, but the whole list builds with --max-size 256"
    write_file("x", "wall stone 128 4 black white\n")
    expect run_command("x out --power-of-two --max-size 200")
      == refusal(2, "the texture 'wall' {advice}")
  })
}

// Protecting the list

test "the list is never overwritten" with scenarios {
  (path, folder) = each(("atlas.txt", "."), ("atlas.ppm", "."), ("out/atlas.txt", "out"))
  with_tool(() => {
    write_file(path, "a moss 2 1 red blue")
    expect run_command("{path} {folder}")
      == refusal(2, "the atlas would replace the list of textures")
    expect read_file(path) == "a moss 2 1 red blue"
  })
}

test "a page never overwrites the list" with scenarios {
  with_tool(() => {
    list = read_file("two") else panic("it's one of the lists")
    write_file("out/atlas-1.ppm", list)
    expect run_command("out/atlas-1.ppm out --max-size 104")
      == refusal(2, "the atlas would replace the list of textures")
    expect read_file("out/atlas-1.ppm") == list
    expect run_command("out/atlas-1.ppm out --max-size 136").exit_code == 0
  })
}

test "a list that took a stale page's place isn't removed" with scenarios {
  with_tool(() => {
    expect run_command("dots out --max-size 5").exit_code == 0
    write_file("out/atlas-2.ppm", "a moss 2 1 red blue")
    expect run_command("out/atlas-2.ppm out {each("-p 2", "--max-size 99")}")
      == refusal(2, "saving the atlas would remove the list of textures")
    expect read_file("out/atlas-2.ppm") == "a moss 2 1 red blue"
  })
}

test "a list with a picture's name is only in the way if the index describes it" with scenarios {
  dot = "pages 1 2\npage 0 6 11\n\ntile dot 0 2 2 2 0\ntile dot 1 2 8 1 0\n"
  with_tool(() => {
    list = read_file("two") else panic("it's one of the lists")
    write_file("out/atlas-0.ppm", list)
    write_file("out/atlas.txt", dot)
    expect run_command("out/atlas-0.ppm out")
      == refusal(2, "saving the atlas would remove the list of textures")

    for index in ["{dot}tile dot 1 2 8 1 0\n", dot.replace("6 11", "6 10")] {
      write_file("out/atlas.txt", index)
      expect run_command("out/atlas-0.ppm out") == success(14, "an atlas of 136 by 104")
    }

    write_file("out/atlas.ppm", list)
    write_file("out/atlas.txt", "atlas 640 480 0\ntile hero 0 0 32 48\n")
    expect run_command("out/atlas.ppm out --max-size 104")
      == success(14, "2 pages of at most 104 by 104")
    expect read_file("out/atlas.ppm") == list
  })
}

test "a list that's kept in the drafts folder isn't removed" with scenarios {
  path = each("out/.atlas-drafts/list.txt", "out/.atlas-drafts/lists/list.txt")
  with_tool(() => {
    list = read_file("two") else panic("it's one of the lists")
    write_file(path, list)
    expect run_command("{path} out")
      == refusal(2, "saving the atlas would remove the list of textures")
    expect read_file(path) == list and read_file("out/atlas.txt") is none
    expect run_command("{path} other-out") == success(14, "an atlas of 136 by 104")
  })
}

// What's already in the folder

test "a folder that can't be made is reported" with scenarios {
  with_tool(() => {
    expect run_command("flat other") == refusal(3, "\"other\": it isn't a folder")
    write_file("out", "a file, not a folder\n")
    expect run_command("two out") == refusal(3, "\"out\": it isn't a folder")
  })
}

test "an index that can't be replaced is reported, and the old picture stays" with scenarios {
  with_tool(() => {
    write_file("out/atlas.ppm", "old")
    write_file("out/atlas.txt/in-the-way", "")
    result = run_command("flat out")
    expect (result.exit_code, result.stdout) == (3, "")
    expect read_file("out/atlas.ppm") == "old"
  })
}

test "a picture stays if its index is one that the builder couldn't have written" with scenarios {
  with_tool(() => {
    write_file("out/atlas.ppm", "mine")
    write_file("out/atlas.txt", "atlas 640 480 0\ntile hero 0 0 32 48\n")
    expect run_command("two out --max-size 104") == success(14, "2 pages of at most 104 by 104")
    expect read_file("out/atlas.ppm") == "mine"
  })
}

test "old pages stay once their index has been made impossible" with scenarios {
  (line, edited) = each(
    ("tile wall 0 2 2 64 1\n", "tile wall 0 2 2 64 1\ntile wall 99 5000 5000 63 0\n"),
    ("tile wall 0 2 2 64 1\n", "tile wall 0 2 2 64 1\ntile wall 0 2 2 64 1\n"),
    ("page 1 68 104\n", "page 1 0 0\n"),
    ("pages 2 2\n", "pages 2 99999\n"),
  )

  with_tool(() => {
    expect run_command("two out --max-size 104").exit_code == 0
    index = read_file("out/atlas.txt") else panic("it was saved")
    expect index.contains(line)
    write_file("out/atlas.txt", index.replace(line, edited))
    expect run_command("two out") == success(14, "an atlas of 136 by 104")
    for page in 0..2 { expect read_file_bytes("out/atlas-{page}.ppm") is not none }
  })
}

// Two runs at once

test "two runs into one folder act as if one ran after the other" with scenarios {
  with_tool(() => check_concurrent("flat out", "other out"))
}

test "two runs with different pages act as if one ran after the other" with scenarios {
  with_tool(
    () => check_concurrent("dots out --max-size 5", each("other out", "other out --max-size 99"))
  )
}
