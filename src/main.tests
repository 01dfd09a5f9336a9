// These tests run the real main on a simulated machine.
import server/scenarios {
  CommandResult, check_concurrent, read_file, read_file_bytes, run_command, write_file,
}

// The textures are flat, so that a test can say what every byte has to be.
const lists: [(Str, [u8])] = [
  ("flat", "a clouds 2 1 #414243 #414243\n"),
  ("other", "b clouds 4 2 navy white\n"),
]

fn with_tool(scene: fn()) { scenarios.run(main, autostart: false, files: lists, scene) }

fn refusal(exit_code: u8, message: Str) -> CommandResult {
  CommandResult { exit_code, stderr: "atlas: {message}\n" }
}

test "saves the picture and its index in a new folder" with scenarios {
  with_tool(() => {
    expect run_command("flat art/out --padding 0") == CommandResult {
      stdout: "checked 2 levels, and found no seams\nsaved an atlas of 2 by 3 pixels\n",
    }

    expect read_file("art/out/atlas.ppm") == "P6\n2 3\n255\n{"ABC".repeat(5)}\0\0\0"
    expect read_file("art/out/atlas.txt") == """
      # atlas WIDTH HEIGHT PADDING
      atlas 2 3 0
      # tile NAME LEVEL X Y SIZE
      tile a 0 0 0 2
      tile a 1 0 2 1

      """
  })
}

test "the padding is 2 unless it's given, and can't be negative" with scenarios {
  with_tool(() => {
    expect run_command("flat out").exit_code == 0
    expect read_file("out/atlas.txt")?.contains("tile a 0 2 2 2\n") == true
    expect run_command("flat out --padding -1").exit_code == 2
  })
}

test "the padding can't be more than 16,384" with scenarios {
  with_tool(() => {
    expect run_command("flat out --padding 16385").exit_code == 2
  })
}

test "a list that's missing or wrong saves nothing" with scenarios {
  with_tool(() => {
    expect run_command("x out") == refusal(2, "\"x\": no such file or folder")
    write_file("x", "")
    expect run_command("x out") == refusal(2, "there are no textures in the list")
    write_file("x", "a clouds 2 1 red blue\nb clouds 100 1 red blue\n")
    expect run_command("x out")
      == refusal(2, "line 2: the size '100' isn't a power of two from 1 to 16384")
    expect read_file_bytes("out/atlas.ppm") is none
  })
}

test "a folder that can't be made is reported" with scenarios {
  with_tool(() => {
    expect run_command("flat other") == refusal(3, "\"other\": it isn't a folder")
  })
}

test "the list is never overwritten" with scenarios {
  name = each("atlas.txt", "atlas.ppm")
  with_tool(() => {
    write_file(name, "a moss 2 1 red blue")
    expect run_command("{name} .") == refusal(2, "the atlas would replace the list of textures")
    expect read_file(name) == "a moss 2 1 red blue"
  })
}

test "an index that can't be replaced is reported, and the old picture stays" with scenarios {
  with_tool(() => {
    write_file("out/atlas.ppm", "old")
    write_file("out/atlas.txt/in-the-way", "")
    result = run_command("flat out")
    expect (result.exit_code, result.stdout) == (3, "")
    expect read_file("out/atlas.ppm") == "old"
  })
}

test "two runs into one folder act as if one ran after the other" with scenarios {
  with_tool(() => check_concurrent("flat out", "other out"))
}
