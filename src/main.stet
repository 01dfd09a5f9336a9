// atlas LIST FOLDER [--padding N]
import cli
import io
import system
import ./atlas { Padding }
import ./builder
import ./output
import ./textures

// Renders seamless textures, and saves all their mip levels in FOLDER as atlas.ppm and atlas.txt.
// Each line of LIST is: NAME KIND SIZE PERIOD COLOR COLOR... [seed=N]
data Options {
  list: cli.File,
  folder: cli.File,
  padding: Padding = 2,  // pixels on each side of each level
}

Options is cli.Cli {
  list as "LIST", folder as "FOLDER", padding as "-p --padding"
}

// The ways that a run can fail. Each one holds the message for the user.
type Failure = seam(Text) | bad_input(Text) | write_failed(Text)

fn run(options: Options) {
  (list_file, folder) = (options.list.path(), options.folder.path())
  text = io.read_text(list_file) catch e { fail Failure.bad_input("{e}") }
  list = textures.parse_list(text) catch e { fail Failure.bad_input(e.message()) }
  is_in_the_way = output.would_replace(folder, list_file) catch e {
    fail Failure.write_failed("{e}")
  }

  if is_in_the_way {
    fail Failure.bad_input("the atlas would replace the list of textures")
  }

  packed = builder.build(list, options.padding) catch e {
    fail Failure.seam("'{e.name}' has a seam at level {e.level}, so nothing was saved")
  }

  output.save(packed, folder) catch e { fail Failure.write_failed("{e}") }
  Console.print("checked {packed.entries.size.with_noun("level", "levels")}, and found no seams")
  Console.print("saved an atlas of {packed.width} by {packed.height} pixels")
}

// Prints the message on standard error, with any control characters escaped, and returns the code.
fn report_error(exit_code: u8, message: Str) -> u8 {
  io.report(exit_code, "atlas: {system.unquoted_line(message)}")
}

fn main() -> u8 {
  options = cli.read<Options>("atlas") catch e { return cli.report(e) }
  run(options) catch failure {
    return match failure {
      :seam(message) => report_error(1, message)
      :bad_input(message) => report_error(2, message)
      :write_failed(message) => report_error(3, message)
    }
  }

  0
}
