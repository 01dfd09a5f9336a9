// atlas LIST FOLDER [--padding N] [--max-size N] [--power-of-two]
import cli
import io
import system
import ./builder
import ./lengths { MaxSize, Padding }
import ./output
import ./pages { PageSet }
import ./paging
import ./rounding { Rounding }
import ./sizing { Sizing }
import ./textures

// The only thing that's ever saved is an atlas that was built, and so checked, in this run.
claim before output.save(page_set, _) {
  any builder.build_pages returned built { identical(page_set, built) }
}

claim never uses files except [files.read, output.save]

// Renders seamless textures, and saves all their mip levels in FOLDER as atlas.ppm and atlas.txt.
// Each line of LIST is: NAME KIND SIZE PERIOD COLOR COLOR... [seed=N] [group=NAME]
data Options {
  list: cli.File,
  folder: cli.File,
  padding: Padding = 2,  // pixels on each side of each level
  max_size: MaxSize?,    // save pages of at most N by N pixels: atlas-0.ppm and so on
  power_of_two: Bool,    // add black to each picture, until its sides are powers of two
}

Options is cli.Cli {
  list as "LIST", folder as "FOLDER", padding as "-p --padding", max_size as "--max-size N"
}

fn Options.sizing(self) -> Sizing {
  claim result.padding == @padding and result.max_size == @max_size
  claim (result.rounding is :power_of_two) == @power_of_two

  rounding: Rounding = if @power_of_two { :power_of_two } else { :exact }
  Sizing { padding: @padding, max_size: @max_size, rounding }
}

// This is the user's mistake, while any other io.Error is a failure to save.
data UnreadableList { cause: io.Error }

fn run(options: Options) {
  // The atlas is built from the whole list, with the options that were asked for.
  claim before paging.split(list, sizing) {
    sizing == options.sizing() and any textures.parse_list returned parsed { list == parsed }
  }

  claim before builder.build_pages(textures_by_page, sizing) {
    sizing == options.sizing() and any paging.split returned split { textures_by_page == split }
  }

  // An engine that asks for powers of two gets them, and rounding up never passes the limit.
  claim before output.save(page_set, _) {
    every picture in page_set.pictures {
      picture.is_within(options.max_size)
        and if options.power_of_two {
          picture.width.is_power_of_two() and picture.height.is_power_of_two()
        }
    }
  }

  claim before output.save(_, plan) { output.check_before_rendering(plan) returned _ }

  (list_file, sizing) = (options.list.path(), options.sizing())
  text = io.read_text(list_file) catch cause { fail UnreadableList { cause } }
  list = textures.parse_list(text)
  textures_by_page = paging.split(list, sizing)

  picture_names = pages.picture_names(textures_by_page.size, sizing.max_size)
  plan = output.Plan { folder: options.folder.path(), picture_names, list_file }
  output.check_before_rendering(plan)

  page_set = builder.build_pages(textures_by_page, sizing)
  output.save(page_set, plan)

  levels = page_set.pictures.sum(picture => picture.entries.size)
  Console.print("checked {levels.with_noun("level", "levels")}, and found no seams")
  Console.print("saved {describe(page_set)} pixels")
}

fn describe(page_set: PageSet) -> Text {
  match page_set.max_size {
    none => "an atlas of {page_set.pictures[0].width} by {page_set.pictures[0].height}"
    some(limit) =>
      "{page_set.pictures.size.with_noun("page", "pages")} of at most {limit} by {limit}"
  }
}

// Prints the message on standard error, with any control characters escaped, and returns the code.
fn report_error(exit_code: u8, message: Str) -> u8 {
  io.report(exit_code, "atlas: {system.unquoted_line(message)}")
}

fn main() -> u8 {
  claim if builder.build failed _ { result == 1 and output.save never called }
  claim if result == 1 { builder.build failed _ }
  claim if textures.parse_list failed _ { result == 2 and output.save never called }
  claim if paging.split failed _ {
    result == 2 and builder.build never called and output.save never called
  }

  claim if output.save failed io.Error(_) { result == 3 }
  claim if output.save failed output.ListAtRisk(_) { result == 2 }
  claim if cli.read<Options> returned _ { (result == 0) == output.save returned _ }

  options = cli.read<Options>("atlas") catch e { return cli.report(e) }
  run(options) catch failure {
    return match failure {
      builder.SeamFound(seam) => report_error(1, seam.message())
      UnreadableList(unreadable) => report_error(2, "{unreadable.cause}")
      textures.ListError(mistake) => report_error(2, mistake.message())
      paging.TooLarge(refusal) => report_error(2, refusal.message())
      output.ListAtRisk(risk) => report_error(2, risk.message)
      io.Error(cause) => report_error(3, "{cause}")
    }
  }

  0
}
