// The command line. Only this module reads or writes files.
import cli
import io
import system
import ./chart
import ./film { Film }
import ./listing
import ./picture
import ./script
import ./sheet
import ./timing { Fps }

// Turns timed dialogue into talking cartoon faces.
data Options { command: Command }

type Command =
  | animate(script: cli.FileOrDash, Animate)  // write the picture, the sheet or both
  | sounds(script: cli.FileOrDash, Sounds)    // list each word's sounds, and those that are dropped
  | chart                                     // print an SVG of the mouth shapes and their sounds

data Animate {
  svg: cli.FileOrDash?,    // where to write the animated SVG
  sheet: cli.FileOrDash?,  // where to write the CSV sheet
  fps: Fps = 24,           // frames in each second
  no_captions: Bool,       // leave the speech balloons out of the SVG
} where svg is not none or sheet is not none, "give --svg, --sheet or both"

data Sounds {
  fps: Fps = 24,  // frames in each second
}

Options is cli.Cli { command as "COMMAND" }

// Each case holds the message for the user.
type Failure = bad_script(Text) | bad_file(Text) | not_written(Text)

fn read_film(file: cli.FileOrDash, fps: Fps) -> Film {
  bytes = io.reader_or_stdin(file.path()).read_all() catch e { fail Failure.bad_file("{e}") }
  text = bytes.utf8() else fail Failure.bad_script("the script has to be saved as UTF-8 text")
  faces = script.read(text) catch e {
    fail match e {
      script.Mistake(mistake) =>
        Failure.bad_script("line {mistake.line}: {mistake.problem.message()}")
      script.NoWords(_) => Failure.bad_script("the script has no words")
    }
  }

  film.make(faces, fps)
}

// A dash may stand for a file too, since the shell can redirect it.
fn output_path(file: cli.FileOrDash) -> Path { file.path() else "/dev/stdout" }

// Only a regular file can be overwritten. A terminal may be both read and written.
fn would_overwrite(output: cli.FileOrDash, input: cli.FileOrDash) -> Bool {
  path: Path = input.path() else "/dev/stdin"
  (io.stat(path)?.kind == :file and io.is_same_file(path, output_path(output))) catch e {
    fail Failure.bad_file("{e}")
  }
}

// Prints if there's no path.
fn write(path: Path?, fill: fn(fn([u8]) fails io.Error) fails io.Error) {
  io.save_or_print(path, fill) catch e { fail Failure.not_written("{e}") }
}

fn refuse_shared_output(options: Animate) {
  (some(svg), some(csv)) = (options.svg, options.sheet) else return
  is_one_file = io.is_same_file(output_path(svg), output_path(csv)) catch e {
    fail Failure.bad_file("{e}")
  }

  if svg.text() == csv.text() or is_one_file {
    fail Failure.bad_file("--svg and --sheet have to go to different places")
  }
}

fn animate(file: cli.FileOrDash, options: Animate) {
  for output in [options.svg, options.sheet] {
    if output is some(named) and would_overwrite(named, file) {
      fail Failure.bad_file("that would overwrite the script")
    }
  }

  refuse_shared_output(options)
  made = read_film(file, options.fps)
  if options.svg is some(svg) {
    write(svg.path(), add => add(picture.draw(made, has_captions: not options.no_captions)))
  }

  // Two names for one new file can only be recognized once it exists.
  refuse_shared_output(options)
  if options.sheet is some(csv) { write(csv.path(), add => sheet.write(made, add)) }
}

fn list_sounds(file: cli.FileOrDash, options: Sounds) {
  lines = listing.lines(read_film(file, options.fps))
  write(none, add => for line in lines { add("{line}\n") })
}

fn run(command: Command) {
  match command {
    :animate(file, options) => animate(file, options)
    :sounds(file, options) => list_sounds(file, options)
    :chart => write(none, add => add("{chart.draw()}\n"))
  }
}

fn report(exit_code: u8, message: Str) -> u8 {
  io.report(exit_code, "faces: {system.unquoted_line(message)}")
}

fn main() -> u8 {
  options = cli.read<Options>("faces") catch e { return cli.report(e) }
  run(options.command) catch failure {
    return match failure {
      :bad_script(message) => report(1, message)
      :bad_file(message) => report(2, message)
      :not_written(message) => report(3, message)
    }
  }

  0
}
