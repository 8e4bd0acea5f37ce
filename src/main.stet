// The command line. Only this module reads or writes files.
import cli
import io
import printf
import system
import ./film { Film }
import ./listing
import ./script
import ./sheet
import ./timing { Fps }

// Turns timed dialogue into talking cartoon faces.
data Options { command: Command }

type Command =
  | animate(script: cli.FileOrDash, Animate)  // write the sheet of poses
  | sounds(script: cli.FileOrDash, Sounds)    // list each word's sounds, and those that are dropped

data Animate {
  sheet: cli.FileOrDash,  // where to write the CSV sheet, or - to print it
  fps: Fps = 24,          // frames in each second
}

data Sounds {
  fps: Fps = 24,  // frames in each second
}

Options is cli.Cli { command as "COMMAND" }

// Each case holds the message for the user.
type Failure = bad_script(Text) | bad_file(Text) | not_written(Text)

fn read_film(file: cli.FileOrDash, fps: Fps) -> Film {
  bytes = io.reader_or_stdin(file.path()).read_all() catch e { fail Failure.bad_file("{e}") }
  text = bytes.utf8() else fail Failure.bad_script("the script has to be saved as UTF-8 text")
  faces = script.read(text) catch e {
    fail match e {
      script.Mistake(mistake) =>
        Failure.bad_script("line {mistake.line}: {mistake.problem.message()}")
      script.NoWords(_) => Failure.bad_script("the script has no words")
    }
  }

  film.make(faces, fps)
}

fn is_same_file(first: cli.FileOrDash, second: cli.FileOrDash) -> Bool {
  (some(a), some(b)) = (first.path(), second.path()) else return false
  io.is_same_file(a, b) catch e { fail Failure.bad_file("{e}") }
}

fn animate(file: cli.FileOrDash, options: Animate) {
  if is_same_file(file, options.sheet) { fail Failure.bad_file("that would overwrite the script") }
  made = read_film(file, options.fps)
  io.save_or_print(options.sheet.path(), add => sheet.write(made, add)) catch e {
    fail Failure.not_written("{e}")
  }
}

fn list_sounds(file: cli.FileOrDash, options: Sounds) {
  for line in listing.lines(read_film(file, options.fps)) {
    Console.print(printf.replace_control_chars(line))
  }
}

fn run(command: Command) {
  match command {
    :animate(file, options) => animate(file, options)
    :sounds(file, options) => list_sounds(file, options)
  }
}

fn report(exit_code: u8, message: Str) -> u8 {
  io.report(exit_code, "faces: {system.unquoted_line(message)}")
}

fn main() -> u8 {
  options = cli.read<Options>("faces") catch e { return cli.report(e) }
  run(options.command) catch failure {
    return match failure {
      :bad_script(message) => report(1, message)
      :bad_file(message) => report(2, message)
      :not_written(message) => report(3, message)
    }
  }

  0
}
