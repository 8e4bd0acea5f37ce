// The command line. Only this module reads or writes files.
import cli
import io
import system
import ./chart
import ./film { Film }
import ./hearing { Loudness }
import ./hushes { Hushes }
import ./listing
import ./picture
import ./player
import ./script { Face }
import ./sheet
import ./timing { Fps, write_seconds }
import ./wav { Recording }

// Turns timed dialogue into talking cartoon faces.
data Options { command: Command }

type Command =
  | animate(script: cli.FileOrDash, Animate)  // write the picture, the sheet or both
  | sounds(script: cli.FileOrDash, Sounds)    // list each word's sounds, and those that are dropped
  | chart                                     // print an SVG of the mouth shapes and their sounds

data Animate {
  svg: cli.FileOrDash?,        // where to write the animated SVG
  sheet: cli.FileOrDash?,      // where to write the CSV sheet
  recording: cli.FileOrDash?,  // a WAV of the voices, for the SVG to play
  follow_voice: Bool,          // stop the mouths when the recording's voices stop
  fps: Fps = 24,               // frames in each second
  no_captions: Bool,           // leave the speech balloons out of the SVG
}
  where recording is not none or not follow_voice, "--follow-voice needs --recording",
    svg is not none or sheet is not none, "give --svg, --sheet or both"

data Sounds {
  recording: cli.FileOrDash?,  // a WAV of the voices, to check the times against
  follow_voice: Bool,          // list what's dropped if the mouths stop when the voices do
  fps: Fps = 24,               // frames in each second
} where recording is not none or not follow_voice, "--follow-voice needs --recording"

Options is cli.Cli { command as "COMMAND" }

// Each case holds the message for the user.
type Failure = bad_script(Text) | bad_file(Text) | not_written(Text)

fn read_script(file: cli.FileOrDash) -> List<Face> {
  bytes = io.reader_or_stdin(file.path()).read_all() catch e { fail Failure.bad_file("{e}") }
  text = bytes.utf8() else fail Failure.bad_script("the script has to be saved as UTF-8 text")
  script.read(text) catch e {
    fail match e {
      script.Mistake(mistake) =>
        Failure.bad_script("line {mistake.line}: {mistake.problem.message()}")
      script.NoWords(_) => Failure.bad_script("the script has no words")
    }
  }
}

fn bad_wav(problem: wav.Problem) -> Failure {
  :bad_file("can't use the recording as a WAV: {problem.message()}")
}

fn read_recording(option: cli.FileOrDash?, script_file: cli.FileOrDash) -> Recording? {
  file = try option
  if file.path() is none and script_file.path() is none {
    fail Failure.bad_file("the script and the recording can't both be standard input")
  }

  bytes = io.reader_or_stdin(file.path()).read_all(wav.max_file_bytes) catch e {
    fail if e.reason is :too_large { bad_wav(:too_large) } else { Failure.bad_file("{e}") }
  }

  wav.read(bytes) catch problem { fail bad_wav(problem) }
}

fn read_faces(file: cli.FileOrDash, recording: Recording?) -> List<Face> {
  faces = read_script(file)
  length = recording?.length() else return faces
  if hearing.first_late_line(faces, length) is some(line) {
    seconds = write_seconds(length)
    fail Failure.bad_script(
      "line {line}: this word ends after the recording, which is {seconds} seconds long"
    )
  }

  faces
}

// Both commands get their film here, so `sounds` describes the one that `animate` writes. Measuring
// a long recording is slow, so the loudness is only returned if following the voice needed it.
fn make_film(
  file: cli.FileOrDash,
  recording: Recording?,
  fps: Fps,
  follow_voice: Bool,
) -> (Film, Loudness?) {
  faces = read_faces(file, recording)
  loudness = if follow_voice { measure(recording) } else { none }
  hushes: Hushes = loudness?.hushes() else []
  (film.make(faces, fps, recording?.length() else 0, hushes), loudness)
}

fn measure(recording: Recording?) -> Loudness? { hearing.measure(try recording) }

// A dash may stand for a file too, since the shell can redirect it.
fn output_path(file: cli.FileOrDash) -> Path { file.path() else "/dev/stdout" }

// Only a regular file can be overwritten. A terminal may be both read and written.
fn refuse_overwriting(output: Path, input: cli.FileOrDash?, name: Str) {
  file = input else return
  path: Path = file.path() else "/dev/stdin"
  is_one_file = (io.stat(path)?.kind == :file and io.is_same_file(path, output)) catch e {
    fail Failure.bad_file("{e}")
  }

  if is_one_file { fail Failure.bad_file("that would overwrite the {name}") }
}

// Prints if there's no path.
fn write(path: Path?, fill: fn(fn([u8]) fails io.Error) fails io.Error) {
  io.save_or_print(path, fill) catch e { fail Failure.not_written("{e}") }
}

fn refuse_shared_output(options: Animate) {
  (some(svg), some(csv)) = (options.svg, options.sheet) else return
  is_one_file = io.is_same_file(output_path(svg), output_path(csv)) catch e {
    fail Failure.bad_file("{e}")
  }

  if svg.text() == csv.text() or is_one_file {
    fail Failure.bad_file("--svg and --sheet have to go to different places")
  }
}

fn animate(file: cli.FileOrDash, options: Animate) {
  for output in [options.svg, options.sheet] {
    named = output else continue
    refuse_overwriting(output_path(named), file, "script")
    refuse_overwriting(output_path(named), options.recording, "recording")
  }

  refuse_shared_output(options)
  recording = read_recording(options.recording, file)
  (made, _) = make_film(file, recording, options.fps, options.follow_voice)
  if options.svg is some(svg) {
    drawn =
      picture.draw(made, has_captions: not options.no_captions, has_controls: recording is not none)
    write(svg.path(), add => {
      if recording is some(voices) { player.write(drawn, made, voices, add) } else { add(drawn) }
    })
  }

  // Two names for one new file can only be recognized once it exists.
  refuse_shared_output(options)
  if options.sheet is some(csv) { write(csv.path(), add => sheet.write(made, add)) }
}

fn list_sounds(file: cli.FileOrDash, options: Sounds) {
  refuse_overwriting("/dev/stdout", options.recording, "recording")
  recording = read_recording(options.recording, file)
  (made, loudness) = make_film(file, recording, options.fps, options.follow_voice)
  lines = listing.lines(made, loudness else measure(recording))
  write(none, add => for line in lines { add("{line}\n") })
}

fn run(command: Command) {
  match command {
    :animate(file, options) => animate(file, options)
    :sounds(file, options) => list_sounds(file, options)
    :chart => write(none, add => add("{chart.draw()}\n"))
  }
}

fn report(exit_code: u8, message: Str) -> u8 {
  io.report(exit_code, "faces: {system.unquoted_line(message)}")
}

fn main() -> u8 {
  options = cli.read<Options>("faces") catch e { return cli.report(e) }
  run(options.command) catch failure {
    return match failure {
      :bad_script(message) => report(1, message)
      :bad_file(message) => report(2, message)
      :not_written(message) => report(3, message)
    }
  }

  0
}
