// These tests run the real main on a simulated machine, as do those in the main_*.tests files. This
// file has the helpers that they share, and covers exit codes and overwriting.
import server/scenarios { CommandResult, read_file, run_command, write_file }

const talk = "0 0.5 Mia: me\n0.5 1 Ben: oh\n"

pub fn with_tool(scene: fn()) {
  scenarios.run(main, autostart: false, files: [("talk", talk)], scene)
}

// Like `with_tool`, but the machine also has this file as r.wav.
pub fn with_recording(file: [u8], scene: fn()) {
  with_tool(() => {
    write_file("r.wav", file)
    scene()
  })
}

pub fn refusal(exit_code: u8, message: Str) -> CommandResult {
  CommandResult { exit_code, stderr: "faces: {message}\n" }
}

test "a bad script exits with 1, and nothing is written" with scenarios {
  with_tool(() => {
    command = "animate - --sheet out"
    expect run_command(command, input: "\n1 0 Mia: hi")
      == refusal(1, "line 2: a word has to end after it starts")
    expect run_command(command) == refusal(1, "the script has no words")
    expect run_command(command, input: [255])
      == refusal(1, "the script has to be saved as UTF-8 text")
    expect read_file("out") is none
  })
}

test "a speaker who isn't in the cast is named, and nothing is printed" with scenarios {
  with_tool(() => {
    expect run_command("animate - --sheet -", input: "cast Mia, Ben\n0 1 Mai: hi\n")
      == refusal(1, "line 2: 'Mai' isn't in the cast")
  })
}

test "a bad command line exits with 2, and lost output with 3" with scenarios {
  with_tool(() => {
    expect run_command("animate x --sheet out") == refusal(2, "\"x\": no such file or folder")
    expect run_command("animate talk --sheet out --fps 0").exit_code == 2
    expect run_command("animate talk").exit_code == 2
    expect run_command("animate talk --sheet no/out").exit_code == 3
  })
}

test "the script is never overwritten" with scenarios {
  with_tool(() => {
    expect run_command("animate talk {each("--svg", "--sheet")} ./talk")
      == refusal(2, "that would overwrite the script")
    expect read_file("talk") == talk
  })
}

test "the sheet and the picture can't both be printed" with scenarios {
  with_tool(() => {
    expect run_command("animate - --sheet - --svg -", input: "0 1 Mia: hi\n")
      == refusal(2, "--svg and --sheet have to go to different places")
  })
}

test "the sheet never overwrites the picture" with scenarios {
  outputs = each("--svg - --sheet -", "--svg out --sheet out", "--svg out --sheet ./out")
  with_tool(() => {
    expect run_command("animate talk {outputs}")
      == refusal(2, "--svg and --sheet have to go to different places")
  })
}
