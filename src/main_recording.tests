// What `--recording` reads and refuses, and what it adds to the sheet and the list.
import server/scenarios { CommandResult, read_file, read_file_bytes, run_command, write_file }
import ./main { refusal, with_recording, with_tool }
import ./script
import ./wav_files { chunk, plain, riff, wav_file, wav_of_levels }

const puppies = "0 0.2 Mia: puppy\n0.2 0.4 puppy\n0.4 0.6 I\n"
const id3v1: Text = "TAG".pad_end(128)
const id3v2: List<u8> = concat(["ID3", [3, 0, 0, 0, 0, 0, 16], List.filled(16, u8(0))])

// This lasts 2.016 seconds. Its loudest sample is 90 from silence, so 4 is loud and 3 isn't.
fn uneven_voices() -> List<u8> {
  wav_of_levels([
    (90, 1600),
    (3, 1600),
    (2, 1600),
    (4, 2401),
    (2, 799),
    (90, 1600),
    (2, 2400),
    (90, 800),
    (2, 400),
    (90, 2928),
  ])
}

test "the recording may be standard input, unless the script is too" with scenarios {
  command = each("animate --svg -", "sounds")
  with_recording(uneven_voices(), () => {
    piped = run_command("{command} talk --recording -", input: uneven_voices())
    expect piped.exit_code == 0 and piped == run_command("{command} talk --recording r.wav")
    expect run_command("{command} - --recording -", input: uneven_voices())
      == refusal(2, "the script and the recording can't both be standard input")
  })
}

test "a bad recording exits with 2, and nothing is written" with scenarios {
  (input, reason) = each(
    (concat(["ID3 and then some compressed sound"]), "it doesn't begin with RIFF and WAVE"),
    (copy uneven_voices()[..9000], "it's cut short"),
  )
  command = each("animate talk --svg out --sheet -", "sounds talk")
  with_tool(() => {
    expect run_command("{command} --recording -", input: input)
      == refusal(2, "can't use the recording as a WAV: {reason}")
    expect run_command("{command} --recording x") == refusal(2, "\"x\": no such file or folder")
    expect read_file("out") is none
  })
}

test "a recording may end in two tags, with zeros between them" with scenarios {
  tagged = concat([wav_file(plain(), "&".repeat(256)), id3v2, List.filled(5, u8(0)), id3v1])
  with_recording(tagged, () => {
    expect run_command("sounds - --recording r.wav", input: "0 0.032 Mia: mm = M\n")
      == CommandResult { stdout: "0.000 0.032 Mia: mm = M\n" }
  })
}

test "a second take after a tag is refused, and nothing is written" with scenarios {
  first = wav_file(plain(), "&".repeat(256))
  second = wav_file(plain(), "(".repeat(256))
  both = each(concat([first, id3v1, second]), concat([first, id3v2, second, id3v1]))
  command = each("animate - --svg - --sheet out", "sounds -")
  with_recording(both, () => {
    reason = "its header leaves out some of its bytes, which may be sound"
    expect run_command("{command} --recording r.wav", input: "0 0.03 Mia: a\n")
      == refusal(2, "can't use the recording as a WAV: {reason}")
    expect read_file("out") is none
  })
}

test "the first line that outlasts the recording is a mistake, and nothing is written"
    with scenarios {
  input = each(
    "0 0.2 Mia: Hi\n1.5 2.017 Ben: there\n2.5 3 Mia: Ben\n",
    "0 2.016 Mia: Hi\n5 6 Ben: there\n2.5 3 Mia: Ben\n",
  )
  command = each("animate - --svg out --sheet -", "sounds -")
  with_recording(uneven_voices(), () => {
    expect run_command("{command} --recording r.wav", input: input)
      == refusal(1, "line 2: this word ends after the recording, which is 2.016 seconds long")
    expect read_file("out") is none
  })
}

test "the recording is never overwritten" with scenarios {
  outputs = each("--svg r.wav", "--svg out --sheet ./r.wav")
  with_recording(uneven_voices(), () => {
    expect run_command("animate - {outputs} --recording r.wav", input: puppies)
      == refusal(2, "that would overwrite the recording")
    expect read_file_bytes("r.wav") == uneven_voices() and read_file("out") is none
  })
}

test "the sheet goes on until the recording has ended" with scenarios {
  with_recording(uneven_voices(), () => {
    command = "animate - --sheet - --fps 4 --recording r.wav"
    expect run_command(command, input: "0 0.5 Mia: me\n").stdout == """
      frame,seconds,face,mouth,eyes,brows,gaze,word
      0,0.000,Mia,closed,open,raised,ahead,me
      1,0.250,Mia,wide,open,raised,ahead,me
      2,0.500,Mia,rest,open,raised,ahead,
      3,0.750,Mia,rest,open,level,ahead,
      4,1.000,Mia,rest,open,level,ahead,
      5,1.250,Mia,rest,open,level,ahead,
      6,1.500,Mia,rest,open,level,ahead,
      7,1.750,Mia,rest,open,level,ahead,
      8,2.000,Mia,rest,shut,level,ahead,
      9,2.250,Mia,rest,open,level,ahead,
      10,2.500,Mia,rest,open,level,ahead,
      11,2.750,Mia,rest,open,level,ahead,

      """
  })
}

test "the list remarks on times that don't fit the recording, and still reads back" with scenarios {
  with_recording(uneven_voices(), () => {
    listed = run_command("sounds - --recording r.wav", input: puppies)
    expect listed.exit_code == 0 and listed.stdout == """
      0.000 0.200 Mia: puppy = P AH P IY  # drops IY
      0.200 0.400 Mia: puppy = P AH P IY  # drops IY; not heard
      0.400 0.600 Mia: I = AY  # not heard
      # 0.600 0.900 heard, but no word
      # 1.500 2.015 heard, but no word

      """
    expect script.read(listed.stdout) == script.read(puppies)
  })
}

test "any face's word cuts short a stretch of sound that has no word" with scenarios {
  with_recording(uneven_voices(), () => {
    input = "0 0.2 Mia: Hi\n1.9 2.016 oh\n0.7 0.79 Ben: a\n"
    expect run_command("sounds - --recording r.wav", input: input).stdout == """
      0.000 0.200 Mia: Hi = HH AY
      1.900 2.016 Mia: oh = OW
      0.700 0.790 Ben: a = AH
      # 1.500 1.899 heard, but no word

      """
  })
}

test "a word is heard on either channel" with scenarios {
  var data = List.filled(256, u8(0))
  data[130..132].copy_from("@@")  // This is the right channel at 0.004 seconds.
  header = chunk("fmt ", plain(channels: 2, bits: 16))
  input = riff(concat([header, chunk("note", "odd"), chunk("data", data)]))
  with_tool(() => {
    write_file("s.txt", "0 0.004 Mia: a\n0.004 0.008 Ben: a\n")
    expect run_command("sounds s.txt --recording -", input: input).stdout == """
      0.000 0.004 Mia: a = AH  # drops AH; not heard
      0.004 0.008 Ben: a = AH  # drops AH

      """
  })
}
