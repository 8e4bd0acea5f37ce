// What `--follow-voice` changes in the sheet, the picture and the list.
import server/scenarios { CommandResult, read_file, run_command }
import ./main { refusal, with_recording, with_tool }
import ./script
import ./wav_files { wav_of_levels }

// This lasts 2.016 seconds, with a hush from 0.4 to 1, and 299 quiet milliseconds from 1.3.
fn paused_voices() -> List<u8> {
  wav_of_levels([(90, 3200), (2, 4800), (90, 2400), (2, 2392), (90, 936), (2, 2400)])
}

// `other_cells` has every cell but the mouth.
type Row { face: Text, mouth: Text, other_cells: Text }

// Returns the sheet for this script and r.wav, without its heading.
fn sheet_rows(options: Str, input: Str) -> List<Row> {
  made = run_command("animate - --sheet - --recording r.wav {options}", input: input)
  expect made.exit_code == 0
  made.stdout.lines()[1..].map(line => {
    var cells = line.split(',').list()
    mouth = cells.remove(3)
    Row { face: cells[2], mouth, other_cells: cells.join(",") }
  })
}

// Returns one face's mouths, up to the last that isn't resting.
fn mouths_in(rows: [Row], name: Str) -> Text {
  mouths = rows.filter(row => row.face == name).map(row => row.mouth)
  mouths[..(mouths.find_last_where(mouth => mouth != "rest") else -1) + 1].join(" ")
}

fn without_mouths(rows: [Row]) -> List<Text> { rows.map(row => row.other_cells) }

test "with --follow-voice, a word ends when the voice does, and only the mouth changes"
    with scenarios {
  with_recording(paused_voices(), () => {
    input = "0 1 Mia: leaf\n1 1.3 too\n"
    typed = sheet_rows("--fps 10", input)
    followed = sheet_rows("--fps 10 --follow-voice", input)
    expect mouths_in(typed, "Mia")
      == "tongue tongue wide wide wide wide wide wide bite bite teeth pucker pucker"
    expect mouths_in(followed, "Mia")
      == "tongue wide wide bite rest rest rest rest rest rest teeth pucker pucker"
    expect without_mouths(followed) == without_mouths(typed)
  })
}

test "with --follow-voice, a word starts when the voice does" with scenarios {
  with_recording(paused_voices(), () => {
    input = "0 0.5 Mia: Hi\n0.5 1.3 Ben: five\n"
    rows = sheet_rows("--fps 10 --follow-voice", input)
    expect mouths_in(rows, "Mia") == "ajar open open wide"
    expect mouths_in(rows, "Ben") == "rest ".repeat(10) + "bite open bite"
    expect without_mouths(rows) == without_mouths(sheet_rows("--fps 10", input))
  })
}

test "with --follow-voice, a word that ends a little late still rests through its pause"
    with scenarios {
  with_recording(paused_voices(), () => {
    input = "0 1.01 Mia: leaf\n1.01 1.3 Mia: too\n"
    rows = sheet_rows("--fps 10 --follow-voice", input)
    expect mouths_in(rows, "Mia")
      == "tongue wide wide bite rest rest rest rest rest rest teeth pucker pucker"
    expect without_mouths(rows) == without_mouths(sheet_rows("--fps 10", input))
  })
}

test "a word is mouthed in its piece of 200 ms, or else in the first of its longest"
    with scenarios {
  with_recording(paused_voices(), () => {
    input = "0.201 1.3 Mia: ah\n0.2 1.199 Ben: ah\n0.3 1.1 Zoe: me\n0.32 1.1 Owl: me\n"
    rows = sheet_rows("--fps 10 --follow-voice", input)
    expect mouths_in(rows, "Mia") == "rest ".repeat(10) + "open open open"
    expect mouths_in(rows, "Ben") == "rest rest open open"
    expect mouths_in(rows, "Zoe") == "rest rest rest closed"
    expect mouths_in(rows, "Owl") == "rest ".repeat(10) + "closed"
    expect without_mouths(rows) == without_mouths(sheet_rows("--fps 10", input))
  })
}

test "a word within a hush isn't mouthed, and a hush between two long pieces changes nothing"
    with scenarios {
  with_recording(paused_voices(), () => {
    input = "0.4 1 Mia: hello\n0.2 1.2 Ben: see\n"
    rows = sheet_rows("--fps 5 --follow-voice", input)
    expect mouths_in(rows, "Mia") == ""
      and mouths_in(rows, "Ben") == "rest teeth teeth wide wide wide"
    expect without_mouths(rows) == without_mouths(sheet_rows("--fps 5", input))
  })
}

test "the lips close for an M, B or P even within a hush" with scenarios {
  with_recording(paused_voices(), () => {
    input = "0 0.4 Mia: Hi\n0.4 0.9 map\n"
    expect mouths_in(sheet_rows("--fps 10 --follow-voice", input), "Mia")
      == "ajar open open wide closed rest rest rest closed"
    expect run_command("sounds - --recording r.wav --follow-voice", input: input).stdout.lines()[1]
      == "0.400 0.900 Mia: map = M AE P  # drops AE; not heard"
  })
}

test "--follow-voice changes only the mouth in the picture" with scenarios {
  with_recording(paused_voices(), () => {
    command = "animate - --svg - --recording r.wav"
    input = "0 0.7 Mia: leaf\n0.7 0.9 hello\n0.9 1.3 too\n"
    typed = run_command(command, input: input).stdout.lines()
    followed = run_command("{command} --follow-voice", input: input).stdout.lines()
    expect followed.size == typed.size and followed != typed

    // The mouth's shapes are listed on the line after its tag.
    for at, line in followed {
      expect line == typed[at] or typed[at - 1].contains(`class="mouth"`)
    }
  })
}

test "with --follow-voice, the list has my own times, and the sounds that this film drops"
    with scenarios {
  (input, expected) = each(
    (
      "1.2 1.599 Mia: leaf\n1.617 2.016 leaf\n",
      """
        1.200 1.599 Mia: leaf = L IY F
        1.617 2.016 Mia: leaf = L IY F  # drops L F
        # 0.000 0.399 heard, but no word

        """,
    ),
    (
      "0 0.4 Mia: Hi\n0.5 0.9 hello\n1.35 1.55 oh\n",
      """
        0.000 0.400 Mia: Hi = HH AY
        0.500 0.900 Mia: hello = HH EH L OW  # drops HH EH L OW; not heard
        1.350 1.550 Mia: oh = OW  # not heard

        """,
    ),
  )
  with_recording(paused_voices(), () => {
    listed = run_command("sounds - --fps 24 --recording r.wav --follow-voice", input: input)
    expect listed == CommandResult { stdout: expected }
    expect script.read(listed.stdout) == script.read(input)
  })
}

test "the sheet and the list describe the same film" with scenarios {
  with_recording(paused_voices(), () => {
    options = "--fps 10 --recording r.wav --follow-voice"
    input = "0 0.4 Mia: Hi\n0.4 0.9 map\n1 1.3 too\n"
    made = run_command("animate - --sheet - {options}", input: input)
    expect made.exit_code == 0 and made.stdout == """
      frame,seconds,face,mouth,eyes,brows,gaze,word
      0,0.000,Mia,ajar,open,raised,ahead,Hi
      1,0.100,Mia,open,open,raised,ahead,Hi
      2,0.200,Mia,open,open,raised,ahead,Hi
      3,0.300,Mia,wide,open,raised,ahead,Hi
      4,0.400,Mia,closed,open,raised,ahead,map
      5,0.500,Mia,rest,open,raised,ahead,map
      6,0.600,Mia,rest,open,raised,ahead,map
      7,0.700,Mia,rest,open,level,ahead,map
      8,0.800,Mia,closed,open,level,ahead,map
      9,0.900,Mia,rest,open,level,ahead,
      10,1.000,Mia,teeth,open,level,ahead,too
      11,1.100,Mia,pucker,open,level,ahead,too
      12,1.200,Mia,pucker,open,level,ahead,too
      13,1.300,Mia,rest,open,level,ahead,
      14,1.400,Mia,rest,open,level,ahead,
      15,1.500,Mia,rest,open,level,ahead,
      16,1.600,Mia,rest,open,level,ahead,
      17,1.700,Mia,rest,open,level,ahead,
      18,1.800,Mia,rest,open,level,ahead,
      19,1.900,Mia,rest,open,level,ahead,
      20,2.000,Mia,rest,open,level,ahead,
      21,2.100,Mia,rest,open,level,ahead,
      22,2.200,Mia,rest,shut,level,ahead,
      23,2.300,Mia,rest,open,level,ahead,
      24,2.400,Mia,rest,open,level,ahead,
      25,2.500,Mia,rest,open,level,ahead,
      26,2.600,Mia,rest,open,level,ahead,
      27,2.700,Mia,rest,open,level,ahead,
      28,2.800,Mia,rest,open,level,ahead,
      29,2.900,Mia,rest,open,level,ahead,

      """

    listed = run_command("sounds - {options}", input: input)
    expect listed.exit_code == 0 and listed.stdout == """
      0.000 0.400 Mia: Hi = HH AY
      0.400 0.900 Mia: map = M AE P  # drops AE; not heard
      1.000 1.300 Mia: too = T UW

      """
  })
}

test "a hush excuses no mistake in the script" with scenarios {
  (input, message) = each(
    ("0 0.8 Mia: hi\n0.6 1.2 there", "this face is still saying the word on line 1"),
    (
      "0 1 Mia: hi\n1.6 2.017 there",
      "this word ends after the recording, which is 2.016 seconds long",
    ),
  )
  command = each("animate - --sheet -", "sounds -")
  with_recording(paused_voices(), () => {
    expect run_command("{command} --recording r.wav --follow-voice", input: input)
      == refusal(1, "line 2: {message}")
  })
}

test "--follow-voice needs a recording, and nothing is written without one" with scenarios {
  command = each("animate - --sheet -", "animate - --svg out", "animate -", "sounds -")
  with_tool(() => {
    expect run_command("{command} --follow-voice", input: "0 1 Mia: Hi\n")
      == refusal(2, "--follow-voice needs --recording (see --help)")
    expect read_file("out") is none
  })
}
