// These tests run the real main on a simulated machine.
import unicode
import server/scenarios { CommandResult, read_file, read_file_bytes, run_command, write_file }
import ./wav_files { chunk, plain, riff, wav_file, wav_of_levels }

const talk = "0 0.5 Mia: me\n0.5 1 Ben: oh\n"

fn with_tool(scene: fn()) {
  scenarios.run(main, autostart: false, files: [("talk", talk)], scene)
}

fn refusal(exit_code: u8, message: Str) -> CommandResult {
  CommandResult { exit_code, stderr: "faces: {message}\n" }
}

test "the sheet has a row for each face on each frame" with scenarios {
  with_tool(() => {
    expect run_command("animate talk --sheet out --fps 2") == CommandResult {}
    expect read_file("out") == """
      frame,seconds,face,mouth,eyes,brows,gaze,word
      0,0.000,Mia,closed,open,raised,right,me
      0,0.000,Ben,rest,open,level,left,
      1,0.500,Mia,rest,open,raised,right,
      1,0.500,Ben,round,open,raised,left,oh
      2,1.000,Mia,rest,open,level,right,
      2,1.000,Ben,rest,open,raised,left,
      3,1.500,Mia,rest,open,level,ahead,
      3,1.500,Ben,rest,open,level,ahead,

      """
  })
}

test "a name can't become a formula or garbled in a spreadsheet" with scenarios {
  with_tool(() => {
    expect run_command("animate - --sheet -", input: "0 1 @Mia: hi").stdout.contains("'@Mia")
    expect run_command("animate - --sheet -", input: "0 1 Zoë: hi").stdout.starts_with("\u{feff}")
  })
}

test "a bad script exits with 1, and nothing is written" with scenarios {
  with_tool(() => {
    command = "animate - --sheet out"
    expect run_command(command, input: "\n1 0 Mia: hi")
      == refusal(1, "line 2: a word has to end after it starts")
    expect run_command(command) == refusal(1, "the script has no words")
    expect run_command(command, input: [255])
      == refusal(1, "the script has to be saved as UTF-8 text")
    expect read_file("out") is none
  })
}

test "a bad command line exits with 2, and lost output with 3" with scenarios {
  with_tool(() => {
    expect run_command("animate x --sheet out") == refusal(2, "\"x\": no such file or folder")
    expect run_command("animate talk --sheet out --fps 0").exit_code == 2
    expect run_command("animate talk").exit_code == 2
    expect run_command("animate talk --sheet no/out").exit_code == 3
  })
}

test "the script is never overwritten" with scenarios {
  with_tool(() => {
    expect run_command("animate talk {each("--svg", "--sheet")} ./talk")
      == refusal(2, "that would overwrite the script")
    expect read_file("talk") == talk
  })
}

test "the list of sounds shows what's dropped, and reads back as a script" with scenarios {
  with_tool(() => {
    listed = run_command("sounds - --fps 10", input: "0 0.2 Mia: Clap!\n1 2 Ben: me\n2 3 Mia: oh")
    expect listed.stdout == """
      0.000 0.200 Mia: Clap! = K L AE P  # drops K L
      1.000 2.000 Ben: me = M IY
      2.000 3.000 Mia: oh = OW

      """
    expect run_command("sounds - --fps 10", input: listed.stdout) == listed
  })
}

test "the sheet never overwrites the picture" with scenarios {
  outputs = each("--svg - --sheet -", "--svg out --sheet out", "--svg out --sheet ./out")
  with_tool(() => {
    expect run_command("animate talk {outputs}")
      == refusal(2, "--svg and --sheet have to go to different places")
  })
}

test "a name or a word can't add markup to the picture" with scenarios {
  with_tool(() => {
    svg = run_command(
      "animate - --svg -",
      input: each("0 1 <script>&: hi", "0 1 Mia: <script>& = M"),
    ).stdout
    expect svg.contains("&lt;script&gt;&amp;") and not svg.contains("<script")
  })
}

test "the spaces within a name are drawn as one" with scenarios {
  input = "0 1 Mr{each(" ", "\t", "\u{b}", "\u{c}").repeat(30)}Owl: hi"
  with_tool(() => {
    expect run_command("animate - --svg -", input: input).stdout.contains(`font-size="22">Mr Owl<`)
  })
}

test "the speech balloons can be left out" with scenarios {
  with_tool(() => {
    expect run_command("animate talk --svg -").stdout.contains(">oh</text>")
    expect not run_command("animate talk --svg - --no-captions").stdout.contains(">oh</text>")
  })
}

test "a shape between two closures is the last to be dropped" with scenarios {
  with_tool(() => {
    input = "0 0.2 Mia: puppy\n1 1.3 minimum = M IH N IY M AH M\n2 2.2 minimum = M IH N IY M AH M"
    expect run_command("sounds -", input: input).stdout == """
      0.000 0.200 Mia: puppy = P AH P IY  # drops IY
      1.000 1.300 Mia: minimum = M IH N IY M AH M  # drops IH N
      2.000 2.200 Mia: minimum = M IH N IY M AH M  # drops IH N AH

      """
  })
}

test "two quick words drop nothing at 30 frames a second" with scenarios {
  with_tool(() => {
    expect run_command("sounds - --fps 30", input: "0 0.2 Mia: maybe\n0.5 0.58 I\n").stdout
      == "0.000 0.200 Mia: maybe = M EY B IY\n0.500 0.580 Mia: I = AY\n"
  })
}

test "a word with an equals sign is whole in the balloon and the sheet" with scenarios {
  // The quotes and the ' keep a spreadsheet from running a formula.
  (word, cell) = each(("x=y", `"x=y"`), ("=", `"'="`))
  with_tool(() => {
    input = "0 1 Mia: {word} = IH Z"
    expect run_command("animate - --svg -", input: input).stdout.contains(">{word}</text>")
    expect run_command("animate - --sheet -", input: input).stdout.contains(cell)
  })
}

test "words that are signs are listed so that they read back" with scenarios {
  with_tool(() => {
    listed = run_command("sounds -", input: """
      say = = IY K W AH L Z
      0 2 Mia: x=y = EH K S IH Z W AY
      2 3 =
      3 4 = = IH Z
      4 5 Ben: #= HH AE SH
      """)
    expect listed.stdout == """
      0.000 2.000 Mia: x=y = EH K S IH Z W AY
      2.000 3.000 Mia: = = IY K W AH L Z
      3.000 4.000 Mia: = = IH Z
      4.000 5.000 Ben: #= HH AE SH

      """
    expect run_command("sounds -", input: listed.stdout) == listed
  })
}

// Each of these but the letter means something to a script or to a terminal.
table Symbol | text: Str {
  letter     | "y"
  hash       | "#"
  equals     | "="
  colon      | ":"
  escape     | "\u{1b}"
  direction  | "\u{200f}"
}

table Space | text: Str {
  plain     | " "
  tab       | "\t"
  hard      | "\u{a0}"
  form_feed | "\u{c}"
}

type Token = List<Symbol> where 1 <= it.size <= 2

fn spell(token: Token) -> Text { token.map(symbol => symbol.text).join("") }

test "a listed line has no control character, and reads back with the same speaker and word" (
  first_name: Token,
  other_names: List<(Space, Token)>,
  word: Token,
  start: u16,
  length: u8,
) with scenarios {
  name =
    spell(first_name) + other_names.map(((space, token)) => "{space.text}{spell(token)}").join("")
  times = "{timing.write_seconds(start)} {timing.write_seconds(Int(start) + length + 1)}"

  // With tabs around it, a # doesn't start a comment.
  input = "{times}\t{name.replace(":", "y").replace("# ", "#\t")}:\t{spell(word)}\t= K L AE P"
  face = script.read(input)[0]
  with_tool(() => {
    line = run_command("sounds -", input: input).stdout.trim_suffix("\n")
    again = script.read(line)[0]
    expect again.words == face.words and unicode.words(again.name) == unicode.words(face.name)
    expect line.chars.all(c => c is not '\u{1b}' | '\t' | '\u{c}')
  })
}

test "a name's spaces and a word's unseen characters are listed so that they read back"
    with scenarios {
  (written, listed) = each(
    ("Mr\tOwl: hi", "Mr Owl: hi"),
    ("Mr  Owl: #1", "Mr  Owl: #1"),
    ("No\t#\t1: hi", "No #\u{a0}1: hi"),
    ("Mia\u{200f}: hi\u{1b}", "Mia\u{200f}: hi\u{fffd}"),
  )
  with_tool(() => {
    expect run_command("sounds -", input: "0 1 {written} = M").stdout
      == "0.000 1.000 {listed} = M\n"
  })
}

const puppies = "0 0.2 Mia: puppy\n0.2 0.4 puppy\n0.4 0.6 I\n"

// This lasts 2.016 seconds. Its loudest sample is 90 from silence, so 4 is loud and 3 isn't.
fn uneven_voices() -> List<u8> {
  wav_of_levels([
    (90, 1600),
    (3, 1600),
    (2, 1600),
    (4, 2401),
    (2, 799),
    (90, 1600),
    (2, 2400),
    (90, 800),
    (2, 400),
    (90, 2928),
  ])
}

// Like `with_tool`, but the machine also has this file as r.wav.
fn with_recording(file: [u8], scene: fn()) {
  with_tool(() => {
    write_file("r.wav", file)
    scene()
  })
}

test "the sheet goes on until the recording has ended" with scenarios {
  with_recording(uneven_voices(), () => {
    command = "animate - --sheet - --fps 4 --recording r.wav"
    expect run_command(command, input: "0 0.5 Mia: me\n").stdout == """
      frame,seconds,face,mouth,eyes,brows,gaze,word
      0,0.000,Mia,closed,open,raised,ahead,me
      1,0.250,Mia,wide,open,raised,ahead,me
      2,0.500,Mia,rest,open,raised,ahead,
      3,0.750,Mia,rest,open,level,ahead,
      4,1.000,Mia,rest,open,level,ahead,
      5,1.250,Mia,rest,open,level,ahead,
      6,1.500,Mia,rest,open,level,ahead,
      7,1.750,Mia,rest,open,level,ahead,
      8,2.000,Mia,rest,shut,level,ahead,
      9,2.250,Mia,rest,open,level,ahead,
      10,2.500,Mia,rest,open,level,ahead,
      11,2.750,Mia,rest,open,level,ahead,

      """
  })
}

test "the first line that outlasts the recording is a mistake, and nothing is written"
    with scenarios {
  input = each(
    "0 0.2 Mia: Hi\n1.5 2.017 Ben: there\n2.5 3 Mia: Ben\n",
    "0 2.016 Mia: Hi\n5 6 Ben: there\n2.5 3 Mia: Ben\n",
  )
  command = each("animate - --svg out --sheet -", "sounds -")
  with_recording(uneven_voices(), () => {
    expect run_command("{command} --recording r.wav", input: input)
      == refusal(1, "line 2: this word ends after the recording, which is 2.016 seconds long")
    expect read_file("out") is none
  })
}

test "a bad recording exits with 2, and nothing is written" with scenarios {
  (input, reason) = each(
    (concat(["ID3 and then some compressed sound"]), "it doesn't begin with RIFF and WAVE"),
    (copy uneven_voices()[..9000], "it's cut short"),
  )
  command = each("animate talk --svg out --sheet -", "sounds talk")
  with_tool(() => {
    expect run_command("{command} --recording -", input: input)
      == refusal(2, "can't use the recording as a WAV: {reason}")
    expect run_command("{command} --recording x") == refusal(2, "\"x\": no such file or folder")
    expect read_file("out") is none
  })
}

test "a second take after a tag is refused, and nothing is written" with scenarios {
  first = wav_file(plain(), "&".repeat(256))
  second = wav_file(plain(), "(".repeat(256))
  id3v1 = "TAG".pad_end(128)
  id3v2 = concat(["ID3", [3, 0, 0, 0, 0, 0, 16], List.filled(16, u8(0))])
  both = each(concat([first, id3v1, second]), concat([first, id3v2, second, id3v1]))
  command = each("animate - --svg - --sheet out", "sounds -")
  with_recording(both, () => {
    reason = "its header leaves out some of its bytes, which may be sound"
    expect run_command("{command} --recording r.wav", input: "0 0.03 Mia: a\n")
      == refusal(2, "can't use the recording as a WAV: {reason}")
    expect read_file("out") is none
  })
}

test "the recording may be standard input, unless the script is too" with scenarios {
  command = each("animate --svg -", "sounds")
  with_recording(uneven_voices(), () => {
    piped = run_command("{command} talk --recording -", input: uneven_voices())
    expect piped.exit_code == 0 and piped == run_command("{command} talk --recording r.wav")
    expect run_command("{command} - --recording -", input: uneven_voices())
      == refusal(2, "the script and the recording can't both be standard input")
  })
}

test "the recording is never overwritten" with scenarios {
  outputs = each("--svg r.wav", "--svg out --sheet ./r.wav")
  with_recording(uneven_voices(), () => {
    expect run_command("animate - {outputs} --recording r.wav", input: puppies)
      == refusal(2, "that would overwrite the recording")
    expect read_file_bytes("r.wav") == uneven_voices() and read_file("out") is none
  })
}

test "a word is heard on either channel" with scenarios {
  var data = List.filled(256, u8(0))
  data[130..132].copy_from("@@")  // This is the right channel at 0.004 seconds.
  header = chunk("fmt ", plain(channels: 2, bits: 16))
  input = riff(concat([header, chunk("note", "odd"), chunk("data", data)]))
  with_tool(() => {
    write_file("s.txt", "0 0.004 Mia: a\n0.004 0.008 Ben: a\n")
    expect run_command("sounds s.txt --recording -", input: input).stdout == """
      0.000 0.004 Mia: a = AH  # drops AH; not heard
      0.004 0.008 Ben: a = AH  # drops AH

      """
  })
}

test "the list remarks on times that don't fit the recording, and still reads back" with scenarios {
  with_recording(uneven_voices(), () => {
    listed = run_command("sounds - --recording r.wav", input: puppies)
    expect listed.exit_code == 0 and listed.stdout == """
      0.000 0.200 Mia: puppy = P AH P IY  # drops IY
      0.200 0.400 Mia: puppy = P AH P IY  # drops IY; not heard
      0.400 0.600 Mia: I = AY  # not heard
      # 0.600 0.900 heard, but no word
      # 1.500 2.015 heard, but no word

      """
    expect script.read(listed.stdout) == script.read(puppies)
  })
}

test "any face's word cuts short a stretch of sound that has no word" with scenarios {
  with_recording(uneven_voices(), () => {
    input = "0 0.2 Mia: Hi\n1.9 2.016 oh\n0.7 0.79 Ben: a\n"
    expect run_command("sounds - --recording r.wav", input: input).stdout == """
      0.000 0.200 Mia: Hi = HH AY
      1.900 2.016 Mia: oh = OW
      0.700 0.790 Ben: a = AH
      # 1.500 1.899 heard, but no word

      """
  })
}

// This lasts 2.016 seconds, with a hush from 0.4 to 1, and 299 quiet milliseconds from 1.3.
fn paused_voices() -> List<u8> {
  wav_of_levels([(90, 3200), (2, 4800), (90, 2400), (2, 2392), (90, 936), (2, 2400)])
}

// `other_cells` has every cell but the mouth.
type Row { face: Text, mouth: Text, other_cells: Text }

// Returns the sheet for this script and r.wav, without its heading.
fn sheet_rows(options: Str, input: Str) -> List<Row> {
  made = run_command("animate - --sheet - --recording r.wav {options}", input: input)
  expect made.exit_code == 0
  made.stdout.lines()[1..].map(line => {
    var cells = line.split(',').list()
    mouth = cells.remove(3)
    Row { face: cells[2], mouth, other_cells: cells.join(",") }
  })
}

// Returns one face's mouths, up to the last that isn't resting.
fn mouths_in(rows: [Row], name: Str) -> Text {
  mouths = rows.filter(row => row.face == name).map(row => row.mouth)
  mouths[..(mouths.find_last_where(mouth => mouth != "rest") else -1) + 1].join(" ")
}

fn without_mouths(rows: [Row]) -> List<Text> { rows.map(row => row.other_cells) }

test "with --follow-voice, a word ends when the voice does, and only the mouth changes"
    with scenarios {
  with_recording(paused_voices(), () => {
    input = "0 1 Mia: leaf\n1 1.3 too\n"
    typed = sheet_rows("--fps 10", input)
    followed = sheet_rows("--fps 10 --follow-voice", input)
    expect mouths_in(typed, "Mia")
      == "tongue tongue wide wide wide wide wide wide bite bite teeth pucker pucker"
    expect mouths_in(followed, "Mia")
      == "tongue wide wide bite rest rest rest rest rest rest teeth pucker pucker"
    expect without_mouths(followed) == without_mouths(typed)
  })
}

test "with --follow-voice, a word that ends a little late still rests through its pause"
    with scenarios {
  with_recording(paused_voices(), () => {
    input = "0 1.01 Mia: leaf\n1.01 1.3 Mia: too\n"
    rows = sheet_rows("--fps 10 --follow-voice", input)
    expect mouths_in(rows, "Mia")
      == "tongue wide wide bite rest rest rest rest rest rest teeth pucker pucker"
    expect without_mouths(rows) == without_mouths(sheet_rows("--fps 10", input))
  })
}

test "a word is mouthed in its piece of 200 ms, or else in the first of its longest"
    with scenarios {
  with_recording(paused_voices(), () => {
    input = "0.201 1.3 Mia: ah\n0.2 1.199 Ben: ah\n0.3 1.1 Zoe: me\n0.32 1.1 Owl: me\n"
    rows = sheet_rows("--fps 10 --follow-voice", input)
    expect mouths_in(rows, "Mia") == "rest ".repeat(10) + "open open open"
    expect mouths_in(rows, "Ben") == "rest rest open open"
    expect mouths_in(rows, "Zoe") == "rest rest rest closed"
    expect mouths_in(rows, "Owl") == "rest ".repeat(10) + "closed"
    expect without_mouths(rows) == without_mouths(sheet_rows("--fps 10", input))
  })
}

test "with --follow-voice, a word starts when the voice does" with scenarios {
  with_recording(paused_voices(), () => {
    input = "0 0.5 Mia: Hi\n0.5 1.3 Ben: five\n"
    rows = sheet_rows("--fps 10 --follow-voice", input)
    expect mouths_in(rows, "Mia") == "ajar open open wide"
    expect mouths_in(rows, "Ben") == "rest ".repeat(10) + "bite open bite"
    expect without_mouths(rows) == without_mouths(sheet_rows("--fps 10", input))
  })
}

test "a word within a hush isn't mouthed, and a hush between two long pieces changes nothing"
    with scenarios {
  with_recording(paused_voices(), () => {
    input = "0.4 1 Mia: hello\n0.2 1.2 Ben: see\n"
    rows = sheet_rows("--fps 5 --follow-voice", input)
    expect mouths_in(rows, "Mia") == ""
      and mouths_in(rows, "Ben") == "rest teeth teeth wide wide wide"
    expect without_mouths(rows) == without_mouths(sheet_rows("--fps 5", input))
  })
}

test "with --follow-voice, the list has my own times, and the sounds that this film drops"
    with scenarios {
  (input, expected) = each(
    (
      "1.2 1.599 Mia: leaf\n1.617 2.016 leaf\n",
      """
        1.200 1.599 Mia: leaf = L IY F
        1.617 2.016 Mia: leaf = L IY F  # drops L F
        # 0.000 0.399 heard, but no word

        """,
    ),
    (
      "0 0.4 Mia: Hi\n0.5 0.9 hello\n1.35 1.55 oh\n",
      """
        0.000 0.400 Mia: Hi = HH AY
        0.500 0.900 Mia: hello = HH EH L OW  # drops HH EH L OW; not heard
        1.350 1.550 Mia: oh = OW  # not heard

        """,
    ),
  )
  with_recording(paused_voices(), () => {
    listed = run_command("sounds - --fps 24 --recording r.wav --follow-voice", input: input)
    expect listed == CommandResult { stdout: expected }
    expect script.read(listed.stdout) == script.read(input)
  })
}

test "the lips close for an M, B or P even within a hush" with scenarios {
  with_recording(paused_voices(), () => {
    input = "0 0.4 Mia: Hi\n0.4 0.9 map\n"
    expect mouths_in(sheet_rows("--fps 10 --follow-voice", input), "Mia")
      == "ajar open open wide closed rest rest rest closed"
    expect run_command("sounds - --recording r.wav --follow-voice", input: input).stdout.lines()[1]
      == "0.400 0.900 Mia: map = M AE P  # drops AE; not heard"
  })
}

test "a hush excuses no mistake in the script" with scenarios {
  (input, message) = each(
    ("0 0.8 Mia: hi\n0.6 1.2 there", "this face is still saying the word on line 1"),
    (
      "0 1 Mia: hi\n1.6 2.017 there",
      "this word ends after the recording, which is 2.016 seconds long",
    ),
  )
  command = each("animate - --sheet -", "sounds -")
  with_recording(paused_voices(), () => {
    expect run_command("{command} --recording r.wav --follow-voice", input: input)
      == refusal(1, "line 2: {message}")
  })
}

test "--follow-voice needs a recording, and nothing is written without one" with scenarios {
  command = each("animate - --sheet -", "animate - --svg out", "animate -", "sounds -")
  with_tool(() => {
    expect run_command("{command} --follow-voice", input: "0 1 Mia: Hi\n")
      == refusal(2, "--follow-voice needs --recording (see --help)")
    expect read_file("out") is none
  })
}

test "--follow-voice changes only the mouth in the picture" with scenarios {
  with_recording(paused_voices(), () => {
    command = "animate - --svg - --recording r.wav"
    input = "0 0.7 Mia: leaf\n0.7 0.9 hello\n0.9 1.3 too\n"
    typed = run_command(command, input: input).stdout.lines()
    followed = run_command("{command} --follow-voice", input: input).stdout.lines()
    expect followed.size == typed.size and followed != typed

    // The mouth's shapes are listed on the line after its tag.
    for at, line in followed {
      expect line == typed[at] or typed[at - 1].contains(`class="mouth"`)
    }
  })
}

test "a correction for CA, AI or do leaves can't, ain't and don't alone" with scenarios {
  with_tool(() => {
    listed = run_command("sounds -", input: """
      say CA = K AE L IH F AO R N Y AH
      say AI = EY AY
      say do = D UW
      say is = IY Z
      say won't = W AH N T
      0 1 Mia: can't
      1 2 Ain’t
      2 3 don't—wait
      3 4 isn't
      4 5 won't
      5 6 AI's
      """)
    expect listed.exit_code == 0 and listed.stdout == """
      0.000 1.000 Mia: can't = K AE N T
      1.000 2.000 Mia: Ain’t = EY N T
      2.000 3.000 Mia: don't—wait = D OW N T W EY T
      3.000 4.000 Mia: isn't = IY Z N T
      4.000 5.000 Mia: won't = W AH N T
      5.000 6.000 Mia: AI's = EY AY Z

      """
  })
}

test "a comment ends at a carriage return, which counts as a line in a message" with scenarios {
  with_tool(() => {
    input = "0.5 0.9 Mia: hello  # softly\r0.9 1.4 Ben: bye  # waves\u{2028}2 3 Mia: hi\r"
    listed = run_command("sounds -", input: input)
    expect listed.exit_code == 0 and listed.stdout == """
      0.500 0.900 Mia: hello = HH EH L OW
      0.900 1.400 Ben: bye = B AY
      2.000 3.000 Mia: hi = HH AY

      """
    expect run_command("sounds -", input: "# title\r\n0 1 Mia: hi  # one\r\r1 2 x=y\n")
      == refusal(1, "line 4: can't guess how 'x=y' sounds, so write it in letters, or add = SOUNDS")
  })
}
