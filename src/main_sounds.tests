// The list that `sounds` prints: its sounds, what it drops, and that it reads back.
import unicode
import server/scenarios { run_command }
import ./main { refusal, with_tool }
import ./script
import ./timing

// Each of these but the letter means something to a script or to a terminal.
table Symbol | text: Str {
  letter     | "y"
  hash       | "#"
  equals     | "="
  colon      | ":"
  escape     | "\u{1b}"
  direction  | "\u{200f}"
}

table Space | text: Str {
  plain     | " "
  tab       | "\t"
  hard      | "\u{a0}"
  form_feed | "\u{c}"
}

type Token = List<Symbol> where 1 <= it.size <= 2

fn spell(token: Token) -> Text { token.map(symbol => symbol.text).join("") }

test "the list has each word's guess or correction, in the script's order" with scenarios {
  with_tool(() => {
    input =
      "2 3 Mr Owl: BBC\n0 1 mr  owl: read = r eh1 d\n1 2 “Read!”\n3 4 brr\nsay READ. = R IY D\n"
    listed = run_command("sounds -", input: input)
    expect listed.exit_code == 0 and listed.stdout == """
      2.000 3.000 Mr Owl: BBC = B IY B IY S IY
      0.000 1.000 Mr Owl: read = R EH D
      1.000 2.000 Mr Owl: “Read!” = R IY D
      3.000 4.000 Mr Owl: brr = B IY AA R AA R

      """
  })
}

test "a correction for CA, AI or do leaves can't, ain't and don't alone" with scenarios {
  with_tool(() => {
    listed = run_command("sounds -", input: """
      say CA = K AE L IH F AO R N Y AH
      say AI = EY AY
      say do = D UW
      say is = IY Z
      say won't = W AH N T
      0 1 Mia: can't
      1 2 Ain’t
      2 3 don't—wait
      3 4 isn't
      4 5 won't
      5 6 AI's
      """)
    expect listed.exit_code == 0 and listed.stdout == """
      0.000 1.000 Mia: can't = K AE N T
      1.000 2.000 Mia: Ain’t = EY N T
      2.000 3.000 Mia: don't—wait = D OW N T W EY T
      3.000 4.000 Mia: isn't = IY Z N T
      4.000 5.000 Mia: won't = W AH N T
      5.000 6.000 Mia: AI's = EY AY Z

      """
  })
}

test "a comment ends at a carriage return, which counts as a line in a message" with scenarios {
  with_tool(() => {
    input = "0.5 0.9 Mia: hello  # softly\r0.9 1.4 Ben: bye  # waves\u{2028}2 3 Mia: hi\r"
    listed = run_command("sounds -", input: input)
    expect listed.exit_code == 0 and listed.stdout == """
      0.500 0.900 Mia: hello = HH EH L OW
      0.900 1.400 Ben: bye = B AY
      2.000 3.000 Mia: hi = HH AY

      """
    expect run_command("sounds -", input: "# title\r\n0 1 Mia: hi  # one\r\r1 2 x=y\n")
      == refusal(1, "line 4: can't guess how 'x=y' sounds, so write it in letters, or add = SOUNDS")
  })
}

test "a shape between two closures is the last to be dropped" with scenarios {
  with_tool(() => {
    input = "0 0.2 Mia: puppy\n1 1.3 minimum = M IH N IY M AH M\n2 2.2 minimum = M IH N IY M AH M"
    expect run_command("sounds -", input: input).stdout == """
      0.000 0.200 Mia: puppy = P AH P IY  # drops IY
      1.000 1.300 Mia: minimum = M IH N IY M AH M  # drops IH N
      2.000 2.200 Mia: minimum = M IH N IY M AH M  # drops IH N AH

      """
  })
}

test "two quick words drop nothing at 30 frames a second" with scenarios {
  with_tool(() => {
    expect run_command("sounds - --fps 30", input: "0 0.2 Mia: maybe\n0.5 0.58 I\n").stdout
      == "0.000 0.200 Mia: maybe = M EY B IY\n0.500 0.580 Mia: I = AY\n"
  })
}

test "the list of sounds shows what's dropped, and reads back as a script" with scenarios {
  with_tool(() => {
    listed = run_command("sounds - --fps 10", input: "0 0.2 Mia: Clap!\n1 2 Ben: me\n2 3 Mia: oh")
    expect listed.stdout == """
      0.000 0.200 Mia: Clap! = K L AE P  # drops K L
      1.000 2.000 Ben: me = M IY
      2.000 3.000 Mia: oh = OW

      """
    expect run_command("sounds - --fps 10", input: listed.stdout) == listed
  })
}

test "words that are signs are listed so that they read back" with scenarios {
  with_tool(() => {
    listed = run_command("sounds -", input: """
      say = = IY K W AH L Z
      0 2 Mia: x=y = EH K S IH Z W AY
      2 3 =
      3 4 = = IH Z
      4 5 Ben: #= HH AE SH
      """)
    expect listed.stdout == """
      0.000 2.000 Mia: x=y = EH K S IH Z W AY
      2.000 3.000 Mia: = = IY K W AH L Z
      3.000 4.000 Mia: = = IH Z
      4.000 5.000 Ben: #= HH AE SH

      """
    expect run_command("sounds -", input: listed.stdout) == listed
  })
}

test "a name's spaces and a word's unseen characters are listed so that they read back"
    with scenarios {
  (written, listed) = each(
    ("Mr\tOwl: hi", "Mr Owl: hi"),
    ("Mr  Owl: #1", "Mr  Owl: #1"),
    ("No\t#\t1: hi", "No #\u{a0}1: hi"),
    ("Mia\u{200f}: hi\u{1b}", "Mia\u{200f}: hi\u{fffd}"),
  )
  with_tool(() => {
    expect run_command("sounds -", input: "0 1 {written} = M").stdout
      == "0.000 1.000 {listed} = M\n"
  })
}

test "a listed line has no control character, and reads back with the same speaker and word" (
  first_name: Token,
  other_names: List<(Space, Token)>,
  word: Token,
  start: u16,
  length: u8,
) with scenarios {
  name =
    spell(first_name) + other_names.map(((space, token)) => "{space.text}{spell(token)}").join("")
  times = "{timing.write_seconds(start)} {timing.write_seconds(Int(start) + length + 1)}"

  // With tabs around it, a # doesn't start a comment.
  input = "{times}\t{name.replace(":", "y").replace("# ", "#\t")}:\t{spell(word)}\t= K L AE P"
  face = script.read(input)[0]
  with_tool(() => {
    line = run_command("sounds -", input: input).stdout.trim_suffix("\n")
    again = script.read(line)[0]
    expect again.words == face.words and unicode.words(again.name) == unicode.words(face.name)
    expect line.chars.all(c => c is not '\u{1b}' | '\t' | '\u{c}')
  })
}
