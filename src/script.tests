fn outline(text: Str) -> Text {
  read(text).map(face => "{face.name}: {face.words.map(word => word.text).join(" ")}").join(" / ")
}

test "a word has its times, its sounds and its line" {
  expect read("# A greeting\n\n0.5 0.9 Mia: Hi!  # cheerfully\n") == [
    Face {
      name: "Mia",
      words: [Word { text: "Hi!", start: 500, end: 900, sounds: [:hh, :ay], line: 3 }],
    },
  ]
}

test "a speaker carries on until another is named" {
  expect outline("0 1 Mr Owl: a\n1 2 b:\n2 3 Mia: c\n3 4 mr owl: d") == "Mr Owl: a b: d / Mia: c"
}

test "tabs, CR LF and a byte-order mark are accepted" {
  expect outline("\u{feff}0.000000\t1.000000\tMia:\ta\r\n1\t2\tb\r\n") == "Mia: a b"
}

test "words may be out of order, and faces may talk over each other" {
  expect outline("2 3 Mia: b\n0 2 a\n1 3 Ben: c") == "Mia: a b / Ben: c"
}

test "a mistake is reported with its line" {
  expect read("# nothing") fails NoWords {}
  expect read("\nMia: hi") fails Mistake { line: 2, problem: :bad_line }
  expect read("0 1 : hi") fails Mistake { line: 1, problem: :bad_line }
  expect read("0 1,5 Mia: hi") fails Mistake { line: 1, problem: :bad_time("1,5") }
  expect read("1 1 Mia: hi") fails Mistake { line: 1, problem: :ends_too_soon }
  expect read("0 1 hi") fails Mistake { line: 1, problem: :no_speaker }
  expect read("0 1 Mia hi") fails Mistake { line: 1, problem: :not_one_word("Mia hi") }
  expect read("0 1 Mia: 3:30") fails Mistake { line: 1, problem: :unguessable("3:30") }
  expect read("0 1 Mia: a\n0.999 2 b") fails Mistake { line: 2, problem: :overlap(1) }
  expect read("0 1 Mia: a\n0 1 b") fails Mistake { line: 2, problem: :overlap(1) }
}

fn heard(text: Str) -> List<Text> { read(text)[0].words.map(word => sounds.write(word.sounds)) }

test "a correction applies above and below it, whatever the case and punctuation" {
  expect heard("0 1 Mia: ZOE!\nsay Zoe = Z OW IY\n1 2 “zoe”\n2 3 Zoe’s")
    == ["Z OW IY", "Z OW IY", "Z OW IY Z"]
  expect heard("say 5 = F AY V\n0 1 Mia: 5") == ["F AY V"]
}

test "a word's own correction beats the script's, for that word alone" {
  expect heard("say read = R EH D\n0 1 Mia: read = R IY D\n1 2 read") == ["R IY D", "R EH D"]
}

test "any correction beats the guess" (first: Sound, rest: List<Sound>) {
  said = sounds.write([first] + rest)
  word = each("the", "mama", "don't", "42")
  expect heard("say {word} = {said}\n0 1 Mia: {word}") == [said]
  expect heard("0 1 Mia: {word} = {said}") == [said]
}

test "a cast sets the order, and may have faces that never speak" {
  expect outline("cast Ben, Mr Owl, Mia\n0 1 mia: a\n1 2 Ben: b") == "Ben: b / Mr Owl:  / Mia: a"
}

test "a mistake in a correction or the cast is reported with its line" {
  expect read("say Zoe Z OW IY") fails Mistake { line: 1, problem: :bad_correction }
  expect read("0 1 Mia: hi =") fails Mistake { line: 1, problem: :not_one_word("hi =") }
  expect read("say hi =") fails Mistake { line: 1, problem: :bad_correction }
  expect read("say Zoe = Z O") fails Mistake { line: 1, problem: :unknown_sound("O") }
  expect read("say a = EY\nsay A = AH") fails Mistake { line: 2, problem: :corrected_twice("A") }
  expect read(each("cast", "cast Mia, mia")) fails Mistake { line: 1, problem: :bad_cast }
  expect read("0 1 Mia: hi\ncast Mia") fails Mistake { line: 2, problem: :bad_cast }
  expect read("cast Mia\n0 1 Mai: hi") fails Mistake { line: 2, problem: :not_in_cast("Mai") }
}

test "a damaged script is read or refused" (position: u16, inserted: Text, removed: u8) {
  text = "cast Mia, Ben\nsay Zoe = Z OW1 IY\n0 0.5 Mia: Zoe's # note\n0.5 1 up = AH P\n"
  at = Int(position) % text.size
  _ = read("{text[..at]}{inserted}{text[min(at + removed, text.size)..]}") catch _ { return }
}

test "a correction reaches a word whose punctuation comes before its ending" {
  expect heard("say Zoe = Z OW IY\n0 1 Mia: {each("*Zoe*'s", "“Zoe”’s")}") == ["Z OW IY Z"]
  expect heard("say Jr. = JH UW N Y ER\n0 1 Mia: Jr.'s") == ["JH UW N Y ER Z"]
}

test "a correction for a word with its ending beats one for the word alone" {
  expect heard("say do = D UW\nsay don't = D OW N\n0 1 Mia: Don’t\n1 2 do") == ["D OW N", "D UW"]
}

// These are a regular word, an irregular one, a word with an accent, and initials.
table Stem | lower: Str | upper: Str {
  lamp     | "lamp"     | "LAMP"
  one      | "one"      | "One"
  zoe      | "zoë"      | "ZOË"
  bbc      | "bbc"      | "BBC"
}

table Ending | letters: Str | names: Str {
  bare       | ""           | ""
  has        | "'s"         | " Z"
  am         | "’m"         | " M"
  had        | "'D"         | " D"
  will       | "'ll"        | " L"
  are        | "’re"        | " ER"
  have       | "'ve"        | " V"
  negative   | "n't"        | " N T"
}

table Marks | before: Str | between: Str | after: Str {
  plain     | ""          | ""           | ""
  quoted    | "“"         | ""           | "?”"
  starred   | "*"         | "*"          | ","
}

type Said = List<Sound> where it.size > 0
type Spoken { is_ben: Bool, stem: Stem, is_upper: Bool, ending: Ending, marks: Marks, own: Said? }

fn Spoken.text(self) -> Text {
  letters = if @is_upper { @stem.upper } else { @stem.lower }
  "{@marks.before}{letters}{@marks.between}{@ending.letters}{@marks.after}"
}

fn Spoken.guess(self) -> Text {
  sounds.write(correcting.pronounce(@text(), Map()) else panic("each stem can be guessed"))
}

test "each word has its own correction, or else the script's, or else the guess" (
  first: Spoken,
  rest: List<Spoken>,
  says: List<(Stem, Said, u8)>,
) {
  // The words are written last first, and the corrections go anywhere among them.
  speech = [first] + rest
  var lines = List<Text>(), corrected = Map<Stem, Text>()
  for at, word in reverse speech {
    own = if word.own is some(said) { " = {sounds.write(said)}" } else { "" }
    name = if word.is_ben { "Ben" } else { "Mia" }
    lines.push("{at} {at + 1} {name}: {word.text()}{own} # not = M")
  }

  for (stem, said, position) in says {
    names = corrected.get_or_insert(stem, sounds.write(said))
    lines.insert(Int(position) % (lines.size + 1), "say {stem.upper}. = {names}")
  }

  faces = read("cast Mia, Ben\n{lines.join("\n")}")
  expect faces.sum(face => face.words.size) == speech.size
  for at, word in speech {
    found = faces[Int(word.is_ben)].words.first_where(each => each.start == at * 1000)
      else panic("every word is read")
    expected = if word.own is some(said) {
      sounds.write(said)
    } else if corrected.get(word.stem) is some(names) {
      "{names}{word.ending.names}"
    } else {
      word.guess()
    }

    expect found.text == word.text() and sounds.write(found.sounds) == expected
  }
}

test "a slip in a speaker's spacing doesn't give the words to another face" {
  talk = "0 1 Mr Owl: a\n1 2 Ben: b\n2 3 Mia: c"
  expect read(
    "{talk}\n3 4 {each("Ben:d", "Zoe:d", "Ben:", "Ben: # = HH AE SH")}\n4 5 e"
  ) fails Mistake { line: 4, problem: :unclear_speaker(_) }
}

test "a word may have a colon, though one that looks like a speaker needs its own" {
  expect outline("0 1 Mia: a\n1 2 3:30pm = TH\n2 3 these:”\n3 4 Mia: Mia:\n4 5 Mia: Re:Zero")
    == "Mia: a 3:30pm these:” Mia: Re:Zero"
}

test "the spaces within a name don't make another face" {
  expect outline("0 1 Mr Owl: a\n1 2 Mr{each("  ", "\t", "\u{a0}")}Owl: b") == "Mr Owl: a b"
}

table Gap | text: Str {
  missing | ""
  single  | " "
  double  | "  "
  tab     | "\t"
  hard    | "\u{a0}"
}

table Name | first: Str | last: Str {
  mia      | "Mia"      | ""
  owl      | "Mr"       | "Owl"
  robot    | "R2"       | ""
}

type Turn { name: Name, inside: Gap, before_colon: Gap, after_colon: Gap, is_number: Bool }

fn Turn.text(self) -> Text {
  inside = if @inside == :missing { " " } else { @inside.text }
  name = if @name.last.is_empty() { "{@name.first}" } else { "{@name.first}{inside}{@name.last}" }
  "{name}{@before_colon.text}:{@after_colon.text}{if @is_number { "3:30 = TH" } else { "hi" }}"
}

test "however a speaker is spaced, the word is that face's or the line is refused" (
  turns: List<Turn>,
) {
  var text = "0 1 Zoe: so", expected = Map<Name, List<Int>>()
  for at, turn in turns {
    longer = "{text}\n{at + 1} {at + 2} {turn.text()}"
    _ = read(longer) catch _ {
      expect turn.after_colon is :missing | :hard
      continue
    }

    text = longer
    expected.get_or_insert(turn.name, []).push((at + 1) * 1000)
  }

  expect read(text).map(face => face.words.map(word => Int(word.start)))
    == [[0]] + expected.values()
}

test "a correction for a number doesn't reach one with a minus sign or a point" {
  expect read("say 5 = F AY V\n0 1 Mia: {each("-5", ".5")}") fails Mistake {
    line: 2,
    problem: :unguessable(_),
  }

  expect heard("say 5 = F AY V\nsay .5 = P OY N T F AY V\n0 1 Mia: .5.\n1 2 5.")
    == ["P OY N T F AY V", "F AY V"]
}

test "a correction for one sign doesn't reach another" {
  expect read("say / = OW V ER\n0 1 Mia: -") fails Mistake { line: 2, problem: :unguessable("-") }
}

// No two of these are read aloud in the same way.
const readings = """
  5 -5 –5 .5 -.5 0.5 $5 -$5 ½ -½
  5% 5％ 5‰ #5 §5 ¶5 5\u{2032} 5\u{2033}
  + - * / % & : . ...
  """

test "a correction reaches the word that it's for, and no word that's read differently" {
  for corrected in readings.words() {
    for word in readings.words() {
      found = read("say {corrected} = M\n0 1 Mia: {word}") catch _ { [] }
      expect (corrected, word, found.size) == (corrected, word, Int(word == corrected))
    }
  }
}

test "a number keeps its correction within punctuation" {
  number = each("5", "-5", ".5", "-$5", "5‰")
  (before, after) = each(("(", ")."), ("“", "?”"), ("*", "*,"), ("—", "-"))
  expect heard("say {number} = M\n0 1 Mia: {before}{number}{after}") == ["M"]
}

test "a correction for a word with its ending reaches it when stars or quotes come between" {
  word = each("*Siobhan*'s", "“Siobhan”’s", "Siobhan‘s")
  expect heard("say Siobhan's = SH IH V AO N Z\n0 1 Mia: {word}") == ["SH IH V AO N Z"]
}

test "a correction reaches its word however either is punctuated" (on_say: Spoken, said: Spoken) {
  written = Spoken { ..said, stem: on_say.stem, ending: on_say.ending }.text()
  word = written.replace("'", each("'", "’", "‘"))
  expect heard("say {on_say.text()} = ZH\n0 1 Mia: {word}") == ["ZH"]
}

test "a correction reaches a part of a joined word, unless one reaches the whole" {
  says = "say Siobhan = SH IH V AO N\nsay Siobhan-Ann = SH AH V AA N AE N"
  expect heard("{says}\n0 1 Mia: Siobhan—wait!\n1 2 ex-Siobhan's\n2 3 Siobhan-Ann's")
    == ["SH IH V AO N W EY T", "EH K S SH IH V AO N Z", "SH AH V AA N AE N Z"]
}

table Joint | text: Str {
  hyphen    | "-"
  dash      | "—"
  slash     | "/"
  dots      | "…"
}

test "each part of a joined word has its correction, or else its guess" (
  first: Spoken,
  rest: List<(Joint, Spoken)>,
  says: List<(Stem, Ending, Said)>,
) {
  var text = "", corrected = Map<(Stem, Ending), Text>()
  for (stem, ending, said) in says {
    names = corrected.get_or_insert((stem, ending), sounds.write(said))
    text += "say {stem.upper}{ending.letters} = {names}\n"
  }

  word = first.text() + rest.map(((joint, part)) => "{joint.text}{part.text()}").join("")
  expected = ([first] + rest.map(((_, part)) => part)).map(part => {
    if corrected.get((part.stem, part.ending)) is some(names) { return "{names}" }
    if corrected.get((part.stem, :bare)) is some(names) { return "{names}{part.ending.names}" }
    part.guess()
  })

  expect heard("{text}0 1 Mia: {word}") == [expected.join(" ")]
}

test "corrections for its parts don't save a word that can't be guessed" {
  says = "say 3 = TH R IY\nsay 5 = F AY V\nsay R = AA R\nsay B = B IY\nsay ' = K W OW T"
  word = each("3.5", "R-3", "R&B", "R﹠B", "'-'")
  expect read("{says}\n0 1 Mia: {word}") fails Mistake { line: 6, problem: :unguessable(_) }
}

test "a correction reaches only a whole part, with the same accents" {
  word = each("Zoes", "ex-Zoes", "O'Zoe", "O＇Zoe", "Zoë-Ann", "Zoe'd've", "'oh!'—so")
  expect heard("say Zoe = ZH\nsay ' = ZH\n0 1 Mia: {word}") == heard("0 1 Mia: {word}")
  expect heard("say José = ZH\n0 1 Mia: José-José") == ["ZH ZH"]
}

test "an equation is refused until it's corrected" {
  expect read("0 1 Mia: x=y") fails Mistake { line: 1, problem: :unguessable("x=y") }
  text = "say = = IY K W AH L Z\n0 2 Mia: x=y = EH K S IH Z W AY\n2 3 =\n3 4 = = IH Z"
  expect outline(text) == "Mia: x=y = ="
  expect heard(text) == ["EH K S IH Z W AY", "IY K W AH L Z", "IH Z"]
}

type Symbol = letter | equals

// Y is also a sound's name, so a word that's cut in the wrong place may well be accepted.
test "a word keeps every equals sign but the one before its sounds" (
  first: Symbol,
  rest: List<Symbol>,
  before: Gap,
) {
  word = ([first] + rest).map(symbol => if symbol == :letter { "y" } else { "=" }).join("")
  after = each("", " ", "\t")
  comment = each("", " # a = M", "  # a")
  corrected = "{word}{before.text}={after}ZH{comment}"
  on_say = "say {corrected}\n0 1 Mia: {word}{comment}"
  on_line = "0 1 Mia: {corrected}"
  if before != :missing or not after.is_empty() {
    expect outline(on_line) == "Mia: {word}" and heard(on_line) == ["ZH"]
  } else {
    expect read(on_line) fails Mistake { line: 1, problem: :unguessable(_) }
  }

  // In "Mia: =y", the last equals sign has a space before it, so the word is missing.
  if word.cut_last('=') is ("", some(letters)) and not letters.is_empty() {
    expect read(on_say) fails Mistake { line: 2, .. }
  } else {
    expect outline(on_say) == "Mia: {word}" and heard(on_say) == ["ZH"]
  }
}

table Negative | text: Str {
  aint         | "ain't"
  cant         | "can't"
  dont         | "don't"
  shant        | "shan't"
  wont         | "won't"
}

test "a correction reaches ain't, can't, don't, shan't or won't only if it names it whole" (
  is_upper: Bool,
  marks: Marks,
  before: Joint?,
  after: Joint?,
) {
  letters = each(Negative.all).text.replace("'", each("'", "’"))
  negative = if is_upper { unicode.upper(letters) } else { letters }
  start = marks.before + (before.map(joint => "to{joint.text}") else "")
  end = (after.map(joint => "{joint.text}wait") else "") + marks.after
  line = "0 1 Mia: {start}{negative}{end}"

  // Each of these stops partway through it, as "do" and "to-do" do in "to-don't".
  for size in 1..negative.char_count() {
    stem = unicode.first_graphemes(negative, size)
    expect heard("say {stem} = ZH\nsay {start}{stem} = ZH\n{line}") == heard(line)
  }

  expect heard("say {letters} = ZH\n{line}") == heard("say lamp = ZH\n0 1 Mia: {start}lamp{end}")
}

table LineEnd         | text: Str {
  line_feed           | "\n"
  carriage_return     | "\r"
  both                | "\r\n"
  next_line           | "\u{85}"
  line_separator      | "\u{2028}"
  paragraph_separator | "\u{2029}"
}

type Line { has_word: Bool, has_comment: Bool, end: LineEnd }

test "however its lines end, a script keeps every word, and each line has its number" (
  lines: List<Line>,
) {
  var text = "0 1 Mia: so\n", expected: List<Int> = [1]
  for at, line in lines {
    number = at + 2
    if line.has_word {
      text += "{number} {number + 1} hi"
      expected.push(number)
    }

    if line.has_comment { text += " # softly" }

    // With nothing between them, these two would end only one line.
    if text.ends_with("\r") and line.end == :line_feed { text += " " }
    text += line.end.text
  }

  expect read(text)[0].words.map(word => word.line) == expected
  expect read("{text}oops") fails Mistake { line: lines.size + 2, problem: :bad_line }
}
