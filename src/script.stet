// Reads a script, which says who speaks each word and when. README.md describes the format.
import unicode
import ./correcting { Corrections }
import ./sounds { Sound }
import ./timing { Millis }

part script_rules

pub data Word {
  text: Text,
  start: Millis,
  end: Millis,
  sounds: List<Sound>,
  line: Int,
  is_hushed: Bool = false,  // It lies wholly in a hush. Only the mouth's copy of a word says so.
} where start < end and not sounds.is_empty()

// A face says its words in order, one at a time.
pub data Face { name: Text, words: List<Word> }
  where every at in 1..words.size { words[at - 1].end <= words[at].start }

pub data Mistake { line: Int, problem: Problem }

pub type Problem =
  | bad_line
  | bad_time(Text)
  | ends_too_soon
  | no_speaker
  | unclear_speaker(Text)
  | not_one_word(Text)
  | unguessable(Text)
  | overlap(other_line: Int)
  | bad_correction
  | unknown_sound(Text)
  | corrected_twice(Text)
  | bad_cast
  | not_in_cast(Text)

pub data NoWords {}

pub fn Problem.message(self) -> Text {
  match self {
    :bad_line => "expected START END NAME: WORD, as in 0.5 0.9 Mia: Hello"
    :bad_time(text) => "'{text}' isn't a time in seconds from 0 to 86400"
    :ends_too_soon => "a word has to end after it starts"
    :no_speaker => "the first word needs its speaker, as in Mia: Hello"
    :unclear_speaker(text) =>
      "'{text}' looks like a speaker, so write NAME: WORD, with a space after the colon"
    :not_one_word(text) => "expected one word, or NAME: WORD, but found '{text}'"
    :unguessable(text) => "can't guess how '{text}' sounds, so write it in letters, or add = SOUNDS"
    :overlap(other_line) => "this face is still saying the word on line {other_line}"
    :bad_correction => "expected WORD = SOUNDS, as in Zoe = Z OW IY"
    :unknown_sound(name) => "'{name}' isn't one of the sounds, which are {sounds.write(Sound.all)}"
    :corrected_twice(word) => "an earlier line says '{word}' another way"
    :bad_cast => "the cast comes once, before any words, and names each face once: cast Mia, Ben"
    :not_in_cast(name) => "'{name}' isn't in the cast"
  }
}

type Speaker { name: Text, words: List<Word> = [] }

// What has been read so far. Speakers are found by `speaker_key`.
type Draft { speakers: Map<Text, Speaker> = Map(), has_cast: Bool = false, current: Text? = none }

// Names are the same if they differ only in case or spacing.
fn speaker_key(name: Str) -> Text { unicode.name_key(unicode.words(name).join(" ")) }

fn without_comment(line: Str) -> Str {
  text = unicode.trim(line)
  if text.starts_with("#") { return "" }
  text.cut_text(" # ").0
}

fn cut_first_word(text: Str) -> (Str, Str) {
  (first, rest) = unicode.split_prefix_where(text, c => not c.is_space())
  (first, unicode.trim(rest))
}

fn read_time(text: Str) -> Millis { timing.read_seconds(text) else fail Problem.bad_time(text) }

fn one_word(text: Str) -> Str {
  [word] = unicode.words(text) else fail Problem.not_one_word(unicode.trim(text))
  word
}

fn read_sounds(names: Str) -> List<Sound> {
  said = sounds.read(names) catch unknown { fail Problem.unknown_sound(unknown.name) }
  if said.is_empty() { fail Problem.bad_correction }
  said
}

// Splits what follows a word's times at the last equals sign, if that has a space beside it and
// something after it. Any other equals sign belongs to the word, as in "x=y" or a lone "=".
fn cut_sounds(label: Str) -> (Str, Str?) {
  (before, some(names)) = label.cut_last('=') else return (label, none)
  next = names.chars.first() else return (label, none)
  previous = before.chars.last() else ' '  // A space came between the times and the label.
  if previous.is_space() or next.is_space() { (before, names) } else { (label, none) }
}

data Correction { word: Text, key: Text, sounds: List<Sound> }

// Reads `say WORD = SOUNDS`, or returns none for any other kind of line.
fn read_correction(line: Str) -> Correction? {
  ("say", rest) = cut_first_word(without_comment(line)) else return none
  (spelled, some(names)) = rest.cut_last('=') else fail Problem.bad_correction
  word = one_word(spelled)
  Correction { word, key: correcting.key(word), sounds: read_sounds(names) }
}

fn read_corrections(lines: [Text]) -> Corrections {
  claim if succeeds { are_corrections_in(result, lines) }

  var corrections = Corrections()
  for index, line in lines {
    invariant are_corrections_in(corrections, lines[..index])

    found = read_correction(line) catch problem { fail Mistake { line: index + 1, problem } }
    correction = found else continue
    if corrections.get_or_insert(correction.key, correction.sounds) != correction.sounds {
      fail Mistake { line: index + 1, problem: :corrected_twice(correction.word) }
    }
  }

  corrections
}

// Reads the NAME, NAME that follows `cast`.
fn Draft.add_cast(edit self, names: Str) {
  claim adds_no_word(self, old self)

  if not @speakers.is_empty() { fail Problem.bad_cast }
  @has_cast = true
  for name in names.split(',') {
    key = speaker_key(name)
    if key.is_empty() or @speakers.has(key) { fail Problem.bad_cast }
    @speakers[key] = Speaker { name: unicode.trim(name) }
  }
}

fn Draft.change_speaker(edit self, name: Str) {
  claim adds_no_word(self, old self)

  key = speaker_key(name)
  if key.is_empty() { fail Problem.bad_line }
  if not @speakers.has(key) {
    if @has_cast { fail Problem.not_in_cast(name) }
    @speakers[key] = Speaker { name }
  }

  @current = key
}

// Whether this may be NAME: WORD without its space or its word, unlike "3:30" or "these:".
fn Draft.may_name_speaker(self, text: Str) -> Bool {
  (name, some(rest)) = text.cut(':') else return false
  @speakers.has(speaker_key(name))
    or name.chars.any(unicode.is_letter)
      and rest.chars.any(c => unicode.is_letter(c) or unicode.is_digit(c))
}

// Reads START END NAME: WORD = SOUNDS. With no name, the speaker is the same as for the word above.
fn Draft.add_word(edit self, text: Str, line: Int, corrections: Corrections) {
  claim only_adds_corrected(self, old self, text, line, corrections)

  (start_text, after_start) = cut_first_word(text)
  (end_text, label) = cut_first_word(after_start)
  if label.is_empty() { fail Problem.bad_line }
  start = read_time(start_text)
  end = read_time(end_text)
  if end <= start { fail Problem.ends_too_soon }

  (named_word, correction) = cut_sounds(label)
  var spoken = unicode.trim(named_word)
  if spoken.cut(':') is (name, some(rest)) and rest.trim_start().size < rest.size {
    @change_speaker(unicode.trim(name))
    spoken = rest
  } else if @may_name_speaker(spoken) {
    fail Problem.unclear_speaker(spoken)
  }

  word = one_word(spoken)
  current = @current else fail Problem.no_speaker
  said = if correction is some(names) {
    read_sounds(names)
  } else {
    correcting.pronounce(word, corrections) else fail Problem.unguessable(word)
  }

  edit speaker = @speakers.get(current) else panic("the current speaker was added")
  speaker.words.push(Word { text: word, start, end, sounds: said, line })
}

fn Draft.add_line(edit self, text: Str, line: Int, corrections: Corrections) {
  claim only_adds_corrected(self, old self, text, line, corrections)

  match cut_first_word(text) {
    ("", _) | ("say", _) => {}
    ("cast", names) => @add_cast(names)
    else => @add_word(text, line, corrections)
  }
}

fn Speaker.face(self) -> Face {
  claim if succeeds {
    every word in result.words { @words.has(word) }
  }

  words = @words.sorted_by(word => word.start)
  for at in 1..words.size {
    if words[at].start < words[at - 1].end {
      fail Mistake { line: words[at].line, problem: :overlap(words[at - 1].line) }
    }
  }

  Face { name: @name, words }
}

// These end a line, as well as the LF and CR LF that `lines` knows.
fn is_other_line_end(c: Char) -> Bool { c is '\r' | '\u{85}' | '\u{2028}' | '\u{2029}' }

// Control characters other than spaces are replaced here, and not when they're printed, so that a
// name or a word is safe to list on a terminal and still reads back as itself.
fn lines_of(text: Str) -> List<Text> {
  lines = text.trim_prefix("\u{feff}")
    .lines()
    .flat_map(line => unicode.split_where(line, is_other_line_end))
  lines.map(line => {
    unicode
      .split_where(line, c => unicode.category(c) == :control and not c.is_space())
      .join("\u{fffd}")
  })
}

// Returns the faces from left to right.
pub fn read(text: Str) -> List<Face> {
  claim if succeeds {
    lines = lines_of(text)
    corrections = read_corrections(lines)
    every face in result {
      every word in face.words { is_corrected(word, lines, corrections) }
    }
  }

  // Corrections are read first, so that each applies to the whole script.
  lines = lines_of(text)
  corrections = read_corrections(lines)
  var draft = Draft {}
  for index, line in lines {
    invariant every _, speaker in draft.speakers {
      every word in speaker.words { is_corrected(word, lines, corrections) }
    }

    draft.add_line(without_comment(line), index + 1, corrections) catch problem {
      fail Mistake { line: index + 1, problem }
    }
  }

  if draft.current is none { fail NoWords {} }
  faces = draft.speakers.map((_, speaker) => speaker.face())

  // Putting each speaker's words in order adds none.
  prove every face in faces {
    every word in face.words { has_word(draft, word) }
  }

  faces
}
