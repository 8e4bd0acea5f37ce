// Reads a script, which says who speaks each word and when. README.md describes the format.
import unicode
import ./sounds { Sound }
import ./spelling
import ./timing { Millis }

pub data Word { text: Text, start: Millis, end: Millis, sounds: List<Sound>, line: Int }
  where start < end and not sounds.is_empty()

// A face says its words in order, one at a time.
pub data Face { name: Text, words: List<Word> }
  where every at in 1..words.size { words[at - 1].end <= words[at].start }

pub data Mistake { line: Int, problem: Problem }

pub type Problem =
  | bad_line
  | bad_time(Text)
  | ends_too_soon
  | no_speaker
  | not_one_word(Text)
  | unguessable(Text)
  | overlap(other_line: Int)
  | bad_correction
  | unknown_sound(Text)
  | corrected_twice(Text)
  | bad_cast
  | not_in_cast(Text)

pub data NoWords {}

pub fn Problem.message(self) -> Text {
  match self {
    :bad_line => "expected START END NAME: WORD, as in 0.5 0.9 Mia: Hello"
    :bad_time(text) => "'{text}' isn't a time in seconds from 0 to 86400"
    :ends_too_soon => "a word has to end after it starts"
    :no_speaker => "the first word needs its speaker, as in Mia: Hello"
    :not_one_word(text) => "expected one word, or NAME: WORD, but found '{text}'"
    :unguessable(text) => "can't guess how '{text}' sounds, so write it in letters, or add = SOUNDS"
    :overlap(other_line) => "this face is still saying the word on line {other_line}"
    :bad_correction => "expected WORD = SOUNDS, as in Zoe = Z OW IY"
    :unknown_sound(name) => "'{name}' isn't one of the sounds, which are {sounds.write(Sound.all)}"
    :corrected_twice(word) => "an earlier line says '{word}' another way"
    :bad_cast => "the cast comes once, before any words, and names each face once: cast Mia, Ben"
    :not_in_cast(name) => "'{name}' isn't in the cast"
  }
}

type Speaker { name: Text, words: List<Word> = [] }

// What has been read so far. Speakers are found by `unicode.name_key`, and corrections by
// `spelling.key`.
type Draft {
  speakers: Map<Text, Speaker> = Map(),
  has_cast: Bool = false,
  current: Text? = none,
  corrections: Map<Text, List<Sound>> = Map(),
}

fn without_comment(line: Str) -> Str {
  text = unicode.trim(line)
  if text.starts_with("#") { return "" }
  text.cut_text(" # ").0
}

fn cut_first_word(text: Str) -> (Str, Str) {
  (first, rest) = unicode.split_prefix_where(text, c => not c.is_space())
  (first, unicode.trim(rest))
}

fn read_time(text: Str) -> Millis { timing.read_seconds(text) else fail Problem.bad_time(text) }

fn one_word(text: Str) -> Str {
  [word] = unicode.words(text) else fail Problem.not_one_word(unicode.trim(text))
  word
}

fn read_sounds(names: Str) -> List<Sound> {
  said = sounds.read(names) catch unknown { fail Problem.unknown_sound(unknown.name) }
  if said.is_empty() { fail Problem.bad_correction }
  said
}

// Reads the WORD = SOUNDS that follows `say`.
fn Draft.add_correction(edit self, text: Str) {
  (spelled, some(names)) = text.cut('=') else fail Problem.bad_correction
  word = one_word(spelled)
  said = read_sounds(names)
  if @corrections.get_or_insert(spelling.key(word), said) != said {
    fail Problem.corrected_twice(word)
  }
}

// Reads the NAME, NAME that follows `cast`.
fn Draft.add_cast(edit self, names: Str) {
  if not @speakers.is_empty() { fail Problem.bad_cast }
  @has_cast = true
  for name in names.split(',') {
    key = unicode.name_key(name)
    if key.is_empty() or @speakers.has(key) { fail Problem.bad_cast }
    @speakers[key] = Speaker { name: unicode.trim(name) }
  }
}

fn Draft.change_speaker(edit self, name: Str) {
  key = unicode.name_key(name)
  if key.is_empty() { fail Problem.bad_line }
  if not @speakers.has(key) {
    if @has_cast { fail Problem.not_in_cast(name) }
    @speakers[key] = Speaker { name }
  }

  @current = key
}

// Reads START END NAME: WORD = SOUNDS. With no name, the speaker is the same as for the word above.
fn Draft.add_word(edit self, text: Str, line: Int) {
  (start_text, after_start) = cut_first_word(text)
  (end_text, label) = cut_first_word(after_start)
  if label.is_empty() { fail Problem.bad_line }
  start = read_time(start_text)
  end = read_time(end_text)
  if end <= start { fail Problem.ends_too_soon }

  (named_word, correction) = label.cut('=')
  var spoken = unicode.trim(named_word)
  if spoken.cut(':') is (name, some(rest)) and rest.trim_start().size < rest.size {
    @change_speaker(unicode.trim(name))
    spoken = rest
  }

  word = one_word(spoken)
  current = @current else fail Problem.no_speaker
  said = if correction is some(names) {
    read_sounds(names)
  } else {
    spelling.pronounce(word, @corrections) else fail Problem.unguessable(word)
  }

  edit speaker = @speakers.get(current) else panic("the current speaker was added")
  speaker.words.push(Word { text: word, start, end, sounds: said, line })
}

fn Draft.add_line(edit self, text: Str, line: Int) {
  match cut_first_word(text) {
    ("", _) | ("say", _) => {}
    ("cast", names) => @add_cast(names)
    else => @add_word(text, line)
  }
}

fn Speaker.face(self) -> Face {
  words = @words.sorted_by(word => word.start)
  for at in 1..words.size {
    if words[at].start < words[at - 1].end {
      fail Mistake { line: words[at].line, problem: :overlap(words[at - 1].line) }
    }
  }

  Face { name: @name, words }
}

// Returns the faces from left to right.
pub fn read(text: Str) -> List<Face> {
  lines = text.trim_prefix("\u{feff}").lines()
  var draft = Draft {}

  // Corrections are read first, so that each applies to the whole script.
  for index, line in lines {
    ("say", rest) = cut_first_word(without_comment(line)) else continue
    draft.add_correction(rest) catch problem { fail Mistake { line: index + 1, problem } }
  }

  for index, line in lines {
    draft.add_line(without_comment(line), index + 1) catch problem {
      fail Mistake { line: index + 1, problem }
    }
  }

  if draft.current is none { fail NoWords {} }
  draft.speakers.map((_, speaker) => speaker.face())
}
