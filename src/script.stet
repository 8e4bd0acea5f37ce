// Reads a script, which says who speaks each word and when. README.md describes the format.
import unicode
import ./sounds { Sound }
import ./spelling
import ./timing { Millis }

pub data Word { text: Text, start: Millis, end: Millis, sounds: List<Sound>, line: Int }
  where start < end

// A face says its words in order, one at a time.
pub data Face { name: Text, words: List<Word> }
  where every at in 1..words.size { words[at - 1].end <= words[at].start }

pub data Mistake { line: Int, problem: Problem }

pub type Problem =
  | bad_line
  | bad_time(Text)
  | ends_too_soon
  | no_speaker
  | not_one_word(Text)
  | unguessable(Text)
  | overlap(other_line: Int)

pub data NoWords {}

pub fn Problem.message(self) -> Text {
  match self {
    :bad_line => "expected START END NAME: WORD, as in 0.5 0.9 Mia: Hello"
    :bad_time(text) => "'{text}' isn't a time in seconds from 0 to 86400"
    :ends_too_soon => "a word has to end after it starts"
    :no_speaker => "the first word needs its speaker, as in Mia: Hello"
    :not_one_word(text) => "expected one word, or NAME: WORD, but found '{text}'"
    :unguessable(text) => "can't guess how '{text}' sounds, so write it in letters"
    :overlap(other_line) => "this face is still saying the word on line {other_line}"
  }
}

type Speaker { name: Text, words: List<Word> = [] }

// What has been read so far. Speakers are found by `unicode.name_key`.
type Draft { speakers: Map<Text, Speaker> = Map(), current: Text? = none }

fn without_comment(line: Str) -> Str {
  text = unicode.trim(line)
  if text.starts_with("#") { return "" }
  text.cut_text(" # ").0
}

fn cut_first_word(text: Str) -> (Str, Str) {
  (first, rest) = unicode.split_prefix_where(text, c => not c.is_space())
  (first, unicode.trim(rest))
}

fn read_time(text: Str) -> Millis { timing.read_seconds(text) else fail Problem.bad_time(text) }

fn one_word(text: Str) -> Str {
  [word] = unicode.words(text) else fail Problem.not_one_word(unicode.trim(text))
  word
}

// Reads START END NAME: WORD. With no name, the speaker is the same as for the word above.
fn Draft.add_word(edit self, text: Str, line: Int) {
  (start_text, after_start) = cut_first_word(text)
  (end_text, label) = cut_first_word(after_start)
  if label.is_empty() { fail Problem.bad_line }
  start = read_time(start_text)
  end = read_time(end_text)
  if end <= start { fail Problem.ends_too_soon }

  var spoken = label
  if label.cut(':') is (name, some(rest)) and rest.trim_start().size < rest.size {
    if name.is_empty() { fail Problem.bad_line }
    key = unicode.name_key(name)
    _ = @speakers.get_or_insert(key, Speaker { name: unicode.trim(name) })
    @current = key
    spoken = rest
  }

  word = one_word(spoken)
  current = @current else fail Problem.no_speaker
  said = spelling.guess(word) else fail Problem.unguessable(word)
  edit speaker = @speakers.get(current) else panic("the current speaker was added")
  speaker.words.push(Word { text: word, start, end, sounds: said, line })
}

fn Speaker.face(self) -> Face {
  words = @words.sorted_by(word => word.start)
  for at in 1..words.size {
    if words[at].start < words[at - 1].end {
      fail Mistake { line: words[at].line, problem: :overlap(words[at - 1].line) }
    }
  }

  Face { name: @name, words }
}

// Returns the faces from left to right.
pub fn read(text: Str) -> List<Face> {
  var draft = Draft {}
  for index, whole_line in text.trim_prefix("\u{feff}").lines() {
    line = index + 1
    content = without_comment(whole_line)
    if content.is_empty() { continue }
    draft.add_word(content, line) catch problem { fail Mistake { line, problem } }
  }

  if draft.current is none { fail NoWords {} }
  draft.speakers.map((_, speaker) => speaker.face())
}
