// Says which words go with each frame: one word for the sheet, and a few for a speech balloon.
import unicode
import ./lettering { balloon_columns }
import ./lips
import ./punctuation
import ./script { Word }
import ./timing { Fps, Millis, closing_pause, nearest_frame }

pub data Caption { text: Text, start: Millis, end: Millis }

fn ends_sentence(word: Word) -> Bool {
  (_, marks) = unicode.split_suffix_where(word.text, unicode.is_punctuation_or_symbol)
  marks.bytes.any(mark => mark is '.' | '?' | '!')
}

// Groups a face's words into captions that fit a balloon. The stars that mark stress are left out.
pub fn group(words: [Word]) -> List<Caption> {
  var captions = List<Caption>()
  for at, word in words {
    text = punctuation.without_stress(word.text)
    if lips.runs_on(words, at) and not ends_sentence(words[at - 1]) {
      edit last = captions[captions.size - 1]
      if unicode.display_width("{last.text} {text}") <= balloon_columns {
        last.text += " {text}"
        last.end = word.end
        continue
      }
    }

    captions.push(Caption { text, start: word.start, end: word.end })
  }

  captions
}

// Returns the caption that's up on each frame. Each stays a little longer than its words, unless
// the next one replaces it.
pub fn showing(captions: [Caption], fps: Fps, frames: Size) -> List<Size?> {
  var track = List<Size?>()
  track.grow_to(frames, none)
  for at, caption in captions {
    end = nearest_frame(caption.end + closing_pause, fps)
    for frame in nearest_frame(caption.start, fps)..end { track[frame] = at }
  }

  track
}

// Returns the word that's being said on each frame.
pub fn spoken(words: [Word], fps: Fps, frames: Size) -> List<Size?> {
  var track = List<Size?>()
  track.grow_to(frames, none)
  for at, word in words {
    for frame in nearest_frame(word.start, fps)..nearest_frame(word.end, fps) { track[frame] = at }
  }

  track
}
