// Decides when a face blinks and when it raises its brows.
import random
import unicode
import ./punctuation
import ./script { Word }
import ./timing { Fps, nearest_frame }

pub type Eyes = open | half | shut
pub type Brows = level | raised

// These are in milliseconds.
const new_turn_silence = 1500
const brow_linger = 250

// A face blinks every two to five seconds. Each place in the row has its own rhythm, which is the
// same on every run.
pub fn blinks(place: Size, fps: Fps, frames: Size) -> List<Eyes> {
  claim result.size == frames

  // The eyes are shut for a twelfth of a second. Unlike a mouth's hold, an exact half rounds up.
  shut_frames = max((fps + 6) / 12, 1)
  var rng = random.new(place), track = List<Eyes>()
  track.grow_by(fps + rng.below(2 * fps), :open)
  while track.size < frames {
    track.grow_by(shut_frames / 2, :half)
    track.grow_by(shut_frames, :shut)
    track.grow_by(shut_frames / 2, :half)
    track.grow_by(2 * fps + rng.below(3 * fps), :open)
  }

  track.truncate(frames)
  track
}

// Whether the word ends a question or an exclamation, or is marked *like this*.
fn is_stressed(word: Word) -> Bool {
  (_, marks) = unicode.split_suffix_where(word.text, unicode.is_punctuation_or_symbol)
  marks.has('?') or marks.has('!') or punctuation.without_stress(word.text) != word.text
}

// The brows go up for a stressed word, and as a face begins its turn to speak.
pub fn brows(words: [Word], fps: Fps, frames: Size) -> List<Brows> {
  claim result.size == frames

  var track = List.filled(frames, Brows.level)
  for at, word in words {
    begins_turn = at == 0 or word.start - words[at - 1].end >= new_turn_silence
    if begins_turn or is_stressed(word) {
      end = nearest_frame(word.end + brow_linger, fps)
      for frame in nearest_frame(word.start, fps)..end { track[frame] = :raised }
    }
  }

  track
}
