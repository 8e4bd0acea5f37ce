// What a face's mouth shapes have to satisfy. Times are compared exactly, in thousandths of a
// frame, so these rules don't depend on how the code rounds.
import ./fitting_rules { closures_in, shows }
import ./script { Word }
import ./sounds { Shape, Sound }

// Whether this frame is on screen during some of the word.
pub spec fn touches(frame: Int, word: Word, fps: Int) -> Bool {
  word.start * fps < (frame + 1) * 1000 and frame * 1000 < word.end * fps
}

// The first frame whose middle is after this time.
pub spec fn first_frame_after(time: Int, fps: Int) -> Int { (time * fps + 500) / 1000 }

// Whether the word is being said at the middle of this frame.
pub spec fn is_within(frame: Int, word: Word, fps: Int) -> Bool {
  first_frame_after(word.start, fps) <= frame < first_frame_after(word.end, fps)
}

// If the word has an M, B or P, the lips are closed on a frame that's on screen during it.
pub spec fn closes_during(track: [Shape], word: Word, fps: Int) -> Bool {
  if word.sounds.any(sound => sound is :m | :b | :p) {
    any frame, shape in track { shape == :closed and touches(frame, word, fps) }
  } else {
    true
  }
}

// The word's own frames have a closed one for each of its closures, or else they're all closed.
pub spec fn closes_enough(track: [Shape], word: Word, fps: Int) -> Bool {
  first = first_frame_after(word.start, fps)
  end = first_frame_after(word.end, fps)
  0 <= first <= end <= track.size
    and track[first..end].count(shape => shape == :closed)
      >= min(closures_in(word.sounds), end - first)
}

// Whether the whole frame is in the silence just before word number `next`, and that silence is a
// long one. The silences before the first word and after the last count as long.
pub spec fn in_long_silence(frame: Int, words: [Word], next: Int, fps: Int) -> Bool {
  0 <= next <= words.size
    and (next == 0 or words[next - 1].end * fps <= frame * 1000)
    and (next == words.size or (frame + 1) * 1000 <= words[next].start * fps)
    and (next == 0 or next == words.size or words[next].start - words[next - 1].end >= 300)
}

pub spec fn rests_in_silence(track: [Shape], words: [Word], fps: Int) -> Bool {
  every frame, shape in track {
    every next in 0..=words.size {
      if in_long_silence(frame, words, next, fps) { shape == :rest }
    }
  }
}

// Once an open mouth appears, it stays for at least `hold` frames.
pub spec fn is_steady(track: [Shape], hold: Int) -> Bool {
  every frame, shape in track {
    if shape is not :closed | :rest and (frame == 0 or track[frame - 1] != shape) {
      frame + hold <= track.size and every later in frame..frame + hold { track[later] == shape }
    }
  }
}

// Whether the word has an M, B or P but no frame of its own, and starts in this one.
pub spec fn takes(word: Word, frame: Int, fps: Int) -> Bool {
  first_frame_after(word.start, fps) == first_frame_after(word.end, fps)
    and word.sounds.any(sound => sound is :m | :b | :p)
    and frame == word.start * fps / 1000
}

pub spec fn is_taken(frame: Int, words: [Word], fps: Int) -> Bool {
  any word in words { takes(word, frame, fps) }
}

// The word's frames, less one at either end that's taken where the word has no closure to share.
pub spec fn frames_left_to(word: Word, words: [Word], fps: Int) -> (Int, Int) {
  first = first_frame_after(word.start, fps)
  end = first_frame_after(word.end, fps)
  loses_first = is_taken(first, words, fps) and word.sounds.first() is not some(:m | :b | :p)
  loses_last = is_taken(end - 1, words, fps) and word.sounds.last() is not some(:m | :b | :p)
  start = min(first + Int(loses_first), end)
  (start, max(end - Int(loses_last), start))
}

// The shape on the frame before this one. A mouth is resting before the film starts.
pub spec fn shape_before(track: [Shape], frame: Int) -> Shape { track.get(frame - 1) else :rest }

// The lips close just where they would if the sounds were shown, and otherwise rest.
pub spec fn only_closes(shapes: [Shape], said: [Sound], hold: Int) -> Bool {
  opaque
  any spoken: List<Shape> {
    shows(spoken, said, hold) and spoken.size == shapes.size and every at, shape in shapes {
      shape == if spoken[at] == :closed { :closed } else { :rest }
    }
  }
}

// The word's frames show its sounds as fitting_rules.stet says. But if it has no closure, and too
// few frames to hold even one shape, it may just keep the shape that came before. A hushed word
// shows only its closures.
pub spec fn shows_word(track: [Shape], word: Word, words: [Word], fps: Int, hold: Int) -> Bool {
  (first, end) = frames_left_to(word, words, fps)
  if not (0 <= first <= end <= track.size) { return false }
  if word.is_hushed { return only_closes(track[first..end], word.sounds, hold) }
  shows(track[first..end], word.sounds, hold)
    or end - first < hold
      and closures_in(word.sounds) == 0
      and every frame in first..end { track[frame] == shape_before(track, frame) }
}

// The lips never start to close except during a word that has an M, B or P.
pub spec fn closes_only_for_closures(track: [Shape], words: [Word], fps: Int) -> Bool {
  every frame, shape in track {
    if shape == :closed and shape_before(track, frame) != :closed {
      any word in words {
        touches(frame, word, fps) and word.sounds.any(sound => sound is :m | :b | :p)
      }
    }
  }
}

// Whether the frame is in the pause just before word number `next`, and that pause is a short one.
// A pause beside a hushed word is part of a longer one.
pub spec fn in_short_pause(frame: Int, words: [Word], next: Int, fps: Int) -> Bool {
  0 < next < words.size
    and words[next].start - words[next - 1].end < 300
    and not (words[next - 1].is_hushed or words[next].is_hushed)
    and first_frame_after(words[next - 1].end, fps) <= frame
    and frame < first_frame_after(words[next].start, fps)
}

pub spec fn holds_through_pauses(track: [Shape], words: [Word], fps: Int) -> Bool {
  every frame, shape in track {
    every next in 1..words.size {
      if in_short_pause(frame, words, next, fps) and not is_taken(frame, words, fps) {
        shape == shape_before(track, frame)
      }
    }
  }
}

// Whether the word is a reason for this shape on this frame.
pub spec fn calls_for(word: Word, shape: Shape, frame: Int, fps: Int) -> Bool {
  touches(frame, word, fps)
    and (not word.is_hushed or shape == :closed and word.sounds.any(sound => sound is :m | :b | :p))
}

pub spec fn rests_unless_called_for(track: [Shape], words: [Word], fps: Int) -> Bool {
  every frame, shape in track {
    shape == :rest
      or (any word in words { calls_for(word, shape, frame, fps) })
      or any next in 1..words.size { in_short_pause(frame, words, next, fps) }
  }
}
