// What a face's mouth shapes have to satisfy. Times are compared exactly, in thousandths of a
// frame, so these rules don't depend on how the code rounds.
import ./fitting_rules { closures_in }
import ./script { Word }
import ./sounds { Shape }

// Whether this frame is on screen during some of the word.
pub spec fn touches(frame: Int, word: Word, fps: Int) -> Bool {
  word.start * fps < (frame + 1) * 1000 and frame * 1000 < word.end * fps
}

// The first frame whose middle is after this time.
pub spec fn first_frame_after(time: Int, fps: Int) -> Int { (time * fps + 500) / 1000 }

// If the word has an M, B or P, the lips are closed on a frame that's on screen during it.
pub spec fn closes_during(track: [Shape], word: Word, fps: Int) -> Bool {
  if word.sounds.any(sound => sound is :m | :b | :p) {
    any frame, shape in track { shape == :closed and touches(frame, word, fps) }
  } else {
    true
  }
}

// The word's own frames have a closed one for each of its closures, or else they're all closed.
pub spec fn closes_enough(track: [Shape], word: Word, fps: Int) -> Bool {
  first = first_frame_after(word.start, fps)
  end = first_frame_after(word.end, fps)
  0 <= first <= end <= track.size
    and track[first..end].count(shape => shape == :closed)
      >= min(closures_in(word.sounds), end - first)
}

// Whether the whole frame is in the silence just before word number `next`, and that silence is a
// long one. The silences before the first word and after the last count as long.
pub spec fn in_long_silence(frame: Int, words: [Word], next: Int, fps: Int) -> Bool {
  0 <= next <= words.size
    and (next == 0 or words[next - 1].end * fps <= frame * 1000)
    and (next == words.size or (frame + 1) * 1000 <= words[next].start * fps)
    and (next == 0 or next == words.size or words[next].start - words[next - 1].end >= 300)
}

pub spec fn rests_in_silence(track: [Shape], words: [Word], fps: Int) -> Bool {
  every frame, shape in track {
    every next in 0..=words.size {
      if in_long_silence(frame, words, next, fps) { shape == :rest }
    }
  }
}

// Once an open mouth appears, it stays for at least `hold` frames.
pub spec fn is_steady(track: [Shape], hold: Int) -> Bool {
  every frame, shape in track {
    if shape is not :closed | :rest and (frame == 0 or track[frame - 1] != shape) {
      frame + hold <= track.size and every later in frame..frame + hold { track[later] == shape }
    }
  }
}
