// What the hushes have to do to a face's words and to its mouth.
import ./hushes { Hush }
import ./lip_rules { touches }
import ./script { Face, Word }
import ./sounds { Shape }

pub spec fn lies_in(word: Word, hush: Hush) -> Bool {
  hush.start <= word.start and word.end <= hush.end
}

// Whether this is a whole stretch of the word that's in no hush.
pub spec fn is_piece(start: Int, end: Int, word: Word, hushes: [Hush]) -> Bool {
  word.start <= start < end <= word.end
    and (every hush in hushes { hush.end <= start or end <= hush.start })
    and (start == word.start or any hush in hushes { hush.end == start })
    and (end == word.end or any hush in hushes { hush.start == end })
}

pub spec fn is_long_piece(start: Int, end: Int, word: Word, hushes: [Hush]) -> Bool {
  end - start >= 200 and is_piece(start, end, word, hushes)
}

// Whether the word has a long piece before this hush, and another after it.
pub spec fn goes_through(word: Word, hush: Hush, hushes: [Hush]) -> Bool {
  (any start: Int {
    any end: Int {
      is_long_piece(start, end, word, hushes) and end <= hush.start
    }
  })
    and any start: Int {
      any end: Int {
        is_long_piece(start, end, word, hushes) and hush.end <= start
      }
    }
}

// From the start of the word's first long piece to the end of its last.
spec fn spans_long_pieces(mouthed: Word, word: Word, hushes: [Hush]) -> Bool {
  (any end: Int { is_long_piece(mouthed.start, end, word, hushes) })
    and (any start: Int { is_long_piece(start, mouthed.end, word, hushes) })
    and every start: Int {
      every end: Int {
        if is_long_piece(start, end, word, hushes) { mouthed.start <= start and end <= mouthed.end }
      }
    }
}

// The earliest wins a tie.
spec fn is_longest_piece(mouthed: Word, word: Word, hushes: [Hush]) -> Bool {
  length = mouthed.end - mouthed.start
  is_piece(mouthed.start, mouthed.end, word, hushes) and every start: Int {
    every end: Int {
      if is_piece(start, end, word, hushes) {
        end - start < length or end - start == length and mouthed.start <= start
      }
    }
  }
}

// A word that lies wholly in a hush is hushed. Any other is mouthed across its long pieces, or in
// its longest if even that is short. Nothing else changes.
pub spec fn is_trimmed(mouthed: Word, word: Word, hushes: [Hush]) -> Bool {
  if any hush in hushes { lies_in(word, hush) } {
    return mouthed == Word { ..word, is_hushed: true }
  }

  mouthed == Word { ..word, start: mouthed.start, end: mouthed.end }
    and (spans_long_pieces(mouthed, word, hushes)
      or mouthed.end - mouthed.start < 200 and is_longest_piece(mouthed, word, hushes))
}

pub spec fn follows(mouthed: Face, face: Face, hushes: [Hush]) -> Bool {
  mouthed.words.size == face.words.size
    and every at, word in face.words { is_trimmed(mouthed.words[at], word, hushes) }
}

// Unless a word goes on through the hush, the mouth rests on every frame that's wholly within it.
// It may only close, during a word that lies in the hush and has an M, B or P.
pub spec fn stops_for(track: [Shape], words: [Word], hush: Hush, hushes: [Hush], fps: Int) -> Bool {
  (any word in words { goes_through(word, hush, hushes) }) or every frame, shape in track {
    if hush.start * fps <= frame * 1000 and (frame + 1) * 1000 <= hush.end * fps {
      shape == :rest
        or shape == :closed and any word in words {
          lies_in(word, hush)
            and touches(frame, word, fps)
            and word.sounds.any(sound => sound is :m | :b | :p)
        }
    }
  }
}
