// What the hushes have to do to a face's words and to its mouth.
import ./hushes { Hush }
import ./script { Face, Word }

pub spec fn is_in(time: Int, hush: Hush) -> Bool { hush.start <= time < hush.end }

pub spec fn lies_in(word: Word, hush: Hush) -> Bool {
  hush.start <= word.start and word.end <= hush.end
}

// A word that lies wholly in a hush is hushed. Any other starts after the hush that has its first
// millisecond, and ends before the one that has its last. Nothing else changes.
pub spec fn is_trimmed(mouthed: Word, word: Word, hushes: [Hush]) -> Bool {
  if any hush in hushes { lies_in(word, hush) } {
    return mouthed == Word { ..word, is_hushed: true }
  }

  mouthed == Word { ..word, start: mouthed.start, end: mouthed.end }
    and (every hush in hushes {
      (not is_in(word.start, hush) or mouthed.start == hush.end)
        and (not is_in(word.end - 1, hush) or mouthed.end == hush.start)
    })
    and (mouthed.start == word.start or any hush in hushes { is_in(word.start, hush) })
    and (mouthed.end == word.end or any hush in hushes { is_in(word.end - 1, hush) })
}

pub spec fn follows(mouthed: Face, face: Face, hushes: [Hush]) -> Bool {
  mouthed.words.size == face.words.size
    and every at, word in face.words { is_trimmed(mouthed.words[at], word, hushes) }
}
