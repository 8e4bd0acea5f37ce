// How a script's corrections have to reach its words.
part of script

// These are the corrections on all of the `say` lines, and no others.
spec fn are_corrections_in(corrections: Corrections, lines: [Text]) -> Bool {
  (every line in lines {
    if read_correction(line) returns some(said) { corrections.get(said.key) == said.sounds }
  })
    and every key, _ in corrections {
      any line in lines { read_correction(line) returns some(said) and said.key == key }
    }
}

// The sounds that are written on a word's line, after its two times.
fn own_correction(text: Str) -> Str? { cut_sounds(cut_first_word(cut_first_word(text).1).1).1 }

// The word has the sounds that are written on its line, or else those that a `say` line gives it.
spec fn has_corrected_sounds(word: Word, text: Str, corrections: Corrections) -> Bool {
  if own_correction(text) is some(names) {
    read_sounds(names) returns said and word.sounds == said
  } else {
    correcting.obeys(word.text, word.sounds, corrections)
  }
}

spec fn is_corrected(word: Word, lines: [Text], corrections: Corrections) -> Bool {
  1 <= word.line <= lines.size
    and has_corrected_sounds(word, without_comment(lines[word.line - 1]), corrections)
}

spec fn has_word(draft: Draft, word: Word) -> Bool {
  any _, speaker in draft.speakers { speaker.words.has(word) }
}

spec fn adds_no_word(draft: Draft, before: Draft) -> Bool {
  every _, speaker in draft.speakers {
    every word in speaker.words { has_word(before, word) }
  }
}

// Any word that's new is from this line, and is corrected.
spec fn only_adds_corrected(
  draft: Draft,
  before: Draft,
  text: Str,
  line: Int,
  corrections: Corrections,
) -> Bool {
  every _, speaker in draft.speakers {
    every word in speaker.words {
      has_word(before, word) or word.line == line and has_corrected_sounds(word, text, corrections)
    }
  }
}
