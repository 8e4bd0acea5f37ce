// Gives a word the sounds from the `say` line that reaches it, and leaves the rest to the guess.
import unicode
import ./punctuation { is_joint, without_marks }
import ./sounds { Sound }
import ./spelling { endings }

// The sounds that `say` lines give, by each word's `key`.
pub type Corrections = Map<Text, List<Sound>>

// The n't in these isn't an ending, as it is in "isn't", since the rest isn't said as it is alone.
const whole_negatives: List<Text> = ["ain't", "can't", "don't", "shan't", "won't"]

// The form in which two spellings of one word are the same: "Don’t!" and "don't" have one key,
// and so do "*Zoe*'s" and "Zoe's".
pub fn key(word: Str) -> Text {
  spelled = unicode.name_key(without_marks(word)).replace("’", "'").replace("‘", "'")
  for ending, _ in endings {
    if spelled.strip_suffix(ending) is some(stem) { return without_marks(stem) + ending }
  }

  spelled
}

// Whether the word, or the last part of a joined one such as "to-don't", is a whole negative.
fn ends_in_whole_negative(word_key: Str) -> Bool {
  word_key.ends_with("n't")
    and whole_negatives.has(key(unicode.split_suffix_where(word_key, c => not is_joint(c)).1))
}

// Whether the word is a corrected one with this ending added.
spec fn has_corrected_stem(word: Str, ending: Str, corrections: Corrections) -> Bool {
  not ends_in_whole_negative(key(word))
    and key(word).strip_suffix(ending) is some(stem)
    and corrections.has(key(stem))
}

// If the word has a correction, these are its sounds. Failing that, if it's a corrected word with
// an ending, they're that correction and then the ending's sounds.
pub spec fn obeys(word: Str, heard: [Sound], corrections: Corrections) -> Bool {
  if corrections.get(key(word)) is some(corrected) { return heard == corrected }
  (every ending, _ in endings { not has_corrected_stem(word, ending, corrections) })
    or any ending, said in endings {
      key(word).strip_suffix(ending) is some(stem)
        and corrections.get(key(stem)) is some(corrected)
        and heard == corrected + said
    }
}

// Corrections are found by `key`, and one for "Zoe" also covers "Zoe's" and "*Zoe*'s".
fn correction_for(word_key: Str, corrections: Corrections) -> List<Sound>? {
  if corrections.get(word_key) is some(corrected) { return corrected }
  if ends_in_whole_negative(word_key) { return none }
  for ending, said in endings {
    if word_key.strip_suffix(ending) is some(stem)
        and corrections.get(key(stem)) is some(corrected) {
      return corrected + said
    }
  }

  none
}

// Prefers a correction for the whole word. Failing that, a word that can be guessed is said part by
// part, and each part prefers its correction to its guess.
pub fn pronounce(word: Str, corrections: Corrections) -> List<Sound>? {
  claim if corrections.get(key(word)) is some(corrected) { result == corrected }
  claim if result is some(heard) {
    obeys(word, heard, corrections)
  } else {
    every ending, _ in endings { not has_corrected_stem(word, ending, corrections) }
  }

  word_key = key(word)
  if correction_for(word_key, corrections) is some(corrected) { return corrected }
  parts = try spelling.guess_parts(word_key)
  parts.flat_map(each => correction_for(key(each.spelled), corrections) else each.guessed)
}
