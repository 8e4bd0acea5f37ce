// Tells a word from the marks in and around it, such as quotes, hyphens and the stars for stress.
import unicode

// Unicode counts these as punctuation, but they're read aloud. The last two are primes.
const spoken_signs = "%&@#％＆＠＃٪‰‱§¶\u{2032}\u{2033}"

// Punctuation that isn't read aloud.
pub fn is_silent_mark(c: Char) -> Bool {
  unicode.category(c).label.starts_with("P") and not spoken_signs.chars.has(c)
}

// Leaves out the punctuation around a word. A plain hyphen, an en dash or a point before a number
// is part of it, and a word such as "/" is nothing but its marks.
pub fn without_marks(word: Str) -> Text {
  (before, rest) = unicode.split_prefix_where(word, is_silent_mark)
  bare = unicode.trim_where(rest, is_silent_mark)
  first = bare.chars.first() else return word
  if unicode.is_letter(first) { return bare }

  var signs = ""
  for c in before.chars {
    if c is '-' | '–' | '.' { signs.push_char(c) }
  }

  signs + bare
}

// Leaves out the stars that mark stress, but not a times sign, as in "2*3" or "*".
pub fn without_stress(word: Str) -> Text {
  (before, rest) = unicode.split_prefix_where(word, is_silent_mark)
  (bare, after) = unicode.split_suffix_where(rest, is_silent_mark)
  if bare.is_empty() { return word }

  // The closing stars may be inside the word, as in "*Zoe*'s" or "*un*happy".
  var inside: Text = bare
  is_open = before.has('*') and not after.has('*')
  if is_open and bare.cut_last('*') is (stem, some(ending)) and not ending[0].is_digit() {
    inside = stem.trim_chars("*") + ending
  }

  before.replace("*", "") + inside + after.replace("*", "")
}

// Whether this mark joins two parts of a word. No form of an apostrophe or a spoken sign does.
pub fn is_joint(c: Char) -> Bool {
  is_silent_mark(c)
    and unicode.nfkd("{c}").chars.all(plain => plain != '\'' and is_silent_mark(plain))
}
