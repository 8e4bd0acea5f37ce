// Guesses a word's sounds from its English spelling.
import unicode
import ./punctuation { is_joint, is_silent_mark }
import ./sounds { Sound }

// Says that `letters` make `sounds` when they stand between `before` and `after`. The top of
// spelling_rules.txt explains the notation.
type Rule { before: Text, letters: Text, after: Text, sounds: List<Sound> }

const rules_file: [u8] = embed "spelling_rules.txt"
const rules_by_letter: Map<u8, List<Rule>> = read_rules()
const irregular_file: [u8] = embed "irregular_words.txt"
const irregular_words: Map<Text, List<Sound>> = Map.of_pairs(read_entries(irregular_file))
const vowels = ascii_set("aeiouy")

// These leave the vowel before them long, as in make, making and maker.
const long_vowel_suffixes: List<Text> = [
  "e", "es", "ed", "er", "ers", "ely", "eful", "ement", "ing", "y",
]

// A word with one of these endings sounds like the word without it, and then the ending.
pub const endings: Map<Text, List<Sound>> =
  Map.of_pairs(read_entries("'s = Z, 'm = M, 'd = D, 'll = L, 're = ER, 've = V, n't = N T"))

const letter_names: Map<Text, List<Sound>> = Map.of_pairs(read_entries("""
  a = EY, b = B IY, c = S IY, d = D IY, e = IY, f = EH F, g = JH IY, h = EY CH, i = AY, j = JH EY
  k = K EY, l = EH L, m = EH M, n = EH N, o = OW, p = P IY, q = K Y UW, r = AA R, s = EH S, t = T IY
  u = Y UW, v = V IY, w = D AH B AH L Y UW, x = EH K S, y = W AY, z = Z IY
  """))

// Reads entries such as "a = AH", which are separated by commas or line breaks.
fn read_entries(file: [u8]) -> List<(Text, List<Sound>)> {
  text = file.utf8() else panic("the spelling files are UTF-8")
  var entries = List<(Text, List<Sound>)>()
  for line in text.lines() {
    if line.is_blank() or line.starts_with("//") { continue }
    for entry in line.split(',') {
      (spelled, some(names)) = entry.cut('=') else panic("each entry has an =")
      said = sounds.read(names) catch _ { panic("each entry names real sounds") }
      entries.push((spelled.trim(), said))
    }
  }

  entries
}

fn read_rules() -> Map<u8, List<Rule>> {
  var rules = Map<u8, List<Rule>>()
  for (pattern, said) in read_entries(rules_file) {
    (before, some(rest)) = pattern.cut('[') else panic("each rule has a [")
    (letters, some(after)) = rest.cut(']') else panic("each rule has a ]")
    rules.get_or_insert(letters[0], []).push(Rule { before, letters, after, sounds: said })
  }

  rules
}

fn fits_letter(symbol: u8, letter: u8) -> Bool {
  match symbol {
    'V' => vowels.has(letter)
    'C' => not vowels.has(letter)
    'F' => letter is 'e' | 'i' | 'y'
    else => letter == symbol
  }
}

// Whether the letters before position `end` fit the pattern, which is read from right to left.
fn fits_before(pattern: Str, word: Str, end: Int, first_vowel: Int) -> Bool {
  var at = end
  for _, symbol in reverse pattern.bytes {
    match symbol {
      '#' => return at == 0
      '^' => return at <= first_vowel
      '~' => return at > first_vowel
      else => if at > 0 and fits_letter(symbol, word[at - 1]) { at -= 1 } else { return false }
    }
  }

  true
}

fn fits_after(pattern: Str, rest: Str) -> Bool {
  for at, symbol in pattern.bytes {
    match symbol {
      '#' => return at == rest.size
      'E' => return long_vowel_suffixes.any(ending => ending == rest[at..])
      else => if at >= rest.size or not fits_letter(symbol, rest[at]) { return false }
    }
  }

  true
}

// Sounds out a word that has only the letters a to z.
fn apply_rules(word: Str) -> List<Sound> {
  first_vowel = word.find_in(vowels) else word.size
  var said = List<Sound>(), at = 0
  while at < word.size {
    rules = rules_by_letter.get(word[at]) else panic("each letter has rules")
    rule = rules.first_where(rule => {
      word[at..].starts_with(rule.letters)
        and fits_before(rule.before, word, at, first_vowel)
        and fits_after(rule.after, word[at + rule.letters.size..])
    }) else panic("each letter's last rule always fits")

    said.extend(rule.sounds)
    at += rule.letters.size
  }

  said
}

// Sounds out a word that has only the letters a to z and apostrophes.
fn sound_out(word: Str) -> List<Sound> {
  if irregular_words.get(word) is some(said) { return said }
  for ending, said in endings {
    if word.strip_suffix(ending) is some(stem) { return sound_out_stem(stem) + said }
  }

  sound_out_stem(word)
}

fn sound_out_stem(word: Str) -> List<Sound> {
  if irregular_words.get(word) is some(said) { return said }
  letters = word.replace("'", "")

  // A single letter is said by its name, and so is each one in a word such as BBC.
  if letters.size == 1 or letters.find_in(vowels) is none and not is_noise(letters) {
    return letters.bytes.flat_map(letter => {
      letter_names.get("{Char(letter)}") else panic("each letter has a name")
    })
  }

  apply_rules(letters)
}

// Whether a word with no vowels is drawn out, as in "mmmm" or "brrr".
fn is_noise(letters: Str) -> Bool {
  any at in 2..letters.size { letters[at] == letters[at - 1] == letters[at - 2] }
}

// Returns none if the spelling doesn't tell how it's said, as with digits, signs and other
// alphabets.
fn guess_letters(spelled: Str) -> List<Sound>? {
  var letters = ""
  for c in unicode.nfkd(spelled).chars {
    if c is 'a'..='z' | '\'' {
      letters.push_char(c)
    } else if is_silent_mark(c) {
      letters.push(' ')
    } else if unicode.category(c) != :nonspacing_mark {  // Accents are left out.
      return none
    }
  }

  letters.words().list().flat_map(word => sound_out(word))
}

pub data Part { spelled: Text, guessed: List<Sound> }

// Guesses each part of a word such as "mother-in-law" by itself. Returns none if any part can't be
// guessed, or if they're all silent. The word has to be in the form that `correcting.key` gives.
pub fn guess_parts(word_key: Str) -> List<Part>? {
  pieces = unicode.split_where(word_key, is_joint)
  var parts = List<Part>()
  for at, piece in pieces {
    if piece.trim_chars("'").is_empty() { continue }

    // Unlike a plain e, a word's final é is heard, as in café.
    guessed = try if at == pieces.size - 1 and piece.strip_suffix("é") is some(stem) {
      guess_letters("{stem}ay")
    } else {
      guess_letters(piece)
    }

    // An ending belongs to the part before it even if marks come between, as in "*Zoe*'s—wait".
    if endings.has(piece) and edit parts.last() is some(last) {
      last.spelled += piece
      last.guessed += guessed
    } else {
      parts.push(Part { spelled: piece, guessed })
    }
  }

  if parts.all(each => each.guessed.is_empty()) { none } else { parts }
}
