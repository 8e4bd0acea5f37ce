import ./correcting

fn guess(word: Str) -> List<Sound>? { correcting.pronounce(word, Map()) }

fn said(word: Str) -> Text {
  sounds.write(guess(word) else panic("{word} can be guessed"))
}

fn closures(word: Str) -> Int {
  said(word).words().list().count(name => name is "M" | "B" | "P")
}

test "regular spellings" {
  expect said("cat") == "K AE T"
  expect said("Make") == "M EY K"
  expect said("making") == "M EY K IH NG"
  expect said("night") == "N AY T"
  expect said("chips") == "CH IH P S"
  expect said("table") == "T EY B AH L"
  expect said("station") == "S T EY SH AH N"
  expect said("queen") == "K W IY N"
  expect said("wanted") == "W AA N T IH D"
  expect said("boxes") == "B AA K S IH Z"
  expect said("happy") == "HH AE P IY"
  expect said("signs") == "S AY N Z"
  expect said("house") == "HH AW S"
  expect said("question") == "K W EH S CH AH N"
  expect said("knows") == "N OW Z"
}

test "a silent m, b or p doesn't close the lips" {
  word = each("phone", "graph", "debt", "doubt", "subtle", "psychic", "receipt", "pterodactyl")
  expect closures(word) == 0
}

test "a spoken one does, even where it looks silent" {
  word = each("uphill", "shepherd", "loophole", "haphazard", "obtain", "subtract", "lamb", "hymn")
  expect closures(word) == 1
}

test "irregular words, endings and initials" {
  expect said("one") == "W AH N"
  expect said("I'm") == "AY M"
  expect said("Don’t") == "D OW N T"
  expect said("who's") == "HH UW Z"
  expect said("couldn't") == "K UH D N T"
  expect said("BBC") == "B IY B IY S IY"
  expect said("Mrs.") == "M IH S IH Z"
  expect said("W") == "D AH B AH L Y UW"
  expect said("café").ends_with("F EY")
  expect said("brrr") == "B R R"
}

test "punctuation and accents aren't heard" {
  expect said(each("“cat!”", "*CAT*", "'cat'", "cât…")) == "K AE T"
  expect said("well-made") == "W EH L M EY D"
  expect correcting.key("“Don’t!”") == "don't"
}

test "nothing is guessed where the spelling doesn't tell" {
  expect guess(each("1000000", "R2", "%", "R&B", "$", "мама", "...", "")) is none
}

test "any text is guessed or refused" (word: Text) {
  if guess(word) is some(found) { expect not found.is_empty() }
}

type Letter = u8 where 'a' <= it <= 'z'

test "the rules fit any letters, and close the lips only for m, b or p" (letters: List<Letter>) {
  word = Text.from_latin1(letters.map(letter => u8(letter)))
  closed = apply_rules(word).count(sound => sound is :m | :b | :p)
  expect closed <= letters.count(letter => letter is 'm' | 'b' | 'p')
}

test "an m, b or p between vowels is always heard" (before: List<Letter>, after: List<Letter>) {
  start = Text.from_latin1(before.map(letter => u8(letter)))
  end = Text.from_latin1(after.map(letter => u8(letter)))
  expect closures("{start}a{each("m", "b", "p")}o{end}") >= 1
}

test "a noise keeps its P when it's drawn out" { expect closures("Pssst!") == 1 }

test "a word with no vowels that starts with m, b or p closes the lips" (rest: List<Letter>) {
  // These pairs sound like F and N.
  letters =
    Text.from_latin1(rest.map(letter => u8(letter)).filter(letter => not vowels.has(letter)))
  word = "{each("m", "b", "p")}{letters}{each("", "sss")}"
  if ["ph", "pph", "mn"].any(pair => word.starts_with(pair)) { return }
  expect sound_out(word).first_items(2).any(sound => sound is :m | :b | :p)
}
