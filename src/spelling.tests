fn said(word: Str) -> Text {
  sounds.write(guess(word) else panic("{word} can be guessed"))
}

fn closures(word: Str) -> Int {
  said(word).words().list().count(name => name is "M" | "B" | "P")
}

test "regular spellings" {
  expect said("cat") == "K AE T"
  expect said("Make") == "M EY K"
  expect said("making") == "M EY K IH NG"
  expect said("night") == "N AY T"
  expect said("chips") == "CH IH P S"
  expect said("table") == "T EY B AH L"
  expect said("station") == "S T EY SH AH N"
  expect said("queen") == "K W IY N"
  expect said("wanted") == "W AA N T IH D"
  expect said("boxes") == "B AA K S IH Z"
  expect said("happy") == "HH AE P IY"
  expect said("knows") == "N OW Z"
}

test "a silent m, b or p doesn't close the lips" {
  word = each("phone", "graph", "debt", "doubt", "subtle", "psychic", "receipt", "pterodactyl")
  expect closures(word) == 0
}

test "a spoken one does, even where it looks silent" {
  word = each("uphill", "shepherd", "loophole", "haphazard", "obtain", "subtract", "lamb", "hymn")
  expect closures(word) == 1
}

type Letter = u8 where 'a' <= it <= 'z'

test "any letters can be guessed, and the lips close only for m, b or p" (letters: List<Letter>) {
  word = Text.from_latin1(letters.map(letter => u8(letter)))
  expect closures(word) <= letters.count(letter => letter is 'm' | 'b' | 'p')
}

test "an m, b or p between vowels is always heard" (before: List<Letter>, after: List<Letter>) {
  start = Text.from_latin1(before.map(letter => u8(letter)))
  end = Text.from_latin1(after.map(letter => u8(letter)))
  expect closures("{start}a{each("m", "b", "p")}o{end}") >= 1
}
