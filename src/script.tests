fn outline(text: Str) -> Text {
  read(text).map(face => "{face.name}: {face.words.map(word => word.text).join(" ")}").join(" / ")
}

test "a word has its times, its sounds and its line" {
  expect read("# A greeting\n\n0.5 0.9 Mia: Hi!  # cheerfully\n") == [
    Face {
      name: "Mia",
      words: [Word { text: "Hi!", start: 500, end: 900, sounds: [:hh, :ay], line: 3 }],
    },
  ]
}

test "a speaker carries on until another is named" {
  expect outline("0 1 Mr Owl: a\n1 2 b:\n2 3 Mia: c\n3 4 mr owl: d") == "Mr Owl: a b: d / Mia: c"
}

test "tabs, CR LF and a byte-order mark are accepted" {
  expect outline("\u{feff}0.000000\t1.000000\tMia:\ta\r\n1\t2\tb\r\n") == "Mia: a b"
}

test "words may be out of order, and faces may talk over each other" {
  expect outline("2 3 Mia: b\n0 2 a\n1 3 Ben: c") == "Mia: a b / Ben: c"
}

test "a mistake is reported with its line" {
  expect read("# nothing") fails NoWords {}
  expect read("\nMia: hi") fails Mistake { line: 2, problem: :bad_line }
  expect read("0 1 : hi") fails Mistake { line: 1, problem: :bad_line }
  expect read("0 1,5 Mia: hi") fails Mistake { line: 1, problem: :bad_time("1,5") }
  expect read("1 1 Mia: hi") fails Mistake { line: 1, problem: :ends_too_soon }
  expect read("0 1 hi") fails Mistake { line: 1, problem: :no_speaker }
  expect read("0 1 Mia hi") fails Mistake { line: 1, problem: :not_one_word("Mia hi") }
  expect read("0 1 Mia: 3:30") fails Mistake { line: 1, problem: :unguessable("3:30") }
  expect read("0 1 Mia: a\n0.999 2 b") fails Mistake { line: 2, problem: :overlap(1) }
  expect read("0 1 Mia: a\n0 1 b") fails Mistake { line: 2, problem: :overlap(1) }
}
