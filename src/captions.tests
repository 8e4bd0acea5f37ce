fn words_of(text: Str) -> List<Word> { script.read(text)[0].words }

fn drawn(track: [Size?]) -> Text {
  track.map(index => if index is some(at) { "{at}" } else { "-" }).join("")
}

test "a caption ends with a sentence, a long silence or a full balloon" {
  words = words_of("0 1 Mia: Hi!\n1 2 *So*\n2 3 then\n4 5 extraordinary\n5 6 elephants\n6 7 came")
  expect group(words).map(caption => caption.text)
    == ["Hi!", "So then", "extraordinary", "elephants came"]
}

test "a caption outlasts its words, until the next one" {
  words = words_of("0.5 1 Mia: Hi!\n1.25 1.5 So\n1.5 2 then")
  expect drawn(spoken(words, 4, 12)) == "--00-122----"
  expect drawn(showing(group(words), 4, 12)) == "--00011111--"
}

test "a times sign stays in its balloon" {
  expect group(words_of("0 1 Mia: 2*3 = S\n1 2 or\n2 3 * = T"))[0].text == "2*3 or *"
}
