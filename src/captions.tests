import ./expression

fn words_of(text: Str) -> List<Word> { script.read(text)[0].words }

fn drawn(track: [Size?]) -> Text {
  track.map(index => if index is some(at) { "{at}" } else { "-" }).join("")
}

test "a caption ends with a sentence, a long silence or a full balloon" {
  words = words_of("0 1 Mia: Hi!\n1 2 *So*\n2 3 then\n4 5 extraordinary\n5 6 elephants\n6 7 came")
  expect group(words).map(caption => caption.text)
    == ["Hi!", "So then", "extraordinary", "elephants came"]
}

test "a caption outlasts its words, until the next one" {
  words = words_of("0.5 1 Mia: Hi!\n1.25 1.5 So\n1.5 2 then")
  expect drawn(spoken(words, 4, 12)) == "--00-122----"
  expect drawn(showing(group(words), 4, 12)) == "--00011111--"
}

test "a times sign stays in its balloon" {
  expect group(words_of("0 1 Mia: 2*3 = S\n1 2 or\n2 3 * = T"))[0].text == "2*3 or *"
}

table Spelling | stem: Str | ending: Str {
  plain        | "so"      | ""
  owner        | "Zoe"     | "'s"
  product      | "2*3"     | ""
  power        | "x**2"    | "'s"
  plus         | "+"       | ""
  percent      | "%"       | ""
}

test "just the stars around a word are stress, which its balloon leaves out" {
  spelled = each(Spelling.all)
  (before, after) = each(("", ""), ("“", ",”"), ("(", ")."))
  (opening, closing) = each(("", ""), ("*", "*"), ("**", "**"))
  inner = "{before}{opening}{spelled.stem}{closing}{spelled.ending}{after}"
  outer = "{opening}{before}{spelled.stem}{spelled.ending}{after}{closing}"

  words = words_of("0 0.5 Mia: so\n1.5 2 {each(inner, outer)} = M")
  expect group(words)[1].text == "{before}{spelled.stem}{spelled.ending}{after}"
  expect (expression.brows(words, 4, 12)[7] == :raised) == not opening.is_empty()
}

test "stars may be around several words, or the start of one" {
  expect group(words_of("0 1 Mia: *so\n1 2 very\n2 3 much*!"))[0].text == "so very much!"
  expect group(words_of("0 1 Mia: *2*3 = S\n1 2 too*\n2 3 *un*happy"))[0].text == "2*3 too unhappy"
}
