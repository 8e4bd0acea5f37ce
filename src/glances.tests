// Draws five seconds of each face's gaze, at four frames a second.
fn drawn(text: Str) -> List<Text> {
  faces = script.read(text)
  track = focus(faces, 4, 20)
  List.filled_by(faces.size, place => track.map(current => arrow(gaze(place, current))).join(""))
}

table arrow(looking: Gaze) -> Str {
  :left  => "<"
  :ahead => "."
  :right => ">"
}

test "listeners look at the speaker, who looks at the one before" {
  expect drawn("cast A, B, C\n0.5 1 A: hi\n1 2 B: hi\n3 4 C: hi") == [
    "..>>>>>>>>..>>>>>>..",
    "..<<<<<<<<..>>>>>>..",
    "..<<<<<<<<..<<<<<<..",
  ]
}

test "a speaker looks at the audience in the middle of a long phrase" {
  expect drawn("0 1 A: one\n1.2 3 two\n4 4.5 B: hi")[0] == ">>>......>>>>>..>>>>"
}

test "one who cuts in has the attention, and then it goes back" {
  expect drawn("cast A, B, C\n0 4 A: so\n1 2 C: no")[1] == "<<<<>>>><<<<<<<<<<.."
}

test "a word in another face's brief pause has the attention" {
  expect drawn("cast A, B, C\n0 1 A: so\n1 1.25 C: no\n1.25 1.5 A: yes\n1.5 2 C: no")[1]
    == "<<<<><>>>>.........."
}

test "a face that's alone looks ahead" { expect drawn("0 4 A: hi") == [".".repeat(20)] }

type Place = Int where 0 <= it <= 3
type Gap = Int where 0 <= it <= 900
type Length = Int where 1 <= it <= 900

test "when faces take turns, all look toward the word being said" (
  turns: List<(Place, Gap, Length)>,
  fps: Fps,
) {
  var faces = List.filled(4, Face { name: "", words: [] }), time = 0
  for at, (place, gap, length) in turns {
    start = time + gap
    time = start + length
    faces[place].words.push(script.Word { text: "", start, end: time, sounds: [:m], line: at })
  }

  track = focus(faces, fps, (time / 1000 + 2) * fps)
  for speaker, face in faces {
    for word in face.words {
      for frame in (word.start * fps).ceil_div(1000)..word.end * fps / 1000 {
        for place in 0..4 {
          if place == speaker { continue }
          expect gaze(place, track[frame]) == if speaker < place { :left } else { :right }
        }
      }
    }
  }
}
