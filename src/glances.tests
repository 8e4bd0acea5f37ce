// Draws five seconds of each face's gaze, at four frames a second.
fn drawn(text: Str) -> List<Text> {
  faces = script.read(text)
  track = focus(faces, 4, 20)
  List.filled_by(faces.size, place => track.map(current => arrow(gaze(place, current))).join(""))
}

table arrow(looking: Gaze) -> Str {
  :left  => "<"
  :ahead => "."
  :right => ">"
}

test "listeners look at the speaker, who looks at the one before" {
  expect drawn("cast A, B, C\n0.5 1 A: hi\n1 2 B: hi\n3 4 C: hi") == [
    "..>>>>>>>>..>>>>>>..",
    "..<<<<<<<<..>>>>>>..",
    "..<<<<<<<<..<<<<<<..",
  ]
}

test "a speaker looks at the audience in the middle of a long phrase" {
  expect drawn("0 1 A: one\n1.2 3 two\n4 4.5 B: hi")[0] == ">>>......>>>>>..>>>>"
}

test "one who cuts in has the attention, and then it goes back" {
  expect drawn("cast A, B, C\n0 4 A: so\n1 2 C: no")[1] == "<<<<>>>><<<<<<<<<<.."
}

test "a word in another face's brief pause has the attention" {
  expect drawn("cast A, B, C\n0 1 A: so\n1 1.25 C: no\n1.25 1.5 A: yes\n1.5 2 C: no")[1]
    == "<<<<><>>>>.........."
}

test "a face that's alone looks ahead" { expect drawn("0 4 A: hi") == [".".repeat(20)] }

type Place = Int where 0 <= it <= 3
type Gap = Int where 0 <= it <= 900
type Length = Int where 1 <= it <= 900

test "when faces take turns, all look toward the word being said" (
  turns: List<(Place, Gap, Length)>,
  fps: Fps,
) {
  var faces = List.filled(4, Face { name: "", words: [] }), time = 0
  for at, (place, gap, length) in turns {
    start = time + gap
    time = start + length
    faces[place].words.push(Word { text: "", start, end: time, sounds: [:m], line: at })
  }

  track = focus(faces, fps, (time / 1000 + 2) * fps)
  for speaker, face in faces {
    for word in face.words {
      for frame in (word.start * fps).ceil_div(1000)..word.end * fps / 1000 {
        for place in 0..4 {
          if place == speaker { continue }
          expect gaze(place, track[frame]) == if speaker < place { :left } else { :right }
        }
      }
    }
  }
}

test "one who cuts in just as a word ends has the attention, on either side" {
  talk = "0 1 A: so\n1 2 then\n2 3 we\n1 2 C: no\n2 2.5 way"
  expect drawn("cast A, B, C\n{talk}")[1].starts_with("<<<<>>>>>><<")
  expect drawn("cast C, B, A\n{talk}")[1].starts_with(">>>><<<<<<>>")
}

// Times are in tenths of a second, so that words often start and end together.
type Tenths = Int where 0 <= it <= 8
type Talk = List<(Place, Tenths, Tenths)>

// Each face keeps its own time, so they talk over each other.
fn talking(talk: Talk) -> List<Face> {
  var faces = List.filled(4, Face { name: "", words: [] })
  for (place, gap, length) in talk {
    start = (faces[place].words.last()?.end else 0) + gap * 100
    end = start + (length + 1) * 100
    faces[place].words.push(Word { text: "", start, end, sounds: [:m], line: 1 })
  }

  faces
}

// Whether the face has the floor at this time: it's saying a word, or is in a short pause that
// nobody else starts a word in.
fn has_floor(faces: [Face], place: Size, time: Int) -> Bool {
  words = faces[place].words
  at = words.find_last_where(word => word.start < time) else return false
  if time <= words[at].end { return true }
  next = words.get(at + 1) else return false
  next.start - words[at].end < 300
    and not faces.any(face => face.words.any(word => words[at].end <= word.start < next.start))
}

// Of the faces that have the floor, the one that has had it for the shortest time, and in a tie the
// one on the right. This steps back by tenths of a second.
fn latest_to_cut_in(faces: [Face], time: Int) -> Int? {
  var speakers = List.filled_by(4, place => place).filter(place => has_floor(faces, place, time))
  var earlier = (time - 1) / 100 * 100 - 50
  while not speakers.is_empty() {
    newcomer = speakers.last_where(place => not has_floor(faces, place, earlier))
    if newcomer is some(place) { return place }
    earlier -= 100
  }

  none
}

test "when faces talk over each other, the others look at the one who cut in" (talk: Talk) {
  fps: Fps = each(1, 10, 25)
  faces = talking(talk)
  track = focus(faces, fps, (talk.size * 2 + 1) * fps)
  for frame, current in track {
    middle = (frame * 1000 + 500) / fps
    if latest_to_cut_in(faces, middle) is some(speaker) {
      for place in 0..4 {
        if place == speaker { continue }
        expect gaze(place, current) == if speaker < place { :left } else { :right }
      }
    } else {
      // Attention stays for half a second with the face that was heard last.
      ends = faces.map(face => face.words.last_where(word => word.end < middle)?.end else -500)
      latest = ends.max() else panic("there are faces")
      expect (current is not none) == (middle <= latest + 500)
      if current is some(held) { expect ends[held.speaker] == latest }
    }
  }
}

test "a reply is addressed to the face that was talking, not one that cut in long before" {
  expect drawn("cast A, B, C\n0 3 A: so\n0.5 1 C: mm\n3.25 4 B: yes")[1] == "<<>><<<<<<<<<<<<<<.."
}

test "eyes don't go back, in a silence, to a face that cut in and finished first" {
  expect drawn("cast A, B, C\n0 2 A: so\n1 1.75 C: no")[1] == "<<<<>>><<<.........."
}
