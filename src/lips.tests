import random

// Draws one second of the first face, with a letter for each frame.
fn drawn(text: Str, fps: Fps) -> Text {
  mouths(script.read(text)[0], fps, fps).map(shape => letter(shape)).join("")
}

table letter(shape: Shape) -> Str {
  :rest   => "."
  :closed => "M"
  :open   => "A"
  :ajar   => "u"
  :wide   => "E"
  :round  => "O"
  :pucker => "W"
  :teeth  => "S"
  :bite   => "F"
  :tongue => "L"
}

test "a word's shapes fill its frames" { expect drawn("0.2 0.7 Mia: map", 10) == "..MAAAM..." }

test "the mouth keeps its shape through a short pause, and rests in a long one" {
  expect drawn("0 0.2 Mia: ah\n0.499 0.7 ee", 10) == "AAAAAEE..."
  expect drawn("0 0.2 Mia: ah\n0.5 0.7 ee", 10) == "AA...EE..."
}

test "a shape that would flicker merges into the one before" {
  expect drawn("0 0.2 Mia: ah\n0.2 0.25 ee\n0.25 0.4 ah", 20) == "AAAAAAAA............"
  expect drawn("0 0.2 Mia: ah\n0.2 0.3 ee\n0.3 0.4 ah", 20) == "AAAAEEAA............"
}

test "a word that's shorter than a frame still closes the lips" {
  expect drawn("0 0.31 Mia: ah\n0.31 0.32 up\n0.32 0.6 ee", 10) == "AAAMEE...."
  expect drawn("0.998 0.999 Mia: up", 10) == ".........M"
}

test "a word that loses a frame to a brief neighbor drops its least noticeable sound" {
  expect drawn("0 0.01 Mia: up\n0.01 0.3 ask", 20) == "MAAASS.............."
  expect drawn("0 0.28 Mia: ski = S K IY\n0.28 0.29 me", 20) == "SSEEEM.............."
}

test "the end of a sliding vowel gives way before a consonant that's beside a brief word" {
  expect drawn("0.2 0.21 Mia: me\n0.21 0.5 now", 10) == "..MSA....."
}

test "a word that closes the lips beside a brief neighbor shares that frame" {
  expect drawn("0 0.01 Mia: up\n0.01 0.2 me", 10) == "ME........"
  expect drawn("0 0.18 Mia: am\n0.18 0.19 me", 10) == "AM........"
}

test "lips that close for a brief word stay closed through a short pause" {
  expect drawn("0 0.3 Mia: ah\n0.41 0.42 up\n0.7 0.9 ee", 10) == "AAAAMMMEE."
}

test "the sounds that were dropped are reported" {
  face = script.read("0 0.2 Mia: clapped\n0.2 0.21 me\n0.21 0.4 now")[0]
  track = mouths(face, 10, 10)
  expect dropped_sounds(face, track, 10).map(said => sounds.write(said)) == ["K L T", "IY", "N"]
}

type Pause = Int where 0 <= it <= 700
type Length = Int where 1 <= it <= 600
type Utterance { pause: Pause, length: Length, first: Sound, rest: List<Sound> }

fn face_saying(speech: [Utterance]) -> Face {
  var words = List<Word>(), time = 0
  for next in speech {
    start = time + next.pause
    time = start + next.length
    words.push(Word { text: "", start, end: time, sounds: [next.first] + next.rest, line: 1 })
  }

  Face { name: "Mia", words }
}

test "any speech closes, rests and doesn't flicker" (speech: List<Utterance>, fps: Fps) {
  face = face_saying(speech)
  frames = ((face.words.last()?.end else 0) / 1000 + 1) * fps
  track = mouths(face, fps, frames)
  expect track.size == frames

  for at, word in face.words {
    if word.sounds.any(sound => sound is :m | :b | :p) {
      expect track[word.start * fps / 1000..(word.end * fps).ceil_div(1000)].has(:closed)
    }

    silence_start = if at == 0 { 0 } else { face.words[at - 1].end }
    if at == 0 or word.start - silence_start >= 300 {
      for frame in (silence_start * fps).ceil_div(1000)..word.start * fps / 1000 {
        expect track[frame] == :rest
      }
    }
  }

  for run in track.chunks_by(shape => shape) {
    expect run[0] is :closed | :rest or F64(run.size) >= F64(fps) / 12.0 - 0.5
  }
}

// No two of these look alike, so a frame's shape tells which sound it shows.
const distinct: List<Sound> = [:m, :aa, :iy, :f, :er, :l, :s, :r, :k]

type Pick = Int where 0 <= it <= 8
type Picks = List<Pick> where 1 <= it.size <= 6

// The seed chooses the times, since generated numbers would seldom give a word that's shorter than
// a frame beside one that has only just enough.
test "what's reported as dropped is what isn't seen, and is the least noticeable" (
  speech: List<Picks>,
  seed: u16,
) {
  fps: Fps = each(12, 24, 60)
  var rng = random.new(seed)
  face = face_saying(speech.map(picks => {
    said = Set.of(picks).keys().map(pick => distinct[pick])
    length = 1 + rng.below(if rng.below(3) == 0 { 20 } else { 400 })
    Utterance { pause: rng.below(2) * rng.below(400), length, first: said[0], rest: said[1..] }
  }))

  track = mouths(face, fps, (speech.size + 1) * fps)
  for at, dropped in dropped_sounds(face, track, fps) {
    word = face.words[at]
    seen = track[nearest_frame(word.start, fps)..nearest_frame(word.end, fps)]
    shown = word.sounds.filter(sound => sound != :m and not dropped.has(sound))
    expect shown.all(sound => seen.has(sound.shape))
    expect shown.all(kept => dropped.all(lost => lost.prominence.rank <= kept.prominence.rank))

    // A briefer word may show the shape of the one before it.
    if seen.size >= hold_frames(fps) + 2 { expect not dropped.any(lost => seen.has(lost.shape)) }
  }
}

test "the lips open between the two closures of a quick word" {
  expect drawn("0 0.25 Mia: mummy", 12) == "MuM........."
}

test "each closure has its half hold, though a vowel's share of the time would leave it less" {
  expect drawn("0 0.184 Mia: map", 60) == "MMMAAAAAMMM".pad_end(60, '.')
}

test "a quick word opens the lips at 30 frames a second" {
  expect drawn("0 0.2 Mia: maybe", 30) == "MuuMEE........................"
  expect drawn("0.5 0.58 Mia: I", 30) == "...............AA............."
}

// Returns the first face, with each word that's in brackets hushed.
fn with_hushed(text: Str) -> Face {
  words = script.read(text)[0].words
  Face { name: "", words: words.map(word => Word { ..word, is_hushed: word.text.has('[') }) }
}

fn drawn_hushed(text: Str, fps: Fps) -> Text {
  mouths(with_hushed(text), fps, fps).map(shape => letter(shape)).join("")
}

test "the mouth rests during a hushed word, and in the short pauses beside it" {
  expect drawn_hushed("0 0.2 Mia: ah\n0.4 0.6 [see]\n0.8 1 ee", 10) == "AA......EE"
}

test "a hushed word still closes the lips, once for each closure" {
  expect drawn_hushed("0.2 0.7 Mia: [map]\n0.9 1 ee", 10) == "..M...M..E"
  expect drawn_hushed("0 0.25 Mia: [mummy]", 12) == "M.M........."
}

test "a hushed word that's shorter than a frame still closes the lips, on just one frame" {
  expect drawn_hushed("0 0.2 Mia: ah\n0.41 0.42 [up]\n0.7 0.9 ee", 10) == "AA..M..EE."
  expect drawn_hushed("0 0.28 Mia: ah\n0.28 0.29 [up]", 10) == "AAM......."
}

test "a hushed word drops every sound but M, B and P" {
  face = with_hushed("0 0.4 Mia: [hello]\n0.4 0.9 [clapped]\n0.9 0.91 [me]")
  expect dropped_sounds(face, mouths(face, 24, 24), 24).map(said => sounds.write(said))
    == ["HH EH L OW", "K L AE T", "IY"]
}
