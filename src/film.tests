import random
import ./hushes { Hush }
import ./script { Word }

const vocabulary: List<Text> = ["maybe", "five", "who?", "hello", "up", "mummy", "*I*"]

// Times often fall on or beside a multiple of 100, so that words and hushes share their edges.
fn time_after(time: Int, edit rng: random.Rng) -> Int {
  near_an_edge = (time / 100 + 1 + rng.below(4)) * 100 + rng.below(3) - 1
  max([time + 1 + rng.below(20), time + 1 + rng.below(900), near_an_edge][rng.below(3)], time + 1)
}

fn any_talk(edit rng: random.Rng) -> List<Face> {
  var text = ""
  for name in ["Mia", "Ben"] {
    var end = 0
    for _ in 0..=rng.below(10) {
      start = if rng.below(3) == 0 { time_after(end, edit rng) } else { end }
      end = time_after(start, edit rng)
      if rng.below(6) == 0 { end += 100 * rng.below(30) }  // This may have several hushes in it.
      word = vocabulary[rng.below(vocabulary.size)]
      text += "{timing.write_seconds(start)} {timing.write_seconds(end)} {name}: {word}\n"
    }
  }

  script.read(text)
}

fn any_hushes(edit rng: random.Rng) -> Hushes {
  var found = List<Hush>(), start = rng.below(2) * rng.below(500)
  for _ in 0..rng.below(8) {
    end = time_after(start + 299, edit rng)
    found.push(Hush { start, end })
    start = time_after(end, edit rng)
  }

  found
}

fn mouths_of(actor: Actor) -> List<Shape> { actor.poses.map(pose => pose.mouth) }

fn has_closure(word: Word) -> Bool { word.sounds.any(sound => sound is :m | :b | :p) }

// Returns the start and end of each piece of the word, found a millisecond at a time.
fn pieces_of(word: Word, hushes: [Hush]) -> List<(Int, Int)> {
  var pieces = List<(Int, Int)>()
  for time in word.start..word.end {
    if hushes.any(hush => hush.start <= time < hush.end) { continue }
    if edit pieces.last() is some(last) and last.1 == time {
      last.1 += 1
    } else {
      pieces.push((time, time + 1))
    }
  }

  pieces
}

fn long_pieces_of(word: Word, hushes: [Hush]) -> List<(Int, Int)> {
  pieces_of(word, hushes).filter(((start, end)) => end - start >= 200)
}

// A plain model of --follow-voice. A word is retyped from its first long piece to its last, or else
// as its longest piece, and one with no piece is left out.
fn retyped(face: Face, hushes: [Hush]) -> Face {
  var words = List<Word>()
  for word in face.words {
    pieces = pieces_of(word, hushes)
    longest = pieces.sorted_by(((start, end)) => (start - end, start)).first() else continue
    long = long_pieces_of(word, hushes)
    (start, end) = if long.is_empty() { longest } else { (long[0].0, long[long.size - 1].1) }
    words.push(Word { ..word, start, end })
  }

  Face { name: face.name, words }
}

test "a mouth moves as if what the hushes leave had been typed, but for a hushed M, B or P" (
  seed: u32,
  fps: Fps,
) {
  var rng = random.new(seed)
  faces = any_talk(edit rng)
  hushes = any_hushes(edit rng)
  for face in faces {
    left = retyped(face, hushes)
    words = face.words.filter(word => {
      not has_closure(word) or left.words.any(kept => kept.line == word.line)
    })

    shown = make([Face { ..face, words }], fps, hushes: hushes)
    expect mouths_of(shown.actors[0]) == lips.mouths(left, fps, shown.frames())
  }
}

test "a mouth talks in a hush only between two long pieces of its word, and no closure is lost" (
  seed: u32,
  fps: Fps,
) {
  var rng = random.new(seed)
  faces = any_talk(edit rng)
  hushes = any_hushes(edit rng)
  for actor in make(faces, fps, hushes.last()?.end else 0, hushes).actors {
    track = mouths_of(actor)
    closing = actor.face.words.filter(has_closure)
    for word in closing {
      expect track[word.start * fps / 1000..(word.end * fps).ceil_div(1000)].has(:closed)
    }

    long_pieces = actor.face.words.map(word => long_pieces_of(word, hushes))
    for hush in hushes {
      is_spanned = long_pieces.any(pieces => {
        pieces.any(((_, end)) => end <= hush.start)
          and pieces.any(((start, _)) => hush.end <= start)
      })

      if is_spanned { continue }
      may_close = closing.any(word => hush.start <= word.start and word.end <= hush.end)
      for frame in (hush.start * fps).ceil_div(1000)..hush.end * fps / 1000 {
        expect track[frame] == :rest or may_close and track[frame] == :closed
      }
    }
  }
}

test "hushes change only the mouths" (seed: u32, fps: Fps) {
  var rng = random.new(seed)
  faces = any_talk(edit rng)
  plain = make(faces, fps)
  followed = make(faces, fps, hushes: any_hushes(edit rng))
  expect followed.seconds == plain.seconds
  for place, actor in followed.actors {
    expect actor.face == faces[place] and plain.actors[place].mouthed == faces[place]
    expect actor.poses.map(pose => Pose { ..pose, mouth: :rest })
      == plain.actors[place].poses.map(pose => Pose { ..pose, mouth: :rest })
  }
}
