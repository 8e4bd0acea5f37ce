fn fitted(names: Str, frames: Size, hold: Size = 1) -> Text {
  fit(sounds.read(names), frames, hold).map(shape => shape.name).join(" ")
}

test "with time to spare, every shape is shown and vowels last longest" {
  expect fitted("M AY", 8) == "closed closed open open open open wide wide"
}

test "sounds that look alike share one shape" {
  expect fitted("JH AH M P", 3) == "teeth ajar closed"
}

test "as frames run out, the least prominent sound goes first and the closure last" {
  expect fitted("K L AE P T", 5) == "ajar tongue open closed teeth"
  expect fitted("K L AE P T", 4) == "tongue open closed teeth"
  expect fitted("K L AE P T", 3) == "tongue open closed"
  expect fitted("K L AE P T", 2) == "open closed"
  expect fitted("K L AE P T", 1) == "closed"
  expect fitted("K L AE P T", 0) == ""
}

test "a closure needs only half the hold" {
  expect fitted("B EY B IY", 6, hold: 2) == "closed ajar ajar closed wide wide"
  expect fitted("B EY B IY", 4, hold: 2) == "closed ajar ajar closed"
  expect fitted("B EY B IY", 3, hold: 2) == "closed closed closed"
}

test "a word that's briefer than the hold keeps its vowel" {
  expect fitted("K AE T", 1, hold: 2) == "open"
}

type FewFrames = Int where 0 <= it <= 60
type Hold = Int where 1 <= it <= 10

test "every separate M, B or P closes the lips, or they never open" (
  first: Sound,
  rest: List<Sound>,
  frames: FewFrames,
  hold: Hold,
) {
  said = [first] + rest
  shapes = fit(said, frames, hold)
  expect shapes.size == frames

  var needed = 0, was_closed = false
  for sound in said {
    is_closed = sound is :m | :b | :p
    if is_closed and not was_closed { needed += 1 }
    was_closed = is_closed
  }

  closed = shapes.count(shape => shape == :closed)
  expect closed >= min(needed, frames)
  expect (closed > 0) == (needed > 0 and frames > 0)
}

test "nothing is dropped while there's room for it" (first: Sound, rest: List<Sound>, hold: Hold) {
  cues = cues_for([first] + rest)
  expect not share_frames(cues, cues.size * hold, hold).has(0)
}
