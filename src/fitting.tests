fn fitted(names: Str, frames: Size, hold: Size = 1) -> Text {
  fit(sounds.read(names), frames, hold).map(shape => shape.name).join(" ")
}

test "with time to spare, every shape is shown and vowels last longest" {
  expect fitted("M AY", 8) == "closed closed open open open open wide wide"
}

test "sounds that look alike share one shape" {
  expect fitted("JH AH M P", 3) == "teeth ajar closed"
}

test "as frames run out, the least prominent sound goes first and the closure last" {
  expect fitted("K L AE P T", 5) == "ajar tongue open closed teeth"
  expect fitted("K L AE P T", 4) == "tongue open closed teeth"
  expect fitted("K L AE P T", 3) == "tongue open closed"
  expect fitted("K L AE P T", 2) == "open closed"
  expect fitted("K L AE P T", 1) == "closed"
  expect fitted("K L AE P T", 0) == ""
}

test "a closure needs only half the hold" {
  expect fitted("B EY B IY", 6, hold: 2) == "closed ajar ajar closed wide wide"
  expect fitted("B EY B IY", 4, hold: 2) == "closed ajar ajar closed"
  expect fitted("B EY B IY", 3, hold: 2) == "closed closed closed"
}

test "a word that's briefer than the hold keeps its vowel" {
  expect fitted("K AE T", 1, hold: 2) == "open"
}

type FewFrames = Int where 0 <= it <= 60
type Hold = Int where 1 <= it <= 10

test "every separate M, B or P closes the lips, or they never open" (
  first: Sound,
  rest: List<Sound>,
  frames: FewFrames,
  hold: Hold,
) {
  said = [first] + rest
  shapes = fit(said, frames, hold)
  expect shapes.size == frames

  var needed = 0, was_closed = false
  for sound in said {
    is_closed = sound is :m | :b | :p
    if is_closed and not was_closed { needed += 1 }
    was_closed = is_closed
  }

  closed = shapes.count(shape => shape == :closed)
  expect closed >= min(needed, frames)
  expect (closed > 0) == (needed > 0 and frames > 0)
}

test "nothing is dropped while there's room for it" (first: Sound, rest: List<Sound>, hold: Hold) {
  cues = cues_for([first] + rest)
  expect not share_frames(cues, cues.size * hold, hold).has(0)
}

// The groups of sounds in NOTES.md, from the last to be dropped to the first.
const groups: List<Text> = [
  "M B P",
  "AA AE AO AW AY EH EY IY OW OY UH UW",
  "F V W",
  "AH ER IH",
  "L TH DH S Z SH ZH CH JH",
  "T D N R Y",
  "K G NG HH",
]

fn group_of(sound: Sound) -> Int {
  groups.find_where(names => sounds.read(names).has(sound)) else panic("each sound is in a group")
}

test "of any two sounds, one frame goes to the more noticeable, or in a tie to the earlier" {
  for first in Sound.all {
    for second in Sound.all {
      kept = if group_of(second) < group_of(first) { second } else { first }
      expect fit([first, second], 1, 1) == [kept.shape]
    }
  }
}

test "the end of a sliding vowel is in the last group" {
  expect fitted("AY T", 2) == "open teeth"
  expect fitted("K AY", 2) == "ajar open"
  expect fitted("AY K", 2) == "open wide"
}

test "the most noticeable shape between two closures is kept first, or in a tie the earliest" {
  expect fitted("AA M K L T B AA", 3) == "closed tongue closed"
  expect fitted("AA M K S L B AA", 3) == "closed teeth closed"
  expect fitted("AA M K S L B IY", 4) == "open closed teeth closed"
}

test "with too little room to part every closure, the more noticeable separator stays" {
  expect fitted("M AH M IY M AA", 4) == "closed closed wide closed"
  expect fitted("M AH M IH M AA", 4) == "closed ajar closed closed"
}
