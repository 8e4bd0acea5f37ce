// The times when a recording's voices stop, and what they leave of each word for the mouth to say.
import ./hush_rules { follows, is_in, is_trimmed }
import ./script { Face, Word }
import ./timing { Millis }

pub const shortest_hush = 300  // milliseconds

// A whole run of quiet milliseconds. It includes its start, but not its end.
pub data Hush { start: Millis, end: Millis } where end - start >= shortest_hush

// They're in order, and something loud comes between each two.
pub type Hushes = List<Hush> where every at in 1..it.size { it[at - 1].end < it[at].start }

fn hush_at(hushes: Hushes, time: Millis) -> Hush? {
  claim every hush in hushes { is_in(time, hush) == (result == hush) }
  claim if result is some(hush) { hushes.has(hush) }

  hush = try hushes.get(hushes.partition_point(each => each.end <= time))
  if hush.start <= time { hush } else { none }
}

fn trim(word: Word, hushes: Hushes) -> Word {
  claim is_trimmed(result, word, hushes)

  start = hush_at(hushes, word.start)?.end else word.start
  end = hush_at(hushes, word.end - 1)?.start else word.end
  if start < end { Word { ..word, start, end } } else { Word { ..word, is_hushed: true } }
}

// Returns the face as its mouth follows the voice. Each word keeps its place in the list.
pub fn follow(face: Face, hushes: Hushes) -> Face {
  claim follows(result, face, hushes)
  claim if hushes.is_empty() { result == face }

  Face { name: face.name, words: face.words.map(word => trim(word, hushes)) }
}
