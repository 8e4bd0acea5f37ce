// The times when a recording's voices stop, and what they leave of each word for the mouth to say.
import ./hush_rules { follows, is_piece, is_trimmed, lies_in }
import ./script { Face, Word }
import ./timing { Millis }

pub const shortest_hush = 300  // milliseconds

// A piece of fewer milliseconds than this may be the edge of a neighboring word's sound.
const long_piece = 200

// A whole run of quiet milliseconds. It includes its start, but not its end.
pub data Hush { start: Millis, end: Millis } where end - start >= shortest_hush

// They're in order, and something loud comes between each two.
pub type Hushes = List<Hush> where every at in 1..it.size { it[at - 1].end < it[at].start }

// A whole stretch of a word that's in no hush.
data Piece { start: Millis, end: Millis } where start < end

fn Piece.length(self) -> Int { @end - @start }

// Returns all of the word's pieces, in order.
fn pieces_of(word: Word, hushes: Hushes) -> List<Piece> {
  claim every piece in result { is_piece(piece.start, piece.end, word, hushes) }
  claim every start: Int {
    every end: Int {
      if is_piece(start, end, word, hushes) {
        any piece in result { piece.start == start and piece.end == end }
      }
    }
  }

  claim every later in 0..result.size {
    every earlier in 0..later { result[earlier].end < result[later].start }
  }

  claim result.is_empty() == any hush in hushes { lies_in(word, hush) }

  first = hushes.partition_point(hush => hush.end <= word.start)
  after_last = hushes.partition_point(hush => hush.start < word.end)
  var pieces = List<Piece>(), from = word.start
  for at in first..after_last {
    // The next piece would start at `from`, and every piece before it has been found.
    invariant from == if at == first { word.start } else { hushes[at - 1].end }
    invariant every piece in pieces {
      is_piece(piece.start, piece.end, word, hushes) and piece.end < from
    }

    invariant every start: Int {
      every end: Int {
        if start < from and is_piece(start, end, word, hushes) {
          any piece in pieces { piece.start == start and piece.end == end }
        }
      }
    }

    hush = hushes[at]
    if from < hush.start { pieces.push(Piece { start: from, end: hush.start }) }
    from = hush.end
  }

  if from < word.end { pieces.push(Piece { start: from, end: word.end }) }
  pieces
}

fn trim(word: Word, hushes: Hushes) -> Word {
  claim is_trimmed(result, word, hushes)

  pieces = pieces_of(word, hushes)
  longest = pieces.max_by(piece => piece.length()) else return Word { ..word, is_hushed: true }
  first = pieces.first_where(piece => piece.length() >= long_piece) else longest
  last = pieces.last_where(piece => piece.length() >= long_piece) else longest
  Word { ..word, start: first.start, end: last.end }
}

// Returns the face as its mouth follows the voice. Each word keeps its place in the list.
pub fn follow(face: Face, hushes: Hushes) -> Face {
  claim follows(result, face, hushes)
  claim if hushes.is_empty() { result == face }

  Face { name: face.name, words: face.words.map(word => trim(word, hushes)) }
}
