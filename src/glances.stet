// Decides where each face looks. Faces are known by their place in the row, from the left.
import ./lips
import ./script { Face, Word }
import ./timing { Fps, Millis, closing_pause, nearest_frame }

// Left and right are the viewer's.
pub table Gaze | direction: Int {
  left         | -1
  ahead        | 0
  right        | 1
}

// Who has everyone's attention, and whom that face is looking at, if anyone.
pub data Focus { speaker: Size, addressee: Size? }

// Words from one face, until a long silence or a pause in which another face starts a word.
type Phrase { speaker: Size, start: Millis, end: Millis }

// A speaker looks at a listener for this many milliseconds at each end of a long phrase, and at the
// audience in between.
const eye_contact = 700

// Returns one face's phrases. `starts` has the start of every face's words, in order.
fn phrases_of(words: [Word], speaker: Size, starts: [Millis]) -> List<Phrase> {
  var found = List<Phrase>()
  for at, word in words {
    if lips.runs_on(words, at) and not has_start_in(starts, words[at - 1].end, word.start) {
      found[found.size - 1].end = word.end
    } else {
      found.push(Phrase { speaker, start: word.start, end: word.end })
    }
  }

  found
}

// Whether a word starts at `from` or later, but before `to`.
fn has_start_in(starts: [Millis], from: Millis, to: Millis) -> Bool {
  starts.get(starts.partition_point(start => start < from)) is some(next) and next < to
}

// Returns everyone's phrases, in the order in which they start, and in a tie from left to right.
fn phrases(faces: [Face]) -> List<Phrase> {
  starts = faces.flat_map(face => face.words.map(word => word.start)).sorted()
  var found = List<Phrase>()
  for speaker, face in faces { found.append(phrases_of(face.words, speaker, starts)) }
  found.sorted_by(phrase => phrase.start)
}

// A speaker addresses whoever spoke before. The first one addresses whoever will answer.
fn addressees(all: [Phrase]) -> List<Size?> {
  var found = List<Size?>()
  var addressee = all.first_where(phrase => phrase.speaker != all[0].speaker)?.speaker
  for at, phrase in all {
    if at > 0 and all[at - 1].speaker != phrase.speaker { addressee = all[at - 1].speaker }
    found.push(addressee)
  }

  found
}

// Returns the focus on each frame, which is none once nobody has spoken for a while. When two faces
// speak at once, the one that cut in has it.
pub fn focus(faces: [Face], fps: Fps, frames: Size) -> List<Focus?> {
  claim result.size == frames

  all = phrases(faces)
  addressed = addressees(all)
  var track = List<Focus?>()
  track.grow_to(frames, none)

  // Attention lingers after a phrase. This comes first, so that any speech replaces it.
  for at, phrase in all {
    for frame in nearest_frame(phrase.end, fps)..nearest_frame(phrase.end + closing_pause, fps) {
      track[frame] = Focus { speaker: phrase.speaker, addressee: addressed[at] }
    }
  }

  for at, phrase in all {
    first = nearest_frame(phrase.start, fps)
    end = nearest_frame(phrase.end, fps)
    contact = nearest_frame(eye_contact, fps)
    for frame in first..end {
      looks_away = end - first >= 3 * contact and first + contact <= frame < end - contact
      addressee = if looks_away { none } else { addressed[at] }
      track[frame] = Focus { speaker: phrase.speaker, addressee }
    }
  }

  track
}

fn toward(place: Size, target: Size) -> Gaze {
  if target < place { :left } else if target > place { :right } else { :ahead }
}

pub fn gaze(place: Size, current: Focus?) -> Gaze {
  held = current else return :ahead
  if place != held.speaker { return toward(place, held.speaker) }
  if held.addressee is some(listener) { toward(place, listener) } else { :ahead }
}
