// Decides where each face looks. Faces are known by their place in the row, from the left.
import ./glance_rules { is_anyone_speaking, is_talking }
import ./lip_rules { first_frame_after }
import ./lips
import ./script { Face, Word }
import ./timing { Fps, Millis, closing_pause, nearest_frame }

// Left and right are the viewer's.
pub table Gaze | direction: Int {
  left         | -1
  ahead        | 0
  right        | 1
}

// Who has everyone's attention, and whom that face is looking at, if anyone.
pub data Focus { speaker: Size, addressee: Size? }

// Words from one face, until a long silence or a pause in which another face starts a word.
type Phrase { speaker: Size, start: Millis, end: Millis }

// A speaker looks at a listener for this many milliseconds at each end of a long phrase, and at the
// audience in between.
const eye_contact = 700

spec fn spans(phrase: Phrase, frame: Int, fps: Int) -> Bool {
  first_frame_after(phrase.start, fps) <= frame < first_frame_after(phrase.end, fps)
}

spec fn is_in_phrase(word: Word, all: [Phrase]) -> Bool {
  any phrase in all { phrase.start <= word.start and word.end <= phrase.end }
}

// At any frame rate, the face is talking all through the phrase.
spec fn is_all_talk(phrase: Phrase, words: [Word]) -> Bool {
  every fps: Fps {
    every frame: Int {
      if spans(phrase, frame, fps) { is_talking(words, frame, fps) }
    }
  }
}

spec fn is_by_its_speaker(phrase: Phrase, faces: [Face]) -> Bool {
  phrase.speaker < faces.size and is_all_talk(phrase, faces[phrase.speaker].words)
}

// Returns one face's phrases. `starts` has the start of every face's words, in order.
fn phrases_of(face: Face, speaker: Size, starts: [Millis]) -> List<Phrase> {
  claim every word in face.words { is_in_phrase(word, result) }
  claim every phrase in result {
    phrase.speaker == speaker and is_all_talk(phrase, face.words)
  }

  words = face.words
  var found = List<Phrase>()
  for at, word in words {
    invariant at == 0
      or found.size > 0
        and found[found.size - 1].start < found[found.size - 1].end == words[at - 1].end

    if lips.runs_on(words, at) and not has_start_in(starts, words[at - 1].end, word.start) {
      found[found.size - 1].end = word.end
    } else {
      found.push(Phrase { speaker, start: word.start, end: word.end })
    }
  }

  found
}

// Whether a word starts at `from` or later, but before `to`.
fn has_start_in(starts: [Millis], from: Millis, to: Millis) -> Bool {
  starts.get(starts.partition_point(start => start < from)) is some(next) and next < to
}

// Returns everyone's phrases, in the order in which they start, and in a tie from left to right.
fn phrases(faces: [Face]) -> List<Phrase> {
  claim every face in faces {
    every word in face.words { is_in_phrase(word, result) }
  }

  claim every phrase in result { is_by_its_speaker(phrase, faces) }

  starts = faces.flat_map(face => face.words.map(word => word.start)).sorted()
  var found = List<Phrase>()
  for speaker, face in faces { found.append(phrases_of(face, speaker, starts)) }
  found.sorted_by(phrase => phrase.start)
}

// If other faces have spoken before this phrase, it's addressed to the one that was heard last, or
// to one that's still talking.
spec fn answers_the_last_heard(addressee: Size?, phrase: Phrase, earlier: [Phrase]) -> Bool {
  (every other in earlier { other.speaker == phrase.speaker }) or any answered in earlier {
    answered.speaker != phrase.speaker
      and addressee == answered.speaker
      and every other in earlier {
        other.speaker == phrase.speaker or answered.end >= min(other.end, phrase.start)
      }
  }
}

// Of the phrases that aren't by the face `except`, this is one that ends last, if there are any.
spec fn ends_last(found: Phrase?, all: [Phrase], except: Size?) -> Bool {
  last = found else return every other in all { other.speaker == except }
  all.has(last)
    and last.speaker != except
    and every other in all { other.speaker == except or other.end <= last.end }
}

fn outlasts(phrase: Phrase, other: Phrase?) -> Bool { phrase.end >= (other?.end else 0) }

// A speaker addresses whoever spoke before. The first one addresses whoever will answer.
fn addressees(all: [Phrase]) -> List<Size?> {
  claim result.size == all.size
  claim every at, phrase in all { answers_the_last_heard(result[at], phrase, all[..at]) }

  first_to_answer = all.first_where(phrase => phrase.speaker != all[0].speaker)?.speaker
  var found = List<Size?>()

  // These are the phrase that ends last so far, and the last to end of any other face's.
  var latest: Phrase? = none, runner_up: Phrase? = none
  for at, phrase in all {
    invariant ends_last(latest, all[..at], none)
      and ends_last(runner_up, all[..at], latest?.speaker)
    invariant found.size == at
    invariant every done in 0..at { answers_the_last_heard(found[done], all[done], all[..done]) }

    answered = if latest?.speaker == phrase.speaker { runner_up } else { latest }
    found.push(answered?.speaker else first_to_answer)
    if outlasts(phrase, latest) {
      runner_up = answered
      latest = phrase
    } else if latest?.speaker != phrase.speaker and outlasts(phrase, runner_up) {
      runner_up = phrase
    }
  }

  found
}

pub spec fn is_on_a_talker(current: Focus?, faces: [Face], frame: Int, fps: Int) -> Bool {
  current is some(held)
    and held.speaker < faces.size
    and is_talking(faces[held.speaker].words, frame, fps)
}

// Returns the focus on each frame, which is none once nobody has spoken for a while. When two faces
// speak at once, the one that cut in has it.
pub fn focus(faces: [Face], fps: Fps, frames: Size) -> List<Focus?> {
  claim result.size == frames
  claim every frame, current in result {
    if is_anyone_speaking(faces, frame, fps) { is_on_a_talker(current, faces, frame, fps) }
  }

  all = phrases(faces)
  addressed = addressees(all)
  var track = List<Focus?>()
  track.grow_to(frames, none)

  // Attention lingers on the phrase that ended last. This comes first, so that any speech replaces
  // it.
  for at in List.filled_by(all.size, index => index).sorted_by(index => all[index].end) {
    phrase = all[at]
    for frame in nearest_frame(phrase.end, fps)..nearest_frame(phrase.end + closing_pause, fps) {
      track[frame] = Focus { speaker: phrase.speaker, addressee: addressed[at] }
    }
  }

  for at, phrase in all {
    first = nearest_frame(phrase.start, fps)
    end = nearest_frame(phrase.end, fps)
    contact = nearest_frame(eye_contact, fps)
    for frame in first..end {
      invariant every other, current in track {
        if first <= other < frame or any done in 0..at { spans(all[done], other, fps) } {
          is_on_a_talker(current, faces, other, fps)
        }
      }

      looks_away = end - first >= 3 * contact and first + contact <= frame < end - contact
      addressee = if looks_away { none } else { addressed[at] }
      track[frame] = Focus { speaker: phrase.speaker, addressee }
    }
  }

  track
}

fn toward(place: Size, target: Size) -> Gaze {
  if target < place { :left } else if target > place { :right } else { :ahead }
}

pub fn gaze(place: Size, current: Focus?) -> Gaze {
  held = current else return :ahead
  if place != held.speaker { return toward(place, held.speaker) }
  if held.addressee is some(listener) { toward(place, listener) } else { :ahead }
}
