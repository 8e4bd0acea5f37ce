// Chooses one face's mouth shape for every frame.
import ./fitting
import ./lip_rules { closes_during, closes_enough, is_steady, rests_in_silence }
import ./script { Face, Word }
import ./sounds { Shape, Sound }
import ./timing { Fps, frame_at, hold_frames, nearest_frame }

const long_silence = 300  // milliseconds

// Whether this word follows the one before it with no long silence between them.
pub fn runs_on(words: [Word], at: Size) -> Bool {
  require at < words.size

  at > 0 and words[at].start - words[at - 1].end < long_silence
}

fn frame_count(word: Word, fps: Fps) -> Size {
  nearest_frame(word.end, fps) - nearest_frame(word.start, fps)
}

// Gives each word its frames. The mouth keeps its shape through a short pause, and otherwise rests.
fn lay_out(face: Face, fps: Fps, frames: Size) -> List<Shape> {
  require every word in face.words { word.end * fps <= frames * 1000 }
  claim result.size == frames
  claim every word in face.words { closes_enough(result, word, fps) }
  claim rests_in_silence(result, face.words, fps)

  var track = List<Shape>()
  for at, word in face.words {
    invariant track.size == if at == 0 { 0 } else { nearest_frame(face.words[at - 1].end, fps) }
    invariant every done in face.words[..at] { closes_enough(track, done, fps) }
    invariant rests_in_silence(track, face.words, fps)

    waiting: Shape = if runs_on(face.words, at) and track.last() is some(last) {
      last
    } else {
      :rest
    }

    track.grow_to(nearest_frame(word.start, fps), waiting)
    track.append(fitting.fit(word.sounds, frame_count(word, fps), hold_frames(fps)))
  }

  track.grow_to(frames, :rest)
  track
}

// A word may be too brief to have a frame of its own. If it closes the lips, it takes the frame in
// which it starts.
fn close_for_brief_words(edit track: List<Shape>, words: [Word], fps: Fps) {
  claim track.size == (old track).size
  claim every frame, shape in track {
    shape == (old track)[frame]
      or shape == :closed and words.any(word => lip_rules.touches(frame, word, fps))
  }

  claim every word in words {
    if frame_count(word, fps) == 0 { closes_during(track, word, fps) }
  }

  for word in words {
    if frame_count(word, fps) == 0 and word.sounds.any(sound => sound.shape == :closed) {
      track[frame_at(word.start, fps)] = :closed
    }
  }
}

// Merges each shape that would last less than `hold` frames into the one before it. Closed and
// resting lips are never merged away.
fn merge_flickers(wanted: [Shape], hold: Size) -> List<Shape> {
  require hold >= 1
  claim result.size == wanted.size and is_steady(result, hold)
  claim every frame, shape in wanted {
    if shape is :closed | :rest or lasts(wanted, frame, hold) { result[frame] == shape }
  }

  var track = List<Shape>(), showing = Shape.rest
  for frame, shape in wanted {
    invariant track.size == frame and showing == if frame == 0 { :rest } else { track[frame - 1] }
    invariant every done in 0..frame {
      if track[done] is not :closed | :rest and (done == 0 or track[done - 1] != track[done]) {
        lasts(wanted, done, hold)
          and track[done] == wanted[done]
          and every later in done..min(done + hold, frame) { track[later] == track[done] }
      }
    }

    if shape is :closed | :rest or lasts(wanted, frame, hold) { showing = shape }
    track.push(showing)
  }

  track
}

fn lasts(track: [Shape], frame: Size, hold: Size) -> Bool {
  frame + hold <= track.size and every later in frame..frame + hold { track[later] == track[frame] }
}

// Returns the face's mouth shape on each of the film's frames.
pub fn mouths(face: Face, fps: Fps, frames: Size) -> List<Shape> {
  require every word in face.words { word.end * fps <= frames * 1000 }
  claim result.size == frames
  claim every word in face.words { closes_during(result, word, fps) }
  claim every word in face.words { closes_enough(result, word, fps) }
  claim rests_in_silence(result, face.words, fps)
  claim is_steady(result, hold_frames(fps))

  var wanted = lay_out(face, fps, frames)
  close_for_brief_words(edit wanted, face.words, fps)
  merge_flickers(wanted, hold_frames(fps))
}

// Returns the word's sounds that didn't get a frame in `track`, which came from `mouths`.
pub fn dropped_sounds(word: Word, track: [Shape], fps: Fps) -> List<Sound> {
  cues = fitting.cues_for(word.sounds)
  lengths = fitting.share_frames(cues, frame_count(word, fps), hold_frames(fps))
  var dropped = List<Sound>(), frame = nearest_frame(word.start, fps)
  for at, cue in cues {
    // A closure with no frame of its own shares one.
    if cue.shape != :closed and not track[frame..frame + lengths[at]].has(cue.shape) {
      dropped.extend(cue.sounds)
    }

    frame += lengths[at]
  }

  dropped
}
