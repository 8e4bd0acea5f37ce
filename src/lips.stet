// Chooses one face's mouth shape for every frame.
import ./fitting
import ./fitting_rules { closures_in, has_shape, shows }
import ./lip_rules {
  closes_during, closes_enough, closes_only_for_closures, first_frame_after, frames_left_to,
  holds_through_pauses, in_long_silence, in_short_pause, is_steady, is_taken, is_within,
  rests_in_silence, shape_before, shows_word, takes, touches, only_closes, calls_for,
  rests_unless_called_for,
}
import ./script { Face, Word }
import ./sounds { Shape, Sound }
import ./timing { Fps, frame_at, hold_frames, nearest_frame }

part proofs/lips

const long_silence = 300  // milliseconds

// Whether this word follows the one before it with no long silence between them. A hushed word is
// itself part of a long silence.
pub fn runs_on(words: [Word], at: Size) -> Bool {
  require at < words.size

  at > 0
    and words[at].start - words[at - 1].end < long_silence
    and not (words[at - 1].is_hushed or words[at].is_hushed)
}

// A word may be too brief to have a frame of its own. If it closes the lips, it takes the frame in
// which it starts.
fn taken_frames(words: [Word], fps: Fps) -> Set<Int> {
  claim every frame: Int { result.has(frame) == is_taken(frame, words, fps) }

  var taken = Set<Int>()
  for at, word in words {
    invariant every frame: Int {
      taken.has(frame) == any done in 0..at { takes(words[done], frame, fps) }
    }

    is_brief = nearest_frame(word.start, fps) == nearest_frame(word.end, fps)
    if is_brief and word.sounds.any(sound => sound.shape == :closed) {
      taken.add(frame_at(word.start, fps))
    }
  }

  taken
}

// Returns the first frame that the word's sounds can use, and the one after the last. The word
// gives up a frame that's taken, unless it would close the lips there anyway.
fn own_frames(word: Word, taken: Set<Int>, fps: Fps) -> (Size, Size) {
  var first = nearest_frame(word.start, fps), end = nearest_frame(word.end, fps)
  if first < end and taken.has(first) and word.sounds[0].shape != :closed { first += 1 }
  if first < end and taken.has(end - 1) and word.sounds[word.sounds.size - 1].shape != :closed {
    end -= 1
  }

  (first, end)
}

// A hushed word doesn't open the mouth. It still closes the lips, as every M, B and P has to.
fn shapes_for(word: Word, frames: Size, hold: Size) -> List<Shape> {
  require hold >= 1
  claim result.size == frames and is_fitted(result, word, hold)

  shapes = fitting.fit(word.sounds, frames, hold)
  if not word.is_hushed { return shapes }
  shapes.map(shape => if shape == :closed { shape } else { Shape.rest })
}

// Gives each word its frames, and leaves the mouth resting on the others.
fn lay_out(face: Face, fps: Fps, frames: Size) -> List<Shape> {
  require every word in face.words { word.end * fps <= frames * 1000 }
  claim result.size == frames
  claim closes_where_taken(result, face.words, fps) and has_only_words(result, face.words, fps)
  claim every word in face.words { is_laid_out(result, word, face.words, fps, hold_frames(fps)) }

  hold = hold_frames(fps)
  taken = taken_frames(face.words, fps)
  var track = List.filled(frames, Shape.rest)
  for frame in taken {
    invariant every at, shape in track {
      shape == if taken.has(at) and not _rest.has(at) { :closed } else { :rest }
    }

    track[frame] = :closed
  }

  for at, word in face.words {
    // Each word leaves the taken frames closed, and adds only its own shapes.
    invariant closes_where_taken(track, face.words, fps) and has_only_words(track, face.words, fps)

    // Nor does it spoil an earlier word.
    invariant every done in 0..at { is_laid_out(track, face.words[done], face.words, fps, hold) }

    (first, end) = own_frames(word, taken, fps)
    prove (first, end) == frames_left_to(word, face.words, fps) by {
      owns_what_is_left(word, face.words, taken, fps)
    }

    shapes = shapes_for(word, end - first, hold)
    spec before = track
    track[first..end].copy_from(shapes)
    proof after_word(before, track, face, at, fps, hold)
  }

  track
}

// The mouth keeps its shape through a short pause.
fn bridge_pauses(edit track: List<Shape>, words: [Word], fps: Fps) {
  proved require is_in_order(words)
  claim is_bridged(track, old track, words, fps, track.size)

  for at, word in words {
    invariant is_bridged(
      track,
      old track,
      words,
      fps,
      if at == 0 { 0 } else { first_frame_after(words[at - 1].end, fps) },
    )

    if not runs_on(words, at) { continue }
    for frame in max(nearest_frame(words[at - 1].end, fps), 1)..nearest_frame(word.start, fps) {
      invariant is_bridged(track, old track, words, fps, frame)

      if track[frame] == :rest { track[frame] = track[frame - 1] }
    }
  }
}

// Merges each shape that would last less than `hold` frames into the one before it. Closed and
// resting lips are never merged away.
fn merge_flickers(wanted: [Shape], hold: Size) -> List<Shape> {
  require hold >= 1
  claim result.size == wanted.size and is_steady(result, hold)
  claim is_merged(result, wanted, hold)

  var track = List<Shape>(), showing = Shape.rest
  for frame, shape in wanted {
    invariant track.size == frame and showing == if frame == 0 { :rest } else { track[frame - 1] }
    invariant every done in 0..frame {
      if track[done] is not :closed | :rest and (done == 0 or track[done - 1] != track[done]) {
        lasts(wanted, done, hold)
          and track[done] == wanted[done]
          and every later in done..min(done + hold, frame) { track[later] == track[done] }
      }
    }

    if shape is :closed | :rest or lasts(wanted, frame, hold) { showing = shape }
    track.push(showing)
  }

  track
}

fn lasts(track: [Shape], frame: Size, hold: Size) -> Bool {
  frame + hold <= track.size and every later in frame..frame + hold { track[later] == track[frame] }
}

// Returns the face's mouth shape on each of the film's frames.
pub fn mouths(face: Face, fps: Fps, frames: Size) -> List<Shape> {
  require every word in face.words { word.end * fps <= frames * 1000 }
  claim result.size == frames
  claim every word in face.words { closes_during(result, word, fps) }
  claim every word in face.words { closes_enough(result, word, fps) }
  claim rests_in_silence(result, face.words, fps)
  claim is_steady(result, hold_frames(fps))
  claim every word in face.words { shows_word(result, word, face.words, fps, hold_frames(fps)) }
  claim closes_only_for_closures(result, face.words, fps)
  claim holds_through_pauses(result, face.words, fps)
  claim rests_unless_called_for(result, face.words, fps)

  hold = hold_frames(fps)
  var wanted = lay_out(face, fps, frames)
  spec laid = wanted
  bridge_pauses(edit wanted, face.words, fps)
  track = merge_flickers(wanted, hold)
  proof frames_survive(laid, wanted, track, face.words, fps, hold)
  prove every word in face.words {
    closes_during(track, word, fps)
      and closes_enough(track, word, fps)
      and shows_word(track, word, face.words, fps, hold)
  } by {
    word_survives(laid, wanted, track, word, face.words, fps, hold)
  }

  track
}

// Returns each word's sounds that didn't get a frame in `track`, which came from `mouths`.
pub fn dropped_sounds(face: Face, track: [Shape], fps: Fps) -> List<List<Sound>> {
  taken = taken_frames(face.words, fps)
  face.words.map(word => {
    (first, end) = own_frames(word, taken, fps)
    missing_from(track[first..end], word.sounds, hold_frames(fps))
  })
}

fn missing_from(shapes: [Shape], said: [Sound], hold: Size) -> List<Sound> {
  cues = fitting.cues_for(said)
  lengths = fitting.share_frames(cues, shapes.size, hold)
  var dropped = List<Sound>(), frame = 0
  for at, cue in cues {
    // A closure with no frame of its own shares one.
    if cue.shape != :closed and not shapes[frame..frame + lengths[at]].has(cue.shape) {
      dropped.extend(cue.sounds)
    }

    frame += lengths[at]
  }

  dropped
}
