// Says what each pass in lips.stet leaves, and why the passes together keep lip_rules.stet.
part of lips

spec fn is_in_order(words: [Word]) -> Bool {
  every later in 0..words.size {
    every earlier in 0..later { words[earlier].end <= words[later].start }
  }
}

proof fn words_are_in_order(face: Face) { claim is_in_order(face.words) }

spec fn closes_where_taken(track: [Shape], words: [Word], fps: Int) -> Bool {
  every frame, shape in track {
    if is_taken(frame, words, fps) { shape == :closed }
  }
}

spec fn may_show(word: Word, shape: Shape) -> Bool {
  has_shape(word.sounds, shape) and (not word.is_hushed or shape == :closed)
}

// Each shape is there because of a word.
spec fn has_only_words(track: [Shape], words: [Word], fps: Int) -> Bool {
  every frame, shape in track {
    shape == :rest
      or shape == :closed and is_taken(frame, words, fps)
      or any word in words { is_within(frame, word, fps) and may_show(word, shape) }
  }
}

// What `fitting.fit` claims of its shapes, less what a hushed word leaves out.
spec fn is_fitted(shapes: [Shape], word: Word, hold: Int) -> Bool {
  opaque
  said = word.sounds
  (if word.is_hushed { only_closes(shapes, said, hold) } else { shows(shapes, said, hold) })
    and shapes.count(shape => shape == :closed) >= min(closures_in(said), shapes.size)
    and (every shape in shapes { may_show(word, shape) or word.is_hushed and shape == :rest })
    and (is_steady(shapes, hold)
      or shapes.size < hold
        and closures_in(said) == 0
        and every shape in shapes { shape == shapes[0] })
    and (shapes.is_empty() or said.first() is not some(:m | :b | :p) or shapes[0] == :closed)
    and (shapes.is_empty()
      or said.last() is not some(:m | :b | :p)
      or shapes[shapes.size - 1] == :closed)
}

spec fn is_laid_out(track: [Shape], word: Word, words: [Word], fps: Int, hold: Int) -> Bool {
  (first, end) = frames_left_to(word, words, fps)
  0 <= first <= end <= track.size and is_fitted(track[first..end], word, hold)
}

proof fn owns_what_is_left(word: Word, words: [Word], taken: Set<Int>, fps: Fps) {
  require every frame: Int { taken.has(frame) == is_taken(frame, words, fps) }
  claim own_frames(word, taken, fps) == frames_left_to(word, words, fps)
}

// Writing one word's frames spoils nothing that was there.
proof fn after_word(before: [Shape], track: [Shape], face: Face, at: Int, fps: Fps, hold: Int) {
  require 0 <= at < face.words.size, before.size == track.size
  require closes_where_taken(before, face.words, fps), has_only_words(before, face.words, fps)
  require every done in 0..at { is_laid_out(before, face.words[done], face.words, fps, hold) }
  require is_laid_out(track, face.words[at], face.words, fps, hold)
  require every frame, shape in track {
    (first, end) = frames_left_to(face.words[at], face.words, fps)
    first <= frame < end or shape == before[frame]
  }

  claim closes_where_taken(track, face.words, fps)
  claim has_only_words(track, face.words, fps)
  claim every done in 0..at { is_laid_out(track, face.words[done], face.words, fps, hold) }

  words = face.words
  word = words[at]
  (first, end) = frames_left_to(word, words, fps)
  words_are_in_order(face)
  prove every frame in first..end {
    is_within(frame, word, fps) and (track[frame] == :rest or may_show(word, track[frame]))
  }
}

spec fn is_paused(frame: Int, words: [Word], fps: Int) -> Bool {
  any next in 1..words.size { in_short_pause(frame, words, next, fps) }
}

// Up to frame `end`, each resting frame in a short pause has the shape of the one before it.
spec fn is_bridged(track: [Shape], laid: [Shape], words: [Word], fps: Int, end: Int) -> Bool {
  track.size == laid.size and every frame, shape in track {
    is_filled = frame < end and laid[frame] == :rest and is_paused(frame, words, fps)
    shape == if is_filled { shape_before(track, frame) } else { laid[frame] }
  }
}

spec fn stays(track: [Shape], frame: Int, hold: Int) -> Bool {
  0 <= frame
    and frame + hold <= track.size
    and every later in frame..frame + hold { track[later] == track[frame] }
}

spec fn is_merged(track: [Shape], wanted: [Shape], hold: Int) -> Bool {
  track.size <= wanted.size and every frame, shape in track {
    is_kept = wanted[frame] is :closed | :rest or stays(wanted, frame, hold)
    shape == if is_kept { wanted[frame] } else { shape_before(track, frame) }
  }
}

// Merging adds no change of shape.
proof fn merging_adds_no_change(track: [Shape], wanted: [Shape], frame: Int, hold: Int) {
  require hold >= 1, 0 <= frame < track.size, is_merged(track, wanted, hold)
  claim track[frame] == shape_before(track, frame)
    or track[frame] == wanted[frame] and wanted[frame] != shape_before(wanted, frame)
}

proof fn silence_has_no_word(words: [Word], frame: Int, next: Int, fps: Fps) {
  require is_in_order(words), in_long_silence(frame, words, next, fps)
  claim every word in words { not touches(frame, word, fps) }
  claim not is_paused(frame, words, fps)
}

proof fn word_touches_its_frames(word: Word, frame: Int, fps: Fps) {
  claim if is_within(frame, word, fps) or takes(word, frame, fps) { touches(frame, word, fps) }
}

proof fn pause_has_no_word(words: [Word], frame: Int, next: Int, fps: Fps) {
  require is_in_order(words), in_short_pause(frame, words, next, fps)
  claim every word in words { not is_within(frame, word, fps) }
}

// The rules about single frames hold once the pauses are bridged and the flickers merged.
proof fn frames_survive(
  laid: [Shape],
  wanted: [Shape],
  track: [Shape],
  words: [Word],
  fps: Fps,
  hold: Int,
) {
  require hold >= 1, track.size == laid.size, is_in_order(words), has_only_words(laid, words, fps)
  require is_bridged(wanted, laid, words, fps, laid.size), is_merged(track, wanted, hold)
  claim rests_in_silence(track, words, fps)
  claim closes_only_for_closures(track, words, fps)
  claim holds_through_pauses(track, words, fps)
  claim rests_unless_called_for(track, words, fps)

  prove every frame in 0..track.size {
    laid[frame] == :rest
      or any word in words { touches(frame, word, fps) and may_show(word, laid[frame]) }
  } by {
    prove every word in words {
      if is_within(frame, word, fps) or takes(word, frame, fps) { touches(frame, word, fps) }
    } by {
      word_touches_its_frames(word, frame, fps)
    }
  }

  prove every frame in 0..track.size {
    every next in 0..=words.size {
      if in_long_silence(frame, words, next, fps) { track[frame] == :rest }
    }
  } by {
    silence_has_no_word(words, frame, next, fps)
    prove wanted[frame] == :rest
  }

  prove every frame in 0..track.size {
    track[frame] == shape_before(track, frame)
      or track[frame] == laid[frame] and wanted[frame] != shape_before(wanted, frame)
  } by {
    merging_adds_no_change(track, wanted, frame, hold)
  }

  prove every frame in 0..track.size {
    every next in 1..words.size {
      if in_short_pause(frame, words, next, fps) and not is_taken(frame, words, fps) {
        laid[frame] == :rest
      }
    }
  } by {
    pause_has_no_word(words, frame, next, fps)
  }
}

// So do the rules about each word.
proof fn word_survives(
  laid: [Shape],
  wanted: [Shape],
  track: [Shape],
  word: Word,
  words: [Word],
  fps: Fps,
  hold: Int,
) {
  require hold >= 1, track.size == laid.size, words.has(word), word.end * fps <= track.size * 1000
  require is_in_order(words),
    closes_where_taken(laid, words, fps),
    is_laid_out(laid, word, words, fps, hold)
  require is_bridged(wanted, laid, words, fps, laid.size), is_merged(track, wanted, hold)
  claim shows_word(track, word, words, fps, hold)
  claim closes_enough(track, word, fps)
  claim closes_during(track, word, fps)

  (first, end) = frames_left_to(word, words, fps)

  // No pause is bridged over a word's own frames, even where a hushed word rests.
  prove every frame in first..end { wanted[frame] == laid[frame] }

  prove if is_steady(laid[first..end], hold) { track[first..end] == laid[first..end] } by {
    prove every frame in first..end { track[frame] == wanted[frame] }
  }

  if first < end and not is_steady(laid[first..end], hold) {
    prove every frame in first..end { wanted[frame] == wanted[first] }
    prove every frame in first..end { track[frame] == track[first] }
  }

  from = first_frame_after(word.start, fps)
  to = first_frame_after(word.end, fps)
  prove track[from..to] == track[from..first] + track[first..end] + track[end..to]
  if closures_in(word.sounds) > 0 {
    if from == to {
      // A word with no frame of its own closes the lips on the one that it takes.
      prove takes(word, word.start * fps / 1000, fps)
    } else if track[from..to].find(:closed) is some(found) {
      // This is the frame on which the lips close.
      prove track[from + found] == :closed and touches(from + found, word, fps)
    }
  }
}
