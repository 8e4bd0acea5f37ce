// Lemmas for the claims in fitting.stet.
part of fitting

// A run of one shape adds at most one closing.
proof fn one_run(shapes: [Shape], from: Int, shape: Shape) {
  require 0 <= from < shapes.size, every at in from..shapes.size { shapes[at] == shape }
  claim closings_in(shapes)
    == closings_in(shapes[..from]) + Int(shape == :closed and shapes[..from].last() != :closed)
  decreases shapes.size

  if from < shapes.size - 1 { one_run(shapes[..shapes.size - 1], from, shape) }
}

// If more cues are shown than there are closures, one of them is an open shape.
proof fn more_than_closures(cues: [Cue], lengths: [Size]) {
  require lengths.size == cues.size
  claim if lengths.count(length => length > 0) > cues.count(cue => cue.shape == :closed) {
    any at, cue in cues { cue.shape != :closed and lengths[at] > 0 }
  }
}

// Each open shape is either dropped or held.
spec fn last_long_enough(cues: [Cue], lengths: [Size], hold: Int) -> Bool {
  lengths.size == cues.size and every at, cue in cues {
    cue.shape == :closed or lengths[at] == 0 or lengths[at] >= hold
  }
}

// What the next sound adds to a word's closures and openings.
proof fn one_more_sound(said: [Sound], at: Int) {
  require 0 <= at < said.size
  claim (said[at].shape == :closed) == (said[at] is :m | :b | :p)
  claim if said[at].glide is some(shape) {
    shape != :closed and said[at].shape != :closed and shape != said[at].shape
  }

  claim closures_in(said[..at + 1])
    == closures_in(said[..at])
      + Int(said[at].shape == :closed and (at == 0 or said[at - 1] is not :m | :b | :p))
  claim openings_in(said[..at + 1])
    == openings_in(said[..at]) + Int(said[at].shape != :closed) + Int(said[at].glide is not none)
}

// A separator is only dropped if there's no room for them all.
proof fn separators_fit(cues: [Cue], separators: [Bool], kept: [Bool]) {
  require separators.size == cues.size, is_fair(cues, kept)
  require every at, is_marked in separators { is_marked == is_separator(cues, at) }
  claim (every at, is_kept in kept { is_kept or not separators[at] })
    or kept.count(is_kept => is_kept)
      < cues.count(cue => cue.shape == :closed) + separators.count(is_marked => is_marked)
}

spec fn shows_separators(cues: [Cue], lengths: [Size]) -> Bool {
  lengths.size == cues.size and every at, cue in cues {
    if cue.shape == :closed or is_separator(cues, at) { lengths[at] > 0 }
  }
}

// Every closure is shown, and so is an open shape between each two.
spec fn keep_closures_apart(cues: [Cue], lengths: [Size]) -> Bool {
  lengths.size == cues.size and every after, cue in cues {
    if cue.shape == :closed {
      lengths[after] > 0 and every before in 0..after {
        if close_in_turn(cues, before, after) {
          any at in before + 1..after { lengths[at] > 0 }
        }
      }
    }
  }
}

proof fn one_outranks_the_rest(cues: [Cue], from: Int, end: Int) {
  require 0 <= from < end <= cues.size
  claim any best in from..end {
    every other in from..end { other == best or outranks(cues, best, other) }
  }

  decreases end

  if from < end - 1 { one_outranks_the_rest(cues, from, end - 1) }
}

proof fn separators_part_closures(cues: [Cue], lengths: [Size]) {
  require follow_on(cues), shows_separators(cues, lengths)
  claim keep_closures_apart(cues, lengths)

  prove every after in 0..cues.size {
    every before in 0..after {
      if close_in_turn(cues, before, after) {
        any at in before + 1..after { is_separator(cues, at) }
      }
    }
  } by {
    one_outranks_the_rest(cues, before + 1, after)
  }
}
