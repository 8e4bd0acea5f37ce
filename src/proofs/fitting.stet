// Lemmas for the claims in fitting.stet.
part of fitting

// A run of one shape adds at most one closing.
proof fn one_run(shapes: [Shape], from: Int, shape: Shape) {
  require 0 <= from < shapes.size, every at in from..shapes.size { shapes[at] == shape }
  claim closings_in(shapes)
    == closings_in(shapes[..from]) + Int(shape == :closed and shapes[..from].last() != :closed)
  decreases shapes.size

  if from < shapes.size - 1 { one_run(shapes[..shapes.size - 1], from, shape) }
}

// If more cues are shown than there are closures, one of them is an open shape.
proof fn more_than_closures(cues: [Cue], lengths: [Size]) {
  require lengths.size == cues.size
  claim if lengths.count(length => length > 0) > cues.count(cue => cue.shape == :closed) {
    any at, cue in cues { cue.shape != :closed and lengths[at] > 0 }
  }
}

// Each open shape is either dropped or held.
spec fn last_long_enough(cues: [Cue], lengths: [Size], hold: Int) -> Bool {
  lengths.size == cues.size and every at, cue in cues {
    cue.shape == :closed or lengths[at] == 0 or lengths[at] >= hold
  }
}

// What the next sound adds to a word's closures and openings.
proof fn one_more_sound(said: [Sound], at: Int) {
  require 0 <= at < said.size
  claim (said[at].shape == :closed) == (said[at] is :m | :b | :p)
  claim if said[at].glide is some(shape) {
    shape != :closed and said[at].shape != :closed and shape != said[at].shape
  }

  claim closures_in(said[..at + 1])
    == closures_in(said[..at])
      + Int(said[at].shape == :closed and (at == 0 or said[at - 1] is not :m | :b | :p))
  claim openings_in(said[..at + 1])
    == openings_in(said[..at]) + Int(said[at].shape != :closed) + Int(said[at].glide is not none)
}
