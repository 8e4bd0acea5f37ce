// What the shapes on one word's frames have to satisfy.
import ./fitting { Cue }
import ./sounds { Shape, Sound }

// How many times the lips have to close. Sounds in a row, as in "jump", need only one closure.
pub spec fn closures_in(said: [Sound]) -> Int {
  claim result >= 0 and (result > 0) == any sound in said { sound is :m | :b | :p }

  last = said.last() else return 0
  earlier = said[..said.size - 1]
  is_new = last is :m | :b | :p and earlier.last() is not some(:m | :b | :p)
  closures_in(earlier) + if is_new { 1 } else { 0 }
}

// A cue shows sounds that have its shape, of which only the last may slide. It's as prominent as
// the most prominent of them. The end of a glide shows no sound, and is faint.
pub spec fn suits_its_sounds(cue: Cue) -> Bool {
  if cue.sounds.is_empty() { return cue.prominence == :faint }
  cue.sounds.any(sound => sound.prominence == cue.prominence) and every at, sound in cue.sounds {
    sound.shape == cue.shape
      and sound.prominence.rank <= cue.prominence.rank
      and (sound.glide is none or at == cue.sounds.size - 1)
  }
}

// The shape in which the last of these cues ends, if that's a sliding vowel.
pub spec fn glide_after(cues: [Cue], count: Int) -> Shape? {
  if count < 1 or count > cues.size or cues[count - 1].sounds.is_empty() { return none }
  cues[count - 1].sounds[cues[count - 1].sounds.size - 1].glide
}

// Each cue has a new shape, which is a glide's end if one is due, and otherwise shows a sound.
pub spec fn follow_on(cues: [Cue]) -> Bool {
  every at, cue in cues {
    suits_its_sounds(cue)
      and (at == 0 or cues[at - 1].shape != cue.shape)
      and if glide_after(cues, at) is some(due) { cue.shape == due } else { cue.sounds.size > 0 }
  }
}

// The cues have all the word's sounds, in order, and all its glides.
pub spec fn are_cues_for(cues: [Cue], said: [Sound]) -> Bool {
  cues.flat_map(cue => cue.sounds) == said
    and follow_on(cues)
    and glide_after(cues, cues.size) is none
}

// The frames that this many closures need. Each needs half the hold, rounded up.
pub spec fn closing_time(closures: Int, hold: Int) -> Int { closures * ((hold + 1) / 2) }

// The frames that this many closures need, with a hold between each two.
pub spec fn parting_time(closures: Int, hold: Int) -> Int {
  closing_time(closures, hold) + (closures - 1) * hold
}

// Each closure gets a frame if there are enough. If not, no other shape gets any.
pub spec fn closures_come_first(cues: [Cue], lengths: [Size], frames: Int) -> Bool {
  lengths.size == cues.size and every at, cue in cues {
    if cues.count(each => each.shape == :closed) <= frames {
      if cue.shape == :closed { lengths[at] > 0 }
    } else {
      if cue.shape != :closed { lengths[at] == 0 }
    }
  }
}

// Each closure gets half a hold if there are enough frames for that.
pub spec fn closures_get_their_time(cues: [Cue], lengths: [Size], frames: Int, hold: Int) -> Bool {
  lengths.size == cues.size and every at, cue in cues {
    if cue.shape == :closed
        and frames >= closing_time(cues.count(each => each.shape == :closed), hold) {
      2 * lengths[at] >= hold
    }
  }
}

// Whether one cue is more prominent than another, or as prominent and earlier.
pub spec fn outranks(cues: [Cue], at: Int, other: Int) -> Bool {
  0 <= at < cues.size
    and 0 <= other < cues.size
    and (cues[at].prominence.rank > cues[other].prominence.rank
      or cues[at].prominence.rank == cues[other].prominence.rank and at < other)
}

// Whether these two cues are closures, with no other closure between them.
pub spec fn close_in_turn(cues: [Cue], before: Int, after: Int) -> Bool {
  0 <= before < after < cues.size
    and cues[before].shape == :closed
    and cues[after].shape == :closed
    and every at in before + 1..after { cues[at].shape != :closed }
}

// Whether the cue is between two closures, and outranks all the others between those two.
pub spec fn is_separator(cues: [Cue], at: Int) -> Bool {
  any before in 0..at {
    any after in at + 1..cues.size {
      close_in_turn(cues, before, after)
        and every other in before + 1..after { other == at or outranks(cues, at, other) }
    }
  }
}

// Of two open shapes, a separator is kept first. If both or neither are separators, rank decides.
pub spec fn is_kept_before(cues: [Cue], at: Int, other: Int) -> Bool {
  if is_separator(cues, at) == is_separator(cues, other) {
    outranks(cues, at, other)
  } else {
    is_separator(cues, at)
  }
}

// No open shape is shown in place of one that should be kept before it.
pub spec fn give_way_in_order(cues: [Cue], lengths: [Size]) -> Bool {
  lengths.size == cues.size and every at, cue in cues {
    every other_at, other in cues {
      if lengths[at] > 0 and cue.shape != :closed and lengths[other_at] == 0 {
        other.shape != :closed and is_kept_before(cues, at, other_at)
      }
    }
  }
}

// After the closures, as many shapes are shown as can have `hold` frames each.
pub spec fn fills_the_room(cues: [Cue], lengths: [Size], frames: Int, hold: Int) -> Bool {
  closures = cues.count(cue => cue.shape == :closed)
  spare = frames - closing_time(closures, hold)
  hold >= 1
    and (spare < 0
      or lengths.count(length => length > 0) >= min(closures + spare / hold, cues.size))
}

// The frames show each cue in turn, for its length.
pub spec fn plays(shapes: [Shape], cues: [Cue], lengths: [Size]) -> Bool {
  lengths.size == cues.size and shapes.size == lengths.sum() and every at, cue in cues {
    every frame, shape in shapes {
      if lengths[..at].sum() <= frame < lengths[..at].sum() + lengths[at] { shape == cue.shape }
    }
  }
}

pub spec fn is_fair_fit(
  shapes: [Shape],
  said: [Sound],
  hold: Int,
  cues: [Cue],
  lengths: [Size],
) -> Bool {
  are_cues_for(cues, said)
    and plays(shapes, cues, lengths)
    and closures_come_first(cues, lengths, shapes.size)
    and closures_get_their_time(cues, lengths, shapes.size, hold)
    and give_way_in_order(cues, lengths)
    and fills_the_room(cues, lengths, shapes.size, hold)
}

// The shapes are those of the word's sounds, in order, less any that had to give way.
pub spec fn follows_sounds(shapes: [Shape], said: [Sound], hold: Int) -> Bool {
  opaque
  any cues: List<Cue> {
    any lengths: List<Size> { is_fair_fit(shapes, said, hold, cues, lengths) }
  }
}

// The rest say what a viewer sees, and don't depend on cues.

// How many times the lips are seen to close.
pub spec fn closings_in(shapes: [Shape]) -> Int {
  last = shapes.last() else return 0
  earlier = shapes[..shapes.size - 1]
  closings_in(earlier) + if last == :closed and earlier.last() != :closed { 1 } else { 0 }
}

// Each time that the lips close, they stay closed for at least this many frames.
pub spec fn closings_last(shapes: [Shape], frames: Int) -> Bool {
  every frame, shape in shapes {
    if shape == :closed and (frame == 0 or shapes[frame - 1] != :closed) {
      frame + frames <= shapes.size
        and every later in frame..frame + frames { shapes[later] == :closed }
    }
  }
}

// The most shapes that the word can need, besides its closures.
pub spec fn openings_in(said: [Sound]) -> Int {
  said.count(sound => sound is not :m | :b | :p) + said.count(sound => sound.glide is not none)
}

// With room for its closures and a hold between each two, each closure is seen by itself.
pub spec fn closes_apart(shapes: [Shape], said: [Sound], hold: Int) -> Bool {
  opaque
  if shapes.size >= parting_time(closures_in(said), hold) {
    closings_in(shapes) == closures_in(said)
  }
}

// With room for its closures, the lips stay closed for at least half a hold each time they close.
pub spec fn stays_closed(shapes: [Shape], said: [Sound], hold: Int) -> Bool {
  opaque
  if shapes.size >= closing_time(closures_in(said), hold) {
    closings_last(shapes, closing_time(1, hold))
  }
}

// With room for one more shape than its closures, a word that isn't just M, B and P opens the lips.
pub spec fn opens(shapes: [Shape], said: [Sound], hold: Int) -> Bool {
  opaque
  if openings_in(said) > 0 and shapes.size >= closing_time(closures_in(said), hold) + hold {
    any shape in shapes { shape is not :closed | :rest }
  }
}

// Whether one of the sounds makes this shape.
pub spec fn has_shape(said: [Sound], shape: Shape) -> Bool {
  any sound in said { sound.shape == shape or sound.glide == shape }
}

// All that's asked of the shapes on a word's frames.
pub spec fn shows(shapes: [Shape], said: [Sound], hold: Int) -> Bool {
  opaque
  follows_sounds(shapes, said, hold)
    and closes_apart(shapes, said, hold)
    and stays_closed(shapes, said, hold)
    and opens(shapes, said, hold)
    and every shape in shapes { has_shape(said, shape) }
}
