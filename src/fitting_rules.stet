// What the shapes on one word's frames have to satisfy.
import ./fitting { Cue }
import ./sounds { Shape, Sound }

// How many times the lips have to close. Sounds in a row, as in "jump", need only one closure.
pub spec fn closures_in(said: [Sound]) -> Int {
  claim result >= 0 and (result > 0) == any sound in said { sound is :m | :b | :p }

  last = said.last() else return 0
  earlier = said[..said.size - 1]
  is_new = last is :m | :b | :p and earlier.last() is not some(:m | :b | :p)
  closures_in(earlier) + if is_new { 1 } else { 0 }
}

// A cue shows sounds that have its shape, of which only the last may slide. It's as prominent as
// the most prominent of them. The end of a glide shows no sound, and is faint.
pub spec fn suits_its_sounds(cue: Cue) -> Bool {
  if cue.sounds.is_empty() { return cue.prominence == :faint }
  cue.sounds.any(sound => sound.prominence == cue.prominence) and every at, sound in cue.sounds {
    sound.shape == cue.shape
      and sound.prominence.rank <= cue.prominence.rank
      and (sound.glide is none or at == cue.sounds.size - 1)
  }
}

// The shape in which the last of these cues ends, if that's a sliding vowel.
pub spec fn glide_after(cues: [Cue], count: Int) -> Shape? {
  if count < 1 or count > cues.size or cues[count - 1].sounds.is_empty() { return none }
  cues[count - 1].sounds[cues[count - 1].sounds.size - 1].glide
}

// Each cue has a new shape, which is a glide's end if one is due, and otherwise shows a sound.
pub spec fn follow_on(cues: [Cue]) -> Bool {
  every at, cue in cues {
    suits_its_sounds(cue)
      and (at == 0 or cues[at - 1].shape != cue.shape)
      and if glide_after(cues, at) is some(due) { cue.shape == due } else { cue.sounds.size > 0 }
  }
}

// The cues have all the word's sounds, in order, and all its glides.
pub spec fn are_cues_for(cues: [Cue], said: [Sound]) -> Bool {
  cues.flat_map(cue => cue.sounds) == said
    and follow_on(cues)
    and glide_after(cues, cues.size) is none
}
