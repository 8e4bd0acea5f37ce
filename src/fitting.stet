// Fits one word's sounds into its frames, and decides which to drop when they're too many.
import ./fitting_rules { are_cues_for, closures_in, follow_on, glide_after, suits_its_sounds }
import ./sounds { Prominence, Shape, Sound }

// A shape for the mouth to make, and the sounds that it shows. The end of a glide shows none.
pub data Cue { shape: Shape, prominence: Prominence, sounds: List<Sound> }

// Sounds in a row that look alike need only one cue.
fn add_cue(edit cues: List<Cue>, take cue: Cue) {
  proved require follow_on(cues) and suits_its_sounds(cue)
  proved require if glide_after(cues, cues.size) is some(due) {
    cue.shape == due and cues[cues.size - 1].shape != due
  } else {
    cue.sounds.size > 0
  }

  claim follow_on(cues) and cues.size > 0 and cues[cues.size - 1].shape == cue.shape
  claim glide_after(cues, cues.size) == glide_after([cue], 1)
  claim cues.flat_map(each => each.sounds) == (old cues).flat_map(each => each.sounds) + cue.sounds
  claim cues.count(each => each.shape == :closed)
    == (old cues).count(each => each.shape == :closed)
      + Int(cue.shape == :closed and (old cues).last()?.shape != :closed)

  if edit cues.last() is some(last) and last.shape == cue.shape {
    if cue.prominence.rank > last.prominence.rank { last.prominence = cue.prominence }
    last.sounds.extend(cue.sounds)
  } else {
    cues.push(cue)
  }

  spec end = cues.size - 1
  prove cues[..end] == (old cues)[..end]
  prove cues == cues[..end] + [cues[end]]
  prove if cues.size == (old cues).size { old cues == cues[..end] + [(old cues)[end]] }
  prove suits_its_sounds(cues[end])
  prove every at in 0..=end { glide_after(cues, at) == glide_after(old cues, at) }
}

pub fn cues_for(said: [Sound]) -> List<Cue> {
  claim result.is_empty() == said.is_empty()
  claim result.count(cue => cue.shape == :closed) == closures_in(said)
  claim are_cues_for(result, said)

  var cues = List<Cue>()
  for at, sound in said {
    invariant cues.is_empty() == (at == 0)
    invariant are_cues_for(cues, said[..at])
    invariant cues.count(cue => cue.shape == :closed) == closures_in(said[..at])
    invariant if at > 0 {
      (cues[cues.size - 1].shape == :closed) == (said[at - 1] is :m | :b | :p)
    }

    add_cue(edit cues, Cue { shape: sound.shape, prominence: sound.prominence, sounds: [sound] })
    if sound.glide is some(shape) {
      add_cue(edit cues, Cue { shape, prominence: :faint, sounds: [] })
    }
  }

  cues
}

// Whether every closure is kept, and no other cue is kept in place of a more prominent one.
spec fn is_fair(cues: [Cue], kept: [Bool]) -> Bool {
  kept.size == cues.size and every at, cue in cues {
    if cue.shape == :closed {
      kept[at]
    } else if kept[at] {
      every other in 0..cues.size {
        kept[other] or cues[other].prominence.rank <= cue.prominence.rank
      }
    } else {
      true
    }
  }
}

// Keeps every closure, and the `room` most prominent of the other cues. In a tie the earlier cue
// wins, since English words tend to be stressed near the start.
fn choose(cues: [Cue], room: Size) -> List<Bool> {
  claim is_fair(cues, result)
  claim if room == 0 {
    every at, cue in cues { result[at] == (cue.shape == :closed) }
  }

  var kept = cues.map(cue => cue.shape == :closed), left = room
  if room == 0 { return kept }
  for rank in reverse 0..Prominence.closure.rank + 1 {
    invariant is_fair(cues, kept)

    for at, cue in cues {
      invariant every done, other in cues {
        kept[done] or other.prominence.rank < rank or other.prominence.rank == rank and done >= at
      }

      if kept[at] or cue.prominence.rank != rank { continue }
      kept[at] = true
      left -= 1
      if left == 0 { return kept }
    }
  }

  kept
}

// Splits `total` in proportion to the weights, so that the shares add up exactly.
fn split_by_weight(total: Size, weights: [Size]) -> List<Size> {
  require weights.sum() > 0
  claim result.size == weights.size and result.sum() == total
  claim every at, weight in weights {
    if weight == 0 { result[at] == 0 }
  }

  whole = weights.sum()
  var shares = List<Size>(), carry = whole / 2
  for at, weight in weights {
    invariant 0 <= carry < whole and shares.size == at
    invariant shares.sum() * whole + carry == total * weights[..at].sum() + whole / 2

    due = total * weight + carry
    shares.push(due / whole)
    carry = due % whole
  }

  shares
}

// Returns how many of the word's frames each cue gets, which is 0 if it's dropped. A shape needs
// `hold` frames to be seen, but closing the lips is a quick movement, and needs only half as long.
pub fn share_frames(cues: [Cue], frames: Size, hold: Size) -> List<Size> {
  require not cues.is_empty(), hold >= 1
  claim result.size == cues.size and result.sum() == frames

  // Each closure gets a frame if there are enough. If not, no other shape gets any.
  claim every at, cue in cues {
    if cues.count(each => each.shape == :closed) <= frames {
      if cue.shape == :closed { result[at] > 0 }
    } else {
      if cue.shape != :closed { result[at] == 0 }
    }
  }

  // Of the other shapes, none is dropped while a less prominent one is shown.
  claim every at, cue in cues {
    every other_at, other in cues {
      if result[at] > 0 and cue.shape != :closed and result[other_at] == 0 {
        other.prominence.rank <= cue.prominence.rank
      }
    }
  }

  closures = cues.count(cue => cue.shape == :closed)
  closure_hold = (hold + 1) / 2
  room = max(frames - closures * closure_hold, 0) / hold

  // Even the briefest word keeps one shape, which may carry on into a pause.
  kept = choose(cues, if closures == 0 { max(room, 1) } else { room })
  least: List<Size> = List.filled_by(cues.size, at => {
    if cues[at].shape == :closed {
      min(closure_hold, frames / closures)
    } else if kept[at] {
      min(hold, frames)
    } else {
      0
    }
  })

  weights: List<Size> =
    List.filled_by(cues.size, at => if kept[at] { cues[at].prominence.weight } else { 0 })
  extra = split_by_weight(frames - least.sum(), weights)
  List.filled_by(cues.size, at => least[at] + extra[at])
}

// Returns the shape on each of the word's frames.
pub fn fit(said: [Sound], frames: Size, hold: Size) -> List<Shape> {
  require not said.is_empty(), hold >= 1
  claim result.size == frames
  claim result.count(shape => shape == :closed) >= min(closures_in(said), frames)

  cues = cues_for(said)
  lengths = share_frames(cues, frames, hold)
  var shapes = List<Shape>()
  for at, cue in cues {
    invariant shapes.size == lengths[..at].sum()
    invariant shapes.count(shape => shape == :closed)
      >= if closures_in(said) <= frames {
        cues[..at].count(each => each.shape == :closed)
      } else {
        shapes.size
      }

    shapes.grow_by(lengths[at], cue.shape)
  }

  shapes
}
