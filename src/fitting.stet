// Fits one word's sounds into its frames, and decides which to drop when they're too many.
import ./sounds { Prominence, Shape, Sound }

// A shape for the mouth to make, and the sounds that it shows. The end of a glide shows none.
pub data Cue { shape: Shape, prominence: Prominence, sounds: List<Sound> }

// Sounds in a row that look alike need only one cue.
fn add_cue(edit cues: List<Cue>, take cue: Cue) {
  if edit cues.last() is some(last) and last.shape == cue.shape {
    if cue.prominence.rank > last.prominence.rank { last.prominence = cue.prominence }
    last.sounds.extend(cue.sounds)
  } else {
    cues.push(cue)
  }
}

pub fn cues_for(said: [Sound]) -> List<Cue> {
  var cues = List<Cue>()
  for sound in said {
    add_cue(edit cues, Cue { shape: sound.shape, prominence: sound.prominence, sounds: [sound] })
    if sound.glide is some(shape) {
      add_cue(edit cues, Cue { shape, prominence: :faint, sounds: [] })
    }
  }

  cues
}

// Keeps every closure, and the `room` most prominent of the other cues. In a tie the earlier cue
// wins, since English words tend to be stressed near the start.
fn choose(cues: [Cue], room: Size) -> List<Bool> {
  var kept = cues.map(cue => cue.shape == :closed), left = room
  for rank in reverse 0..Prominence.closure.rank {
    for at, cue in cues {
      if left > 0 and not kept[at] and cue.prominence.rank == rank {
        kept[at] = true
        left -= 1
      }
    }
  }

  kept
}

// Splits `total` in proportion to the weights, so that the shares add up exactly.
fn split_by_weight(total: Size, weights: [Size]) -> List<Size> {
  require weights.sum() > 0

  whole = weights.sum()
  var shares = List<Size>(), carry = whole / 2
  for weight in weights {
    due = total * weight + carry
    shares.push(due / whole)
    carry = due % whole
  }

  shares
}

// Returns how many of the word's frames each cue gets, which is 0 if it's dropped. A shape needs
// `hold` frames to be seen, but closing the lips is a quick movement, and needs only half as long.
pub fn share_frames(cues: [Cue], frames: Size, hold: Size) -> List<Size> {
  require not cues.is_empty(), hold >= 1

  closures = cues.count(cue => cue.shape == :closed)
  closure_hold = (hold + 1) / 2
  room = max(frames - closures * closure_hold, 0) / hold

  // Even the briefest word keeps one shape, which may carry on into a pause.
  kept = choose(cues, if closures == 0 { max(room, 1) } else { room })
  least: List<Size> = List.filled_by(cues.size, at => {
    if cues[at].shape == :closed {
      min(closure_hold, frames / closures)
    } else if kept[at] {
      min(hold, frames)
    } else {
      0
    }
  })

  weights: List<Size> =
    List.filled_by(cues.size, at => if kept[at] { cues[at].prominence.weight } else { 0 })
  extra = split_by_weight(frames - least.sum(), weights)
  List.filled_by(cues.size, at => least[at] + extra[at])
}

// Returns the shape on each of the word's frames.
pub fn fit(said: [Sound], frames: Size, hold: Size) -> List<Shape> {
  require not said.is_empty(), hold >= 1

  cues = cues_for(said)
  lengths = share_frames(cues, frames, hold)
  var shapes = List<Shape>()
  for at, cue in cues { shapes.grow_by(lengths[at], cue.shape) }
  shapes
}
