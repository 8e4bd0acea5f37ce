// Fits one word's sounds into its frames, and decides which to drop when they're too many.
import ./fitting_rules {
  are_cues_for, close_in_turn, closes_apart, closing_time, closings_in, closings_last,
  closures_come_first, closures_get_their_time, closures_in, fills_the_room, follow_on,
  follows_sounds, give_way_in_order, glide_after, has_shape, is_fair_fit, is_kept_before,
  is_separator, openings_in, opens, outranks, parting_time, plays, shows, stays_closed,
  suits_its_sounds,
}
import ./lip_rules { is_steady }
import ./sounds { Prominence, Shape, Sound }

part proofs/fitting

// A shape for the mouth to make, and the sounds that it shows. The end of a glide shows none.
pub data Cue { shape: Shape, prominence: Prominence, sounds: List<Sound> }

// Sounds in a row that look alike need only one cue.
fn add_cue(edit cues: List<Cue>, take cue: Cue) {
  proved require follow_on(cues) and suits_its_sounds(cue)
  proved require if glide_after(cues, cues.size) is some(due) {
    cue.shape == due and cues[cues.size - 1].shape != due
  } else {
    cue.sounds.size > 0
  }

  claim follow_on(cues) and cues.size > 0 and cues[cues.size - 1].shape == cue.shape
  claim cues.size == (old cues).size + Int((old cues).last()?.shape != cue.shape)
  claim every at, earlier in old cues { cues[at].shape == earlier.shape }
  claim glide_after(cues, cues.size) == glide_after([cue], 1)
  claim cues.flat_map(each => each.sounds) == (old cues).flat_map(each => each.sounds) + cue.sounds
  claim cues.count(each => each.shape == :closed)
    == (old cues).count(each => each.shape == :closed)
      + Int(cue.shape == :closed and (old cues).last()?.shape != :closed)

  if edit cues.last() is some(last) and last.shape == cue.shape {
    if cue.prominence.rank > last.prominence.rank { last.prominence = cue.prominence }
    last.sounds.extend(cue.sounds)
  } else {
    cues.push(cue)
  }

  spec end = cues.size - 1
  prove cues[..end] == (old cues)[..end]
}

pub fn cues_for(said: [Sound]) -> List<Cue> {
  claim result.is_empty() == said.is_empty()
  claim result.count(cue => cue.shape == :closed) == closures_in(said)
  claim are_cues_for(result, said)
  claim result.size <= closures_in(said) + openings_in(said)
  claim if openings_in(said) > 0 { result.size > closures_in(said) }
  claim every cue in result { has_shape(said, cue.shape) }
  claim if not said.is_empty() {
    result[0].shape == said[0].shape
      and (result[result.size - 1].shape == :closed) == (said[said.size - 1].shape == :closed)
  }

  var cues = List<Cue>()
  for at, sound in said {
    // The cues so far are those of the sounds so far.
    invariant are_cues_for(cues, said[..at])
    invariant cues.size <= closures_in(said[..at]) + openings_in(said[..at])
    invariant cues.size >= closures_in(said[..at]) + Int(openings_in(said[..at]) > 0)
    invariant if at > 0 { cues[0].shape == said[0].shape }
    invariant cues.count(cue => cue.shape == :closed) == closures_in(said[..at])
    invariant if at > 0 {
      (cues[cues.size - 1].shape == :closed) == (said[at - 1] is :m | :b | :p)
    }

    // Without this lemma, the proof is slow, and a harmless edit can lose it.
    proof one_more_sound(said, at)
    add_cue(edit cues, Cue { shape: sound.shape, prominence: sound.prominence, sounds: [sound] })
    if sound.glide is some(shape) {
      add_cue(edit cues, Cue { shape, prominence: :faint, sounds: [] })
    }
  }

  cues
}

// Marks the most prominent cue between each two closures. In a tie the earlier cue wins.
fn find_separators(cues: [Cue]) -> List<Bool> {
  claim result.size == cues.size
  claim every at, is_marked in result { is_marked == is_separator(cues, at) }
  claim result.count(is_marked => is_marked) <= max(cues.count(cue => cue.shape == :closed) - 1, 0)

  var marked = List.filled(cues.size, false), last_closure: Size? = none
  for at, cue in cues {
    invariant if last_closure is some(before) { before < at and cues[before].shape == :closed }
    invariant every done in 0..at {
      cues[done].shape != :closed or done <= (last_closure else -1)
    }

    invariant every done, is_marked in marked {
      is_marked == (done < (last_closure else 0) and is_separator(cues, done))
    }

    invariant marked.count(is_marked => is_marked) + Int(last_closure is not none)
      <= cues[..at].count(each => each.shape == :closed)

    if cue.shape != :closed { continue }
    if last_closure is some(before)
        and cues[before + 1..at].find_max_by(each => each.prominence.rank) is some(best) {
      marked[before + 1 + best] = true
    }

    last_closure = at
  }

  marked
}

// Whether every closure is kept, and no other cue is kept out of turn.
spec fn is_fair(cues: [Cue], kept: [Bool]) -> Bool {
  kept.size == cues.size and every at, cue in cues {
    if cue.shape == :closed {
      kept[at]
    } else if kept[at] {
      every other in 0..cues.size { kept[other] or is_kept_before(cues, at, other) }
    } else {
      true
    }
  }
}

// Keeps every closure, and `room` of the other cues: first those that separate two closures, which
// would otherwise be seen as one, and then the rest. Within each group the most prominent wins, and
// in a tie the earlier, since English words tend to be stressed near the start.
fn choose(cues: [Cue], room: Size) -> List<Bool> {
  claim is_fair(cues, result)
  claim result.count(is_kept => is_kept)
    == min(cues.count(cue => cue.shape == :closed) + room, cues.size)
  claim if room == 0 {
    every at, cue in cues { result[at] == (cue.shape == :closed) }
  }

  claim if room >= cues.count(cue => cue.shape == :closed) - 1 {
    every at, is_kept in result { is_kept or not is_separator(cues, at) }
  }

  var kept = cues.map(cue => cue.shape == :closed), left = room
  if room == 0 { return kept }

  // A separator ranks above every cue that isn't one.
  separators = find_separators(cues)
  levels = Prominence.closure.rank + 1
  ranks = List.filled_by(
    cues.size,
    at => cues[at].prominence.rank + if separators[at] { levels } else { 0 },
  )
  for rank in reverse 0..2 * levels {
    invariant is_fair(cues, kept)
    invariant left > 0
      and kept.count(is_kept => is_kept) + left == cues.count(cue => cue.shape == :closed) + room

    for at in 0..cues.size {
      invariant left > 0
        and kept.count(is_kept => is_kept) + left
          == cues.count(each => each.shape == :closed) + room
      invariant every done, other in ranks {
        kept[done] or other < rank or other == rank and done >= at
      }

      if kept[at] or ranks[at] != rank { continue }
      kept[at] = true
      left -= 1
      if left == 0 {
        proof separators_fit(cues, separators, kept)
        return kept
      }
    }
  }

  kept
}

// Splits `total` in proportion to the weights, so that the shares add up exactly.
fn split_by_weight(total: Size, weights: [Size]) -> List<Size> {
  require weights.sum() > 0
  claim result.size == weights.size and result.sum() == total
  claim every at, weight in weights {
    if weight == 0 { result[at] == 0 }
  }

  whole = weights.sum()
  var shares = List<Size>(), carry = whole / 2
  for at, weight in weights {
    invariant 0 <= carry < whole and shares.size == at
    invariant shares.sum() * whole + carry == total * weights[..at].sum() + whole / 2

    due = total * weight + carry
    shares.push(due / whole)
    carry = due % whole
  }

  shares
}

// Returns how many of the word's frames each cue gets, which is 0 if it's dropped. A shape needs
// `hold` frames to be seen, but closing the lips is a quick movement, and needs only half as long.
pub fn share_frames(cues: [Cue], frames: Size, hold: Size) -> List<Size> {
  require not cues.is_empty(), hold >= 1
  claim result.size == cues.size and result.sum() == frames
  claim closures_come_first(cues, result, frames)
  claim closures_get_their_time(cues, result, frames, hold)
  claim give_way_in_order(cues, result)
  claim fills_the_room(cues, result, frames, hold)
  claim every at, cue in cues {
    cue.shape == :closed or result[at] == 0 or result[at] >= min(hold, frames)
  }

  claim if frames < closing_time(cues.count(cue => cue.shape == :closed), hold) + hold
      and cues.any(cue => cue.shape == :closed) {
    every at, cue in cues { cue.shape == :closed or result[at] == 0 }
  }

  claim if frames >= parting_time(cues.count(cue => cue.shape == :closed), hold) {
    shows_separators(cues, result)
  }

  closures = cues.count(cue => cue.shape == :closed)
  closure_hold = (hold + 1) / 2
  room = max(frames - closures * closure_hold, 0) / hold

  // Even the briefest word keeps one shape, which may carry on into a pause.
  kept = choose(cues, if closures == 0 { max(room, 1) } else { room })
  least: List<Size> = List.filled_by(cues.size, at => {
    if cues[at].shape == :closed {
      min(closure_hold, frames / closures)
    } else if kept[at] {
      min(hold, frames)
    } else {
      0
    }
  })

  weights: List<Size> =
    List.filled_by(cues.size, at => if kept[at] { cues[at].prominence.weight } else { 0 })
  extra = split_by_weight(frames - least.sum(), weights)
  lengths: List<Size> = List.filled_by(cues.size, at => least[at] + extra[at])
  prove if frames > 0 and frames >= closures * closure_hold {
    lengths.map(length => length > 0) == kept
  }

  lengths
}

// Shows each cue in turn, for its length.
fn play(cues: [Cue], lengths: [Size]) -> List<Shape> {
  require lengths.size == cues.size
  claim plays(result, cues, lengths)
  claim every shape in result {
    any at, cue in cues { cue.shape == shape and lengths[at] > 0 }
  }

  claim every at, cue in cues { lengths[at] == 0 or result.has(cue.shape) }
  claim if every at, cue in cues { cue.shape != :closed or lengths[at] > 0 } {
    result.count(shape => shape == :closed) >= cues.count(cue => cue.shape == :closed)
  }

  claim if keep_closures_apart(cues, lengths) {
    closings_in(result) == cues.count(cue => cue.shape == :closed)
  }

  claim every hold: Size {
    if last_long_enough(cues, lengths, hold) { is_steady(result, hold) }
  }

  claim every least: Size {
    if every at, cue in cues { cue.shape != :closed or lengths[at] >= least } {
      closings_last(result, least)
    }
  }

  var shapes = List<Shape>()
  for at, cue in cues {
    invariant shapes.size == lengths[..at].sum()
    invariant if every other, each in cues { each.shape != :closed or lengths[other] > 0 } {
      shapes.count(shape => shape == :closed) >= cues[..at].count(each => each.shape == :closed)
    }

    invariant if keep_closures_apart(cues, lengths) {
      closings_in(shapes) == cues[..at].count(each => each.shape == :closed)
        and (shapes.last() != :closed or any closure in 0..at {
          cues[closure].shape == :closed and every later in closure + 1..at { lengths[later] == 0 }
        })
    }

    spec before = shapes
    shapes.grow_by(lengths[at], cue.shape)
    prove if lengths[at] > 0 {
      closings_in(shapes)
        == closings_in(before) + Int(cue.shape == :closed and before.last() != :closed)
    } by {
      one_run(shapes, before.size, cue.shape)
    }
  }

  shapes
}

// Returns the shape on each of the word's frames.
pub fn fit(said: [Sound], frames: Size, hold: Size) -> List<Shape> {
  require not said.is_empty(), hold >= 1
  claim result.size == frames
  claim result.count(shape => shape == :closed) >= min(closures_in(said), frames)
  claim shows(result, said, hold)
  claim every shape in result { has_shape(said, shape) }
  claim if frames >= hold or closures_in(said) > 0 {
    is_steady(result, hold)
  } else {
    every shape in result { shape == result[0] }
  }

  claim if frames > 0 and said[0].shape == :closed { result[0] == :closed }
  claim if frames > 0 and said[said.size - 1].shape == :closed { result[frames - 1] == :closed }

  cues = cues_for(said)
  lengths = share_frames(cues, frames, hold)
  shapes = play(cues, lengths)
  prove is_fair_fit(shapes, said, hold, cues, lengths)
  spec closures = closures_in(said)
  spec spare = frames - closing_time(closures, hold)
  prove if frames >= parting_time(closures, hold) { keep_closures_apart(cues, lengths) } by {
    separators_part_closures(cues, lengths)
  }

  prove if openings_in(said) > 0 and spare >= hold {
    any at, cue in cues { cue.shape != :closed and lengths[at] > 0 }
  } by {
    prove spare / hold >= 1
    prove lengths.count(length => length > 0) > closures
    more_than_closures(cues, lengths)
  }

  prove every cue in cues { cue.shape != :rest }
  prove if 0 < frames < hold and closures == 0 {
    every shape in shapes { shape == shapes[0] }
  } by {
    prove last_long_enough(cues, lengths, frames)
    prove is_steady(shapes, frames)
    prove shapes[0] is not :closed | :rest
  }

  prove follows_sounds(shapes, said, hold)
  prove closes_apart(shapes, said, hold)
  prove stays_closed(shapes, said, hold)
  prove opens(shapes, said, hold)
  prove if frames >= hold or closures > 0 { last_long_enough(cues, lengths, hold) }
  shapes
}
