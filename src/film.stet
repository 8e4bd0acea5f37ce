// Poses every face on every frame. The sheet and the picture are both made from this.
import ./expression { Brows, Eyes }
import ./glance_rules { all_look_toward, is_anyone_speaking, listeners_watch }
import ./glances { Gaze }
import ./hush_rules { follows, is_trimmed, lies_in, stops_for }
import ./hushes { Hush, Hushes, follow }
import ./lip_rules {
  closes_during, closes_enough, closes_only_for_closures, holds_through_pauses, is_steady,
  rests_in_silence, rests_unless_called_for, shows_word,
}
import ./lips
import ./script { Face, Word }
import ./sounds { Shape }
import ./timing { Fps, Millis, closing_pause, hold_frames }

part proofs/film

pub data Pose { mouth: Shape, eyes: Eyes, brows: Brows, gaze: Gaze }

// A face, and its pose on each frame. Its mouth goes by the words in `mouthed`, and all else by the
// script's own.
pub data Actor { face: Face, mouthed: Face, poses: List<Pose> }

pub data Film { fps: Fps, seconds: Size, actors: List<Actor> }

pub fn Film.frames(self) -> Size { @seconds * @fps }

// This is the first whole second that's at least half a second after every word, and not before
// `at_least`.
spec fn has_length(faces: [Face], at_least: Int, seconds: Int) -> Bool {
  (every face in faces {
    every word in face.words { word.end + 500 <= seconds * 1000 }
  })
    and at_least <= seconds * 1000
    and (seconds == 1 or at_least > (seconds - 1) * 1000 or any face in faces {
      any word in face.words { word.end + 500 > (seconds - 1) * 1000 }
    })
}

// The film is a whole number of seconds long, so that a player needn't round its length.
fn length_in_seconds(faces: [Face], at_least: Millis) -> Size {
  claim has_length(faces, at_least, result)

  var end = 0
  for face in faces {
    for word in face.words { end = max(end, word.end) }
  }

  max(end + closing_pause, at_least).ceil_div(1000)
}

spec fn is_in_sync(actor: Actor, fps: Fps, frames: Int) -> Bool {
  track = actor.poses.map(pose => pose.mouth)
  words = actor.mouthed.words
  track.size == frames
    and rests_in_silence(track, words, fps)
    and holds_through_pauses(track, words, fps)
    and closes_only_for_closures(track, words, fps)
    and is_steady(track, hold_frames(fps))
    and every word in words {
      closes_during(track, word, fps)
        and closes_enough(track, word, fps)
        and shows_word(track, word, words, fps, hold_frames(fps))
    }
}

// Going by the script's own times, no M, B or P is lost, and the mouth doesn't talk through a hush.
spec fn suits_the_voice(actor: Actor, hushes: [Hush], fps: Fps) -> Bool {
  track = actor.poses.map(pose => pose.mouth)
  (every word in actor.face.words { closes_during(track, word, fps) })
    and every hush in hushes { stops_for(track, actor.face.words, hush, hushes, fps) }
}

// `at_least` is the length of the recording, if there is one. The mouths stop for `hushes`.
pub fn make(faces: [Face], fps: Fps, at_least: Millis = 0, hushes: Hushes = []) -> Film {
  claim result.fps == fps and result.actors.size == faces.size
  claim every place, actor in result.actors {
    actor.face == faces[place] and is_in_sync(actor, fps, result.seconds * fps)
  }

  claim every actor in result.actors {
    follows(actor.mouthed, actor.face, hushes) and (hushes.size > 0 or actor.mouthed == actor.face)
  }

  claim every actor in result.actors { suits_the_voice(actor, hushes, fps) }
  claim has_length(faces, at_least, result.seconds)
  claim listeners_watch(faces, result.actors, fps, result.seconds * fps)

  seconds = length_in_seconds(faces, at_least)
  frames = seconds * fps
  focus = glances.focus(faces, fps, frames)
  var actors = List<Actor>()
  for place, face in faces {
    invariant actors.size == place

    mouthed = follow(face, hushes)
    mouths = lips.mouths(mouthed, fps, frames)
    proof lips_still_close(mouths, mouthed, face, hushes, fps)
    prove every hush in hushes { stops_for(mouths, face.words, hush, hushes, fps) } by {
      mouth_stops(mouths, mouthed, face, hushes, hush, fps)
    }

    eyes = expression.blinks(place, fps, frames)
    brows = expression.brows(face.words, fps, frames)
    poses = List.filled_by(frames, at => Pose {
      mouth: mouths[at],
      eyes: eyes[at],
      brows: brows[at],
      gaze: glances.gaze(place, focus[at]),
    })

    prove poses.map(pose => pose.mouth) == mouths
    actors.push(Actor { face, mouthed, poses })
  }

  prove every frame, current in focus {
    if current is some(held) { all_look_toward(held.speaker, actors, frame) }
  }

  Film { fps, seconds, actors }
}
