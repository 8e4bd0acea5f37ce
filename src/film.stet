// Poses every face on every frame. The sheet and the picture are both made from this.
import ./lips
import ./script { Face }
import ./sounds { Shape }
import ./timing { Fps }

const closing_pause = 500  // milliseconds

pub data Pose { mouth: Shape }

// A face, and its pose on each frame.
pub data Actor { face: Face, poses: List<Pose> }

pub data Film { fps: Fps, seconds: Size, actors: List<Actor> }

pub fn Film.frames(self) -> Size { @seconds * @fps }

// The film is a whole number of seconds long, so that a player needn't round its length.
fn length_in_seconds(faces: [Face]) -> Size {
  var end = 0
  for face in faces {
    for word in face.words { end = max(end, word.end) }
  }

  (end + closing_pause).ceil_div(1000)
}

pub fn make(faces: [Face], fps: Fps) -> Film {
  seconds = length_in_seconds(faces)
  frames = seconds * fps
  var actors = List<Actor>()
  for face in faces {
    mouths = lips.mouths(face, fps, frames)
    actors.push(Actor { face, poses: mouths.map(mouth => Pose { mouth }) })
  }

  Film { fps, seconds, actors }
}
