// Poses every face on every frame. The sheet and the picture are both made from this.
import ./expression { Brows, Eyes }
import ./glances { Gaze }
import ./lips
import ./script { Face }
import ./sounds { Shape }
import ./timing { Fps, closing_pause }

pub data Pose { mouth: Shape, eyes: Eyes, brows: Brows, gaze: Gaze }

// A face, and its pose on each frame.
pub data Actor { face: Face, poses: List<Pose> }

pub data Film { fps: Fps, seconds: Size, actors: List<Actor> }

pub fn Film.frames(self) -> Size { @seconds * @fps }

// The film is a whole number of seconds long, so that a player needn't round its length.
fn length_in_seconds(faces: [Face]) -> Size {
  var end = 0
  for face in faces {
    for word in face.words { end = max(end, word.end) }
  }

  (end + closing_pause).ceil_div(1000)
}

pub fn make(faces: [Face], fps: Fps) -> Film {
  seconds = length_in_seconds(faces)
  frames = seconds * fps
  focus = glances.focus(faces, fps, frames)
  var actors = List<Actor>()
  for place, face in faces {
    mouths = lips.mouths(face, fps, frames)
    eyes = expression.blinks(place, fps, frames)
    brows = expression.brows(face.words, fps, frames)
    poses = List.filled_by(frames, at => Pose {
      mouth: mouths[at],
      eyes: eyes[at],
      brows: brows[at],
      gaze: glances.gaze(place, focus[at]),
    })

    actors.push(Actor { face, poses })
  }

  Film { fps, seconds, actors }
}
