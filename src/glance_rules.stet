// Where a listening face has to look. Faces are known by their place in the row, from the left.
import ./film { Actor }
import ./lip_rules { in_short_pause, is_within }
import ./script { Face, Word }

pub spec fn is_anyone_speaking(faces: [Face], frame: Int, fps: Int) -> Bool {
  any face in faces {
    any word in face.words { is_within(frame, word, fps) }
  }
}

// Whether the frame is in one of these words, or in a short pause between two of them.
pub spec fn is_talking(words: [Word], frame: Int, fps: Int) -> Bool {
  any at, word in words {
    is_within(frame, word, fps) or in_short_pause(frame, words, at, fps)
  }
}

pub spec fn all_look_toward(speaker: Int, actors: [Actor], frame: Int) -> Bool {
  every place, actor in actors {
    place == speaker
      or 0 <= frame < actor.poses.size
        and actor.poses[frame].gaze == if speaker < place { :left } else { :right }
  }
}

// While any word is being said, there's one face that's talking and that all the others look
// toward.
pub spec fn listeners_watch(faces: [Face], actors: [Actor], fps: Int, frames: Int) -> Bool {
  every frame in 0..frames {
    if is_anyone_speaking(faces, frame, fps) {
      any speaker, face in faces {
        is_talking(face.words, frame, fps) and all_look_toward(speaker, actors, frame)
      }
    }
  }
}
