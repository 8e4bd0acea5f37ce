// Checks a script's times against its recording.
import ./script { Face }
import ./timing { Millis }

// Returns the first line of the script whose word ends after the recording does.
pub fn first_late_line(faces: [Face], length: Millis) -> Int? {
  claim every face in faces {
    every word in face.words {
      word.end <= length or result is some(line) and line <= word.line
    }
  }

  claim if result is some(line) {
    any face in faces {
      any word in face.words { word.line == line and word.end > length }
    }
  }

  faces.flat_map(face => face.words.filter(word => word.end > length).map(word => word.line)).min()
}
