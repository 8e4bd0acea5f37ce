// Checks a script's times against its recording.
import ./script { Face, Word }
import ./timing { Millis }
import ./wav { Recording }

// Returns the first line of the script whose word ends after the recording does.
pub fn first_late_line(faces: [Face], length: Millis) -> Int? {
  claim every face in faces {
    every word in face.words {
      word.end <= length or result is some(line) and line <= word.line
    }
  }

  claim if result is some(line) {
    any face in faces {
      any word in face.words { word.line == line and word.end > length }
    }
  }

  faces.flat_map(face => face.words.filter(word => word.end > length).map(word => word.line)).min()
}

// Says which of a recording's samples are loud.
pub type Loudness { recording: read Recording, loudest: F64 }

pub fn measure(recording: Recording) -> Loudness {
  var loudest = 0.0
  for sample in 0..recording.sample_count() { loudest = max(loudest, recording.level(sample)) }
  Loudness { recording, loudest }
}

fn Loudness.is_loud(self, sample: Size) -> Bool { @recording.level(sample) * 30.0 > @loudest }

// A word covers its start, but not its end. Times are compared exactly.
spec fn covers(word: Word, sample: Int, recording: Recording) -> Bool {
  word.start * recording.format.rate <= sample * 1000 < word.end * recording.format.rate
}

// The recording may end within its last millisecond, and so have fewer than the rate would give.
fn samples_before(time: Millis, recording: Recording) -> Size {
  min((time * recording.format.rate).ceil_div(1000), recording.sample_count())
}

pub fn Loudness.is_heard(self, word: Word) -> Bool {
  claim result == any sample in 0..@recording.sample_count() {
    covers(word, sample, @recording) and @is_loud(sample)
  }

  for sample in samples_before(word.start, @recording)..samples_before(word.end, @recording) {
    if @is_loud(sample) { return true }
  }

  false
}
