// Checks a script's times against its recording, and finds where the voices stop.
import ./hushes { Hush, Hushes, shortest_hush }
import ./script { Face, Word }
import ./timing { Millis }
import ./wav { Recording }

// Returns the first line of the script whose word ends after the recording does.
pub fn first_late_line(faces: [Face], length: Millis) -> Int? {
  claim every face in faces {
    every word in face.words {
      word.end <= length or result is some(line) and line <= word.line
    }
  }

  claim if result is some(line) {
    any face in faces {
      any word in face.words { word.line == line and word.end > length }
    }
  }

  faces.flat_map(face => face.words.filter(word => word.end > length).map(word => word.line)).min()
}

// Says which of a recording's samples are loud.
pub type Loudness { recording: read Recording, loudest: F64 }

pub fn measure(recording: Recording) -> Loudness {
  var loudest = 0.0
  for sample in 0..recording.sample_count() { loudest = max(loudest, recording.level(sample)) }
  Loudness { recording, loudest }
}

pub fn Loudness.rate(self) -> wav.Rate { @recording.format.rate }

fn Loudness.is_loud(self, sample: Size) -> Bool { @recording.level(sample) * 30.0 > @loudest }

// A word covers its start, but not its end. Times are compared exactly.
spec fn covers(word: Word, sample: Int, recording: Recording) -> Bool {
  word.start * recording.format.rate <= sample * 1000 < word.end * recording.format.rate
}

// The recording may end within its last millisecond, and so have fewer than the rate would give.
fn samples_before(time: Millis, recording: Recording) -> Size {
  min((time * recording.format.rate).ceil_div(1000), recording.sample_count())
}

fn Loudness.is_loud_during(self, start: Millis, end: Millis) -> Bool {
  claim result == any sample in 0..@recording.sample_count() {
    start * @rate() <= sample * 1000 < end * @rate() and @is_loud(sample)
  }

  for sample in samples_before(start, @recording)..samples_before(end, @recording) {
    if @is_loud(sample) { return true }
  }

  false
}

pub fn Loudness.is_heard(self, word: Word) -> Bool {
  claim result == any sample in 0..@recording.sample_count() {
    covers(word, sample, @recording) and @is_loud(sample)
  }

  @is_loud_during(word.start, word.end)
}

// Whether the millisecond that begins at this time has no loud sample.
spec fn Loudness.is_quiet(self, time: Int) -> Bool {
  every sample in 0..@recording.sample_count() {
    if time * @rate() <= sample * 1000 < (time + 1) * @rate() { not @is_loud(sample) }
  }
}

spec fn Loudness.is_hush(self, start: Int, end: Int) -> Bool {
  0 <= start
    and start + 300 <= end <= @recording.length()
    and (every time in start..end { @is_quiet(time) })
    and (start == 0 or not @is_quiet(start - 1))
    and (end == @recording.length() or not @is_quiet(end))
}

// Returns each whole run of quiet milliseconds that's long enough to be a hush.
pub fn Loudness.hushes(self) -> Hushes {
  claim every hush in result { @is_hush(hush.start, hush.end) }
  claim every start: Int {
    every end: Int {
      if @is_hush(start, end) {
        any hush in result { hush.start == start and hush.end == end }
      }
    }
  }

  length = @recording.length()
  var found = List<Hush>(), from: Millis = 0
  for time in 0..length {
    // The quiet began at `from`, and every hush that ended before now has been found.
    invariant from <= time and (from == 0 or not @is_quiet(from - 1))
    invariant every earlier in from..time { @is_quiet(earlier) }
    invariant every start: Int {
      every end in 0..time {
        if @is_hush(start, end) {
          any hush in found { hush.start == start and hush.end == end }
        }
      }
    }

    if not @is_loud_during(time, time + 1) { continue }
    if time - from >= shortest_hush { found.push(Hush { start: from, end: time }) }
    from = time + 1
  }

  if length - from >= shortest_hush { found.push(Hush { start: from, end: length }) }
  found
}

// The first and last samples of some sound.
pub data Stretch { first: Size, last: Size }

// Joins the loud samples that are under a tenth of a second apart.
fn Loudness.stretches_in(self, from: Size, to: Size) -> List<Stretch> {
  claim every stretch in result {
    from <= stretch.first <= stretch.last < to
      and @is_loud(stretch.first)
      and @is_loud(stretch.last)
  }

  var found = List<Stretch>()
  for sample in from..to {
    if not @is_loud(sample) { continue }
    if found.last() is some(latest) and (sample - latest.last) * 10 < @rate() {
      found[found.size - 1].last = sample
    } else {
      found.push(Stretch { first: sample, last: sample })
    }
  }

  found
}

spec fn is_clear_of(stretch: Stretch, word: Word, rate: Int) -> Bool {
  stretch.last * 1000 < word.start * rate or word.end * rate <= stretch.first * 1000
}

// Returns each stretch of 0.3 seconds or more that no word covers, in order.
pub fn Loudness.unscripted(self, words: [Word]) -> List<Stretch> {
  claim every stretch in result {
    @is_loud(stretch.first)
      and @is_loud(stretch.last)
      and (stretch.last - stretch.first) * 1000 >= 300 * @rate()
  }

  // Nobody is told that they left out speech where the script has a word.
  claim every stretch in result {
    every word in words { is_clear_of(stretch, word, @rate()) }
  }

  in_order = words.sorted_by(word => word.start)
  var found = List<Stretch>(), from: Size = 0
  for at, word in in_order {
    invariant every stretch in found { @is_loud(stretch.first) and @is_loud(stretch.last) }
    invariant from >= @recording.sample_count()
      or every done in 0..at { in_order[done].end * @rate() <= from * 1000 }
    invariant every stretch in found {
      every other in in_order { is_clear_of(stretch, other, @rate()) }
    }

    prove every later in at..in_order.size {
      word.start * @rate() <= in_order[later].start * @rate()
    }

    found.append(@stretches_in(from, samples_before(word.start, @recording)))
    from = max(from, samples_before(word.end, @recording))
  }

  found.append(@stretches_in(from, @recording.sample_count()))
  found.filter(stretch => (stretch.last - stretch.first) * 10 >= 3 * @rate())
}
