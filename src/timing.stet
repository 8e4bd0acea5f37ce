// Times in a film, and the frames that they fall on. Frames count from 0.

const latest_word = 24 * 60 * 60 * 1000

// Milliseconds since the film began.
pub type Millis = Int where 0 <= it <= latest_word

// A gesture may outlast the last word by this many milliseconds, and so the film does too.
pub const closing_pause = 500

// A time that may fall in the closing pause.
pub type FilmMillis = Int where 0 <= it <= latest_word + closing_pause

// Frames in each second.
pub type Fps = Int where 1 <= it <= 120

// The frame that's on screen at this time.
pub fn frame_at(time: Millis, fps: Fps) -> Size { time * fps / 1000 }

// The frame whose start is nearest to this time. A stretch of time has the frames from the one
// nearest its start up to, but not including, the one nearest its end.
pub fn nearest_frame(time: FilmMillis, fps: Fps) -> Size { (time * fps + 500) / 1000 }

// The fewest frames for which a mouth shape can be seen: a twelfth of a second, to the nearest
// frame. An exact half rounds down.
pub fn hold_frames(fps: Fps) -> Size {
  claim result >= 1 and 12 * result + 6 >= fps
  claim result == 1 or 12 * result - 6 < fps

  max((fps + 5) / 12, 1)
}

// Reads a number of seconds, to the nearest millisecond.
pub fn read_seconds(text: Str) -> Millis? {
  seconds = try text.to_float()
  if seconds < 0.0 { return none }
  Millis.of(try (seconds * 1000.0).round().to_int())
}

pub fn write_seconds(millis: Size) -> Text { "{millis / 1000}.{(millis % 1000).zero_pad(3)}" }

expect [1, 12, 17, 18, 24, 25, 30, 60].map(fps => hold_frames(fps)) == [1, 1, 1, 1, 2, 2, 2, 5]
expect read_seconds("1.2345678") == 1235
expect read_seconds("86400") == 86_400_000

test "a time is a number of seconds within one day" {
  expect read_seconds(each("", "1,5", "-0.0001", "86400.001", "nan", "inf", "1e300")) is none
}

test "what's written reads back" (time: Millis) { expect read_seconds(write_seconds(time)) == time }
