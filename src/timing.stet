// Times in a film.

const longest_film = 24 * 60 * 60 * 1000

// Milliseconds since the film began.
pub type Millis = Int where 0 <= it <= longest_film

// Reads a number of seconds, to the nearest millisecond.
pub fn read_seconds(text: Str) -> Millis? {
  seconds = try text.to_float()
  if seconds < 0.0 { return none }
  Millis.of(try (seconds * 1000.0).round().to_int())
}

pub fn write_seconds(millis: Size) -> Text { "{millis / 1000}.{(millis % 1000).zero_pad(3)}" }

expect read_seconds("1.2345678") == 1235
expect read_seconds("86400") == 86_400_000

test "a time is a number of seconds within one day" {
  expect read_seconds(each("", "1,5", "-0.0001", "86400.001", "nan", "inf", "1e300")) is none
}

test "what's written reads back" (time: Millis) { expect read_seconds(write_seconds(time)) == time }
