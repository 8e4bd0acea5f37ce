fn raised(text: Str) -> Text {
  track = brows(script.read(text)[0].words, 4, 20)
  track.map(pose => if pose == :raised { "^" } else { "-" }).join("")
}

test "the brows go up at the start of a turn" {
  expect raised("0 0.5 Mia: so\n1.9 2 it\n3.5 4 goes") == "^^^-----------^^^---"
}

test "the brows go up for a question, an exclamation or a starred word" {
  expect raised("0 0.5 Mia: is\n1.5 2 {each("it?", "it!”", "*it*.")}") == "^^^---^^^-----------"
  expect raised("0 0.5 Mia: is\n1.5 2 it.") == "^^^-----------------"
}

test "a times sign doesn't raise the brows" {
  expect raised("0 0.5 Mia: is\n1.5 2 {each("2*3", "*")} = T") == "^^^-----------------"
}

test "a face keeps blinking, and its eyes never stay shut" (place: u8, fps: Fps) {
  runs = blinks(place, fps, 60 * fps).chunks_by(eyes => eyes == :open)
  var count = 0
  for run in runs {
    expect run.size <= if run[0] == :open { 5 * fps } else { max(fps / 4, 1) }
    if run.has(:shut) { count += 1 }
  }

  expect 10 <= count <= 30
}

test "faces don't blink in step" { expect blinks(0, 24, 240) != blinks(1, 24, 240) }

test "the eyes stay open for at least two seconds between blinks" (place: u8, fps: Fps) {
  runs = blinks(place, fps, 60 * fps).chunks_by(eyes => eyes == :open)
  expect runs[1..runs.size - 1].all(run => run[0] != :open or run.size >= 2 * fps)
}

test "a turn starts after exactly a second and a half of silence" {
  expect raised("0 0.5 Mia: so\n2 2.5 it") == "^^^-----^^^---------"
  expect raised("0 0.5 Mia: so\n1.999 2.5 it") == "^^^-----------------"
}

test "a blink rounds an exact half frame up" {
  expect blinks(0, 18, 180).chunks_by(eyes => eyes == :open)[1] == [:half, :shut, :shut, :half]
  expect blinks(0, 30, 300).chunks_by(eyes => eyes == :open)[1]
    == [:half, :shut, :shut, :shut, :half]
}
