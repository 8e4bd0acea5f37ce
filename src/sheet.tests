type Place = Int where 0 <= it <= 2
type Hundredths = Int where 0 <= it <= 60
type Word = maybe | five | who | thanks | hello
type Talk = List<(Place, Hundredths, Hundredths, Word)> where 1 <= it.size <= 8

fn script_of(talk: Talk) -> Text {
  var text = "cast F0, F1, F2\n", ends = [0, 0, 0]
  for (place, gap, length, word) in talk {
    start = ends[place] + gap * 10
    ends[place] = start + length * 10 + 1
    text += "{timing.write_seconds(start)} {timing.write_seconds(ends[place])} F{place}: {word}\n"
  }

  text
}

test "the sheet has each face's pose and word once on every frame" (talk: Talk, fps: timing.Fps) {
  shown = film.make(script.read(script_of(talk)), fps)
  var written = List<u8>()
  write(shown, bytes => written.extend(bytes))
  rows = written.utf8_lossy().lines()[1..].map(line => line.split(',').list().map(cell => "{cell}"))
  expect rows.size == shown.seconds * fps * 3

  for at, row in rows {
    frame = at / 3
    actor = shown.actors[at % 3]
    pose = actor.poses[frame]
    middle = frame * 1000 + 500
    word = actor.face.words.first_where(each => each.start * fps < middle <= each.end * fps)
    expect row[0] == "{frame}" and row[2] == "F{at % 3}"
    expect timing.read_seconds(row[1]) is some(time) and time * fps / 1000 == frame
    expect row[3..].join(" ")
      == "{pose.mouth} {pose.eyes} {pose.brows} {pose.gaze} {word?.text else ""}"
  }
}

test "a recording changes no pose, and adds frames in which the faces only blink" (
  talk: Talk,
  fps: timing.Fps,
  length: u16,
) {
  faces = script.read(script_of(talk))
  silent = film.make(faces, fps)
  longer = film.make(faces, fps, at_least: length)
  for place, actor in longer.actors {
    expect actor.poses[..silent.frames()] == silent.actors[place].poses
    added = actor.poses[silent.frames()..]
    expect added.all(pose => pose.mouth == :rest and pose.brows == :level and pose.gaze == :ahead)
    expect added.size < 6 * fps or added.last_items(6 * fps).any(pose => pose.eyes == :shut)
  }
}
