// Writes the sheet, which is a CSV file with a row for each face on each frame.
import csv
import ./captions
import ./film { Film }
import ./script { Face }
import ./timing

fn is_ascii(face: Face) -> Bool {
  face.name.is_ascii() and face.words.all(word => word.text.is_ascii())
}

pub fn write<E>(shown: Film, add: fn([u8]) fails E) {
  var writer = csv.Writer.for_people(',', line_ending: :lf)

  // Without a byte-order mark, Excel garbles a name such as Zoë.
  if shown.actors.any(actor => not is_ascii(actor.face)) { add("\u{feff}") }
  writer.write_row(["frame", "seconds", "face", "mouth", "eyes", "brows", "gaze", "word"])
  spoken = shown.actors.map(actor => captions.spoken(actor.face.words, shown.fps, shown.frames()))
  for frame in 0..shown.frames() {
    // This rounds up, so that a player that's paused at this time shows this frame.
    seconds = timing.write_seconds((frame * 1000).ceil_div(shown.fps))
    for place, actor in shown.actors {
      pose = actor.poses[frame]
      writer.write_row([
        "{frame}",
        seconds,
        actor.face.name,
        pose.mouth.name,
        pose.eyes.name,
        pose.brows.name,
        pose.gaze.name,
        if spoken[place][frame] is some(at) { actor.face.words[at].text } else { "" },
      ])
    }

    add(writer.take_text())
  }
}
