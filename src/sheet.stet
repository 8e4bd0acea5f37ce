// Writes the sheet, which is a CSV file with a row for each face on each frame.
import csv
import ./film { Film }
import ./timing

pub fn write<E>(shown: Film, add: fn([u8]) fails E) {
  var writer = csv.Writer.for_people(',', line_ending: :lf)

  // Without a byte-order mark, Excel garbles a name such as Zoë.
  if shown.actors.any(actor => not actor.face.name.is_ascii()) { add("\u{feff}") }
  writer.write_row(["frame", "seconds", "face", "mouth", "eyes", "brows", "gaze"])
  for frame in 0..shown.frames() {
    seconds = timing.write_seconds(frame * 1000 / shown.fps)
    for actor in shown.actors {
      pose = actor.poses[frame]
      writer.write_row([
        "{frame}",
        seconds,
        actor.face.name,
        pose.mouth.name,
        pose.eyes.name,
        pose.brows.name,
        pose.gaze.name,
      ])
    }

    add(writer.take_text())
  }
}
