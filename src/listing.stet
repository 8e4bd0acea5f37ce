// Lists each word's sounds, and those that were dropped. The list is itself a script, so a line
// can be corrected and pasted back.
import ./film { Film }
import ./lips
import ./sounds
import ./timing { write_seconds }

pub fn lines(shown: Film) -> List<Text> {
  var listed = List<(Int, Text)>()
  for actor in shown.actors {
    drops = lips.dropped_sounds(actor.face, actor.poses.map(pose => pose.mouth), shown.fps)
    for at, word in actor.face.words {
      var line = "{write_seconds(word.start)} {write_seconds(word.end)} "
      line += "{actor.face.name}: {word.text} = {sounds.write(word.sounds)}"
      if not drops[at].is_empty() { line += "  # drops {sounds.write(drops[at])}" }
      listed.push((word.line, line))
    }
  }

  listed.sorted_by(((number, _)) => number).map(((_, line)) => line)
}
