// Lists each word's sounds, and those that were dropped. The list is itself a script, so a line
// can be corrected and pasted back.
import ./film { Film }
import ./lips
import ./sounds
import ./timing { write_seconds }

pub fn lines(shown: Film) -> List<Text> {
  var listed = List<(Int, Text)>()
  for actor in shown.actors {
    track = actor.poses.map(pose => pose.mouth)
    for word in actor.face.words {
      var line = "{write_seconds(word.start)} {write_seconds(word.end)} "
      line += "{actor.face.name}: {word.text} = {sounds.write(word.sounds)}"
      dropped = lips.dropped_sounds(word, track, shown.fps)
      if not dropped.is_empty() { line += "  # drops {sounds.write(dropped)}" }
      listed.push((word.line, line))
    }
  }

  listed.sorted_by(((number, _)) => number).map(((_, line)) => line)
}
