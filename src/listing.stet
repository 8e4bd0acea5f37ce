// Lists each word's sounds, and those that were dropped. The list is itself a script, so a line
// can be corrected and pasted back.
import unicode
import ./film { Film }
import ./hearing { Loudness }
import ./lips
import ./sounds
import ./timing { write_seconds }

// Names ignore the kind of space within them. So a tab or a form feed is listed as a plain space,
// and a # that would start a comment is followed by a no-break space.
fn listed_name(name: Str) -> Text {
  spaced = unicode.split_where(name, c => c.is_space() and c.is_unsafe_to_print()).join(" ")
  " {spaced}".replace(" # ", " #\u{a0}").trim_start()
}

fn word_lines(shown: Film, loudness: Loudness?) -> List<Text> {
  var listed = List<(Int, Text)>()
  for actor in shown.actors {
    drops = lips.dropped_sounds(actor.mouthed, actor.poses.map(pose => pose.mouth), shown.fps)
    name = listed_name(actor.face.name)
    for at, word in actor.face.words {
      var line = "{write_seconds(word.start)} {write_seconds(word.end)} "

      // With a space on each side, a # would start a comment.
      equals = if word.text == "#" { "=" } else { " =" }
      line += "{name}: {word.text}{equals} {sounds.write(word.sounds)}"

      var remarks = List<Text>()
      if not drops[at].is_empty() { remarks.push("drops {sounds.write(drops[at])}") }
      if loudness is some(measured) and not measured.is_heard(word) { remarks.push("not heard") }
      if not remarks.is_empty() { line += "  # {remarks.join("; ")}" }
      listed.push((word.line, line))
    }
  }

  listed.sorted_by(((number, _)) => number).map(((_, line)) => line)
}

fn stretch_lines(shown: Film, loudness: Loudness) -> List<Text> {
  loudness.unscripted(shown.actors.flat_map(actor => actor.face.words)).map(stretch => {
    times =
      [stretch.first, stretch.last].map(sample => write_seconds(sample * 1000 / loudness.rate()))
    "# {times.join(" ")} heard, but no word"
  })
}

// Given a recording's loudness, this also remarks on the times that don't fit it.
pub fn lines(shown: Film, loudness: Loudness?) -> List<Text> {
  var listed = word_lines(shown, loudness)
  if loudness is some(measured) { listed.append(stretch_lines(shown, measured)) }
  listed
}
