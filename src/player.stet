// What an SVG needs in order to play a recording.
import codec
import ./film { Film }
import ./wav { Recording }

const program: [u8] = embed "player.js"

// XML parsers limit the text in one element, so the sound goes in pieces. Base64 needs no padding
// after a multiple of three bytes.
const piece_bytes = 3 * 256 * 1024

fn sound_piece(bytes: [u8]) -> Text {
  "<metadata class=\"sound\">{codec.base64(bytes)}</metadata>\n"
}

// Writes the film's picture, `svg`, with the sound and the script that plays them at its end.
pub fn write<E>(svg: Str, shown: Film, recording: Recording, add: fn([u8]) fails E) {
  add(svg.strip_suffix("</svg>\n") else panic("a picture ends with its closing tag"))

  header = recording.header()
  opening = recording.data.first_items(piece_bytes - header.size)
  add(sound_piece(header + opening))
  for piece in recording.data[opening.size..].chunks(piece_bytes) { add(sound_piece(piece)) }

  add("<script><![CDATA[\n")
  add(program)
  add("\nstartPlayer({shown.fps}, {shown.seconds})\n]]></script>\n</svg>\n")
}
