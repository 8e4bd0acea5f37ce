import ./wav_files
import ./script

fn held_sound(recording: Recording) -> List<u8> {
  var svg = List<u8>()
  shown = film.make(script.read("0 1 Mia: hi"), 24)
  write("<svg></svg>\n", shown, recording, bytes => svg.extend(bytes))
  var encoded = ""
  for at, part in svg.utf8_lossy().split_text(`<metadata class="sound">`).list() {
    if at > 0 { encoded += part.cut('<').0 }
  }

  codec.from_base64(encoded) else panic("the pieces should join into one text")
}

test "the picture holds every sample, in any format" (format: wav.Format, values: List<u8>) {
  data = values.flat_map(value => List.filled(format.sample_bytes(), value % 64))
  recording = Recording { format, data }
  expect wav.read(held_sound(recording)) == recording
}

test "no byte is lost between the pieces" {
  size = each(1, 2) * piece_bytes - 44 + each(-2, 0, 2)
  file = wav_files.wav_file(wav_files.plain(bits: 16), List.filled_by(size, at => u8(at % 251)))
  expect held_sound(wav.read(file)) == file
}
