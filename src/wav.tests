import codec
import ./wav_files { chunk, plain, riff, wav_file }

fn hex(digits: Str) -> List<u8> { codec.from_hex(digits) else panic("these are hex digits") }

fn extended(header: [u8]) -> List<u8> {
  guid = concat([header[..2], hex("000000001000800000aa00389b71")])
  concat([hex("feff"), header[2..], hex("1600"), header[14..], hex("00000000"), guid])
}

test "every format is read whole, with either header and among other chunks" (
  format: Format,
  values: List<u8>,
  other: List<u8>,
) {
  // With its bytes under 64, a float is finite.
  data = values.flat_map(value => List.filled(format.sample_bytes(), value % 64))
  header = plain(format.encoding.code, format.channels, format.rate, format.encoding.bits)
  needed = [chunk("fmt ", each(header, header + [0, 0], extended(header))), chunk("data", data)]
  first = each(0, 1)
  note = chunk("note", other)
  expect read(riff(concat([note, needed[first], note, needed[1 - first], note])))
    == Recording { format, data }
}

test "a length is rounded up to the millisecond" {
  (samples, length) = each((0, 0), (1, 1), (441, 10), (442, 11))
  expect read(wav_file(plain(rate: 44_100), List.filled(samples, u8(9)))).length() == length
}

test "any other format is refused" {
  (header, problem) = each(
    (plain(code: 7), Problem.compressed),
    (extended(plain(code: 6)), Problem.compressed),
    (extended(plain())[..39] + [0], Problem.compressed),
    (plain(bits: 12), Problem.bad_bits(12)),
    (plain(code: 3, bits: 16), Problem.bad_bits(16)),
    (plain(code: 3, bits: 64), Problem.bad_bits(64)),
    (plain(channels: 0), Problem.bad_channels(0)),
    (plain(channels: 3), Problem.bad_channels(3)),
    (plain(rate: 7999), Problem.bad_rate(7999)),
    (plain(rate: 192_001), Problem.bad_rate(192_001)),
    (copy plain()[..15], Problem.bad_format),
    (copy extended(plain())[..39], Problem.bad_format),
    (plain()[..14] + [16, 0], Problem.bad_format),
  )
  expect problem_with(wav_file(header, [])) == problem
}

fn problem_with(file: [u8]) -> Problem? {
  _ = read(file) catch problem { return problem }
  none
}

test "a file that's cut short anywhere is refused" {
  file = riff(concat([chunk("fmt ", plain()), chunk("data", "abcd"), chunk("note", "ab")]))
  for size in 4..file.size { expect problem_with(file[..size]) == :cut_short }
  expect problem_with(riff(file[12..46])) == :cut_short
  expect problem_with(wav_file(plain(channels: 2), "abc")) == :cut_short
}

test "a file that isn't a WAV, or lacks a part of one, is refused" {
  expect problem_with(each("", "ID3 and so on", "RIFF....AVI ", "RF64....WAVE")) == :not_wav
  expect problem_with(riff(chunk("data", "ab"))) == :missing_chunk("fmt")
  expect problem_with(riff(chunk("fmt ", plain()))) == :missing_chunk("data")
}

test "a float has to be finite" {
  value = hex(each("0000807f", "000080ff", "0000c07f"))
  expect problem_with(wav_file(plain(code: 3, bits: 32), hex("00000040") + value)) == :not_finite
}

test "a file with more sound than its header gives is refused" {
  file = wav_file(plain(), "ab")
  expect problem_with(file + file) == :repeated_chunk("RIFF")
  expect problem_with(riff(file[12..] + chunk("data", "cd"))) == :repeated_chunk("data")
  expect problem_with(file + hex("00000000000000008182")) == :stray_bytes
}

test "the last padding may be missing, and zeros or a tag may follow" {
  file = riff(chunk("fmt ", plain()) + chunk("data", "abc")[..11])
  ending = each("", "\u{0}\u{0}\u{0}", "\u{0}TAGa title", "\u{0}ID3\u{4}")
  expect read(concat([file, ending])).data == "abc".bytes
}

type Tag = version1 | version2(size: u16, has_footer: Bool)

// Its text is made to look like another tag, or a second take.
fn Tag.bytes(self) -> List<u8> {
  text = "+TAG ID3 RIFF....WAVEdata"
  match self {
    :version1 => concat(["TAG", text.repeat(5)])
    :version2(size, has_footer) => {
      fields: List<u8> = [
        4,
        0,
        if has_footer { 0x10 } else { 0 },
        0,
        u8(size / 16_384),
        u8(size / 128 % 128),
        u8(size % 128),
      ]
      tag = concat(["ID3", fields, text.repeat(size / text.size + 1)[..size]])
      if has_footer { concat([tag, "3DI", fields]) } else { tag }
    }
  }
}

type Addition = tag(Tag) | zeros(u8) | second_take(List<u8>) | bare_sample | data_chunk | note

fn Addition.bytes(self) -> List<u8> {
  match self {
    :tag(tag) => tag.bytes()
    :zeros(count) => List.filled(count, u8(0))
    :second_take(data) => wav_file(plain(), data)
    :bare_sample => [0x80]
    :data_chunk => chunk("data", "cd")
    :note => chunk("note", "")
  }
}

test "after a tag, zeros and other tags are read past, and anything else is refused" (
  data: List<u8>,
  tag: Tag,
  additions: List<Addition>,
) {
  var file = wav_file(plain(), data), is_harmless = true
  for addition in [Addition.tag(tag)] + additions {
    file += addition.bytes()
    is_harmless = is_harmless and addition is :tag(_) | :zeros(_)
    if is_harmless {
      expect read(file).data == data
    } else {
      expect problem_with(file) == :stray_bytes
    }
  }
}

// These bytes could also be read as an unofficial "enhanced" tag of 227, before a plain one.
test "a title that begins with a plus sign hides no sound between two tags" {
  tag = Tag.version1.bytes()
  file = concat([wav_file(plain(), "ab"), tag, List.filled(99, u8(0x80)), tag])
  expect problem_with(file) == :stray_bytes
}

test "a tag that's cut short doesn't hide a second take" {
  tag = each(Tag.version1, Tag.version2(200, false)).bytes()
  second = wav_file(plain(), "c".repeat(each(2, 300)))  // The tag has room for the shorter one.
  for size in 3..70 {
    expect problem_with(concat([wav_file(plain(), "ab"), tag[..size], second]))
      is some(:cut_short | :stray_bytes)
  }
}

test "a chunk that holds a tag may follow the size that the header gives" (size: u16) {
  added = chunk(each("ID3 ", "id3 "), Tag.version2(size, false).bytes())
  expect read(wav_file(plain(), "ab") + added).data == "ab".bytes
}

test "a damaged file is refused, or gives bytes that were in it" (changes: List<(u8, u8)>) {
  var file = wav_file(extended(plain(bits: 16)), "abcdefgh")
  for (at, byte) in changes { file[at % file.size] = byte }
  recording = read(file) catch _ { return }
  expect file.contains(recording.data)
}

test "a level is the distance from silence, on the channel where that's furthest" {
  (header, data, levels) = each(
    (plain(bits: 8), "80 7f ff 00", [0.0, 1.0, 127.0, 128.0]),
    (plain(bits: 16), "8000 ffff ff7f 0080", [128.0, 1.0, 32767.0, 32768.0]),
    (plain(bits: 24), "008000 ffffff ffff7f 000080", [32768.0, 1.0, 8388607.0, 8388608.0]),
    (
      plain(bits: 32),
      "01020000 ffffffff ffffff7f 00000080",
      [513.0, 1.0, 2147483647.0, 2147483648.0],
    ),
    (plain(code: 3, bits: 32), "00000080 0000003f 000080bf 00004040", [0.0, 0.5, 1.0, 3.0]),
    (plain(channels: 2), "8080 8381 817d 7b85", [0.0, 3.0, 3.0, 5.0]),
    (plain(channels: 2, bits: 16), "00000000 0300ffff 0100fdff 00000001", [0.0, 3.0, 3.0, 256.0]),
  )
  recording = read(wav_file(header, hex(data.replace(" ", ""))))
  for sample, level in levels { expect recording.level(sample) == level }
}
