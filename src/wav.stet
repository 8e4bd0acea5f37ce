// Reads a recording from an uncompressed WAV file.
import cursor
import ./id3
import ./timing { Millis }

// A WAV gives its size in 32 bits, which don't count its first eight bytes.
pub const max_file_bytes = 0xffff_ffff + 8

const max_seconds = 24 * 60 * 60

// `code` is the header's number for integers or for floats.
pub table Encoding | code: u16 | bits: Width {
  unsigned8        | 1         | 8
  signed16         | 1         | 16
  signed24         | 1         | 24
  signed32         | 1         | 32
  float32          | 3         | 32
}

pub type Width = Int where 8 <= it <= 32
pub type Channels = Int where 1 <= it <= 2

// Samples in each second.
pub type Rate = Int where 8000 <= it <= 192_000

pub data Format { encoding: Encoding, channels: Channels, rate: Rate }

// A sample has a value for each channel.
pub fn Format.sample_bytes(self) -> Size { @encoding.bits / 8 * @channels }

// `data` has the samples just as the file did.
pub data Recording { format: Format, data: List<u8> }
  where data.size / format.sample_bytes() <= max_seconds * format.rate

pub fn Recording.sample_count(self) -> Size { @data.size / @format.sample_bytes() }

// This is rounded up.
pub fn Recording.length(self) -> Millis {
  claim (result - 1) * @format.rate < @sample_count() * 1000 <= result * @format.rate

  (@sample_count() * 1000).ceil_div(@format.rate)
}

pub type Problem =
  | not_wav
  | too_large
  | cut_short
  | stray_bytes
  | missing_chunk(Text)
  | repeated_chunk(Text)
  | bad_format
  | compressed
  | bad_bits(Int)
  | bad_channels(Int)
  | bad_rate(Int)
  | not_finite
  | too_long

pub fn Problem.message(self) -> Text {
  match self {
    :not_wav => "it doesn't begin with RIFF and WAVE"
    :too_large => "it's over the 4 GiB that its header can describe"
    :cut_short => "it's cut short"
    :stray_bytes => "its header leaves out some of its bytes, which may be sound"
    :missing_chunk(name) => "it has no '{name}' chunk"
    :repeated_chunk(name) => "it has more than one '{name}' chunk"
    :bad_format => "its 'fmt' chunk is damaged"
    :compressed => "its sound is compressed, or isn't plain integers or floats"
    :bad_bits(bits) =>
      "its samples have {bits} bits, where integers need 8, 16, 24 or 32, and floats 32"
    :bad_channels(count) => "it has {count} channels, and has to be mono or stereo"
    :bad_rate(rate) => "it has {rate.with_commas()} samples a second, and needs 8,000 to 192,000"
    :not_finite => "it has a sample that's infinite or not a number"
    :too_long => "it's longer than 24 hours"
  }
}

const extensible = 0xfffe

// An extensible header names its encoding by a GUID, which is a plain header's code and then this.
const guid_ending: [u8] = [0, 0, 0, 0, 0x10, 0, 0x80, 0, 0, 0xaa, 0, 0x38, 0x9b, 0x71]

fn read_code(chunk: [u8]) -> u16 {
  code = chunk.le16(0) else fail Problem.bad_format
  if code != extensible { return code }
  (some(inner), some(ending)) = (chunk.le16(24), chunk.slice(26, 40)) else fail Problem.bad_format
  if ending != guid_ending { fail Problem.compressed }
  inner
}

fn read_format(chunk: [u8]) -> Format {
  code = read_code(chunk)
  if not Encoding.all.any(known => known.code == code) { fail Problem.compressed }
  fields = (chunk.le16(2), chunk.le32(4), chunk.le16(12), chunk.le16(14))
  (some(channels), some(rate), some(sample_bytes), some(bits)) = fields else fail Problem.bad_format
  encoding = Encoding.all.first_where(known => known.code == code and known.bits == bits)
  format = Format {
    encoding: encoding else fail Problem.bad_bits(bits),
    channels: Channels.of(channels) else fail Problem.bad_channels(channels),
    rate: Rate.of(rate) else fail Problem.bad_rate(rate),
  }

  if sample_bytes != format.sample_bytes() { fail Problem.bad_format }
  format
}

// `start` and `end` say where in the file its contents are.
type Chunk { name: Text, start: Size, end: Size }

// Returns the chunks, and the rest of the file from its first ID3 tag on, if it has one. This goes
// on past the size that the header gives, so that no sound is missed.
fn read_chunks(file: [u8]) -> (List<Chunk>, [u8]) {
  if not file.starts_with("RIFF") { fail Problem.not_wav }
  var reader = cursor.new(file), chunks = List<Chunk>()
  _ = reader.bytes(4)
  stated_size = 8 + Int(reader.le32())
  if reader.bytes(4) != "WAVE".bytes { fail Problem.not_wav }
  if file.size < stated_size { fail Problem.cut_short }

  while reader.rest.any(byte => byte != 0) {
    if id3.starts_with_tag(reader.rest) and reader.position() >= stated_size {
      return (chunks, reader.rest)
    }

    name = reader.bytes(4).utf8_lossy()
    if not name.bytes.all(byte => byte is ' '..='~') { fail Problem.stray_bytes }
    size = reader.le32()
    start = reader.position()
    _ = reader.bytes(size)
    chunks.push(Chunk { name: name.trim_end(), start, end: reader.position() })
    if size % 2 == 1 and not reader.is_at_end() { _ = reader.u8() }
  }

  (chunks, [])
}

// If two WAV files were joined end to end, the second one's sound would be lost unnoticed. So
// this refuses whatever could be a second take, or could hide one.
fn refuse_second_take(chunks: [Chunk], from_first_tag: [u8]) {
  match id3.skip_tags(from_first_tag) {
    :nothing | :partial_v2_header => {}
    :other_bytes => fail Problem.stray_bytes
    :partial_v1_tag(text) => if text.contains("RIFF") { fail Problem.cut_short }
    :partial_v2_tag => fail Problem.cut_short
  }

  // With no tag before it, a second file reads as one more chunk.
  if chunks.any(chunk => chunk.name == "RIFF") { fail Problem.repeated_chunk("RIFF") }
}

fn only_chunk(chunks: [Chunk], name: Str) -> Chunk {
  match chunks.filter(chunk => chunk.name == name) {
    [] => fail Problem.missing_chunk(name)
    [chunk] => chunk
    else => fail Problem.repeated_chunk(name)
  }
}

// This keeps the file's own bytes, since there may be gigabytes of them.
pub fn read(take file: List<u8>) -> Recording {
  (chunks, from_first_tag) = read_chunks(file) catch cursor.Error(_) { fail Problem.cut_short }
  refuse_second_take(chunks, from_first_tag)
  header = only_chunk(chunks, "fmt")
  format = read_format(file[header.start..header.end])
  samples = only_chunk(chunks, "data")
  file.truncate(samples.end)
  file.remove_range(0, samples.start)

  if file.size % format.sample_bytes() != 0 { fail Problem.cut_short }
  if file.size / format.sample_bytes() > max_seconds * format.rate { fail Problem.too_long }
  if format.encoding == :float32 {
    for at in 0..file.size by 4 {
      if not float_at(file, at).is_finite() { fail Problem.not_finite }
    }
  }

  Recording { format, data: file }
}

fn float_at(data: [u8], at: Size) -> F32 {
  F32.from_bits(data.le32(at) else panic("a recording has only whole samples"))
}

// How far the value that starts at this byte is from silence. An F64 holds every one exactly.
fn Recording.level_at(self, at: Size) -> F64 {
  match @format.encoding {
    :unsigned8 => F64(Int(@data[at]) - 128).abs()
    :signed16 => F64(signed(@data[at..at + 2])).abs()
    :signed24 => F64(signed(@data[at..at + 3])).abs()
    :signed32 => F64(signed(@data[at..at + 4])).abs()
    :float32 => F64(float_at(@data, at)).abs()
  }
}

// The last byte is the highest, and has the sign.
fn signed(bytes: [u8]) -> Int {
  var value = Int(i8.wrap(bytes[bytes.size - 1]))
  for at in reverse 0..bytes.size - 1 { value = value * 256 + bytes[at] }
  value
}

// How far this sample is from silence, on the channel where it's furthest.
pub fn Recording.level(self, sample: Size) -> F64 {
  at = sample * @format.sample_bytes()
  if @format.channels == 1 { return @level_at(at) }
  max(@level_at(at), @level_at(at + @format.encoding.bits / 8))
}

// With this before them, the samples make a WAV of the plainest kind, for a browser to play.
pub fn Recording.header(self) -> List<u8> {
  concat([
    "RIFF",
    u32(36 + @data.size).le_bytes(),
    "WAVEfmt ",
    u32(16).le_bytes(),
    @format.encoding.code.le_bytes(),
    u16(@format.channels).le_bytes(),
    u32(@format.rate).le_bytes(),
    u32(@format.rate * @format.sample_bytes()).le_bytes(),
    u16(@format.sample_bytes()).le_bytes(),
    u16(@format.encoding.bits).le_bytes(),
    "data",
    u32(@data.size).le_bytes(),
  ])
}
