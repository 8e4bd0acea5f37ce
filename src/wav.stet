// Reads a recording from an uncompressed WAV file.
import cursor
import ./timing { Millis }

// A WAV gives its size in 32 bits, which don't count its first eight bytes.
pub const max_file_bytes = 0xffff_ffff + 8

const max_seconds = 24 * 60 * 60

// `tag` is the header's number for integers or for floats.
pub table Encoding | tag: u16 | bits: Width {
  unsigned8        | 1        | 8
  signed16         | 1        | 16
  signed24         | 1        | 24
  signed32         | 1        | 32
  float32          | 3        | 32
}

pub type Width = Int where 8 <= it <= 32
pub type Channels = Int where 1 <= it <= 2

// Samples in each second.
pub type Rate = Int where 8000 <= it <= 192_000

pub data Format { encoding: Encoding, channels: Channels, rate: Rate }

// A sample has a value for each channel.
pub fn Format.sample_bytes(self) -> Size { @encoding.bits / 8 * @channels }

// `data` has the samples just as the file did.
pub data Recording { format: Format, data: List<u8> }
  where data.size / format.sample_bytes() <= max_seconds * format.rate

pub fn Recording.sample_count(self) -> Size { @data.size / @format.sample_bytes() }

// This is rounded up.
pub fn Recording.length(self) -> Millis {
  claim (result - 1) * @format.rate < @sample_count() * 1000 <= result * @format.rate

  (@sample_count() * 1000).ceil_div(@format.rate)
}

pub type Problem =
  | not_wav
  | too_large
  | cut_short
  | stray_bytes
  | missing_chunk(Text)
  | repeated_chunk(Text)
  | bad_format
  | compressed
  | bad_bits(Int)
  | bad_channels(Int)
  | bad_rate(Int)
  | not_finite
  | too_long

pub fn Problem.message(self) -> Text {
  match self {
    :not_wav => "it doesn't begin with RIFF and WAVE"
    :too_large => "it's over the 4 GiB that its header can describe"
    :cut_short => "it's cut short"
    :stray_bytes => "its header leaves out some of its bytes, which may be sound"
    :missing_chunk(name) => "it has no '{name}' chunk"
    :repeated_chunk(name) => "it has more than one '{name}' chunk"
    :bad_format => "its 'fmt' chunk is damaged"
    :compressed => "its sound is compressed, or isn't plain integers or floats"
    :bad_bits(bits) =>
      "its samples have {bits} bits, where integers need 8, 16, 24 or 32, and floats 32"
    :bad_channels(count) => "it has {count} channels, and has to be mono or stereo"
    :bad_rate(rate) => "it has {rate.with_commas()} samples a second, and needs 8,000 to 192,000"
    :not_finite => "it has a sample that's infinite or not a number"
    :too_long => "it's longer than 24 hours"
  }
}

const extensible = 0xfffe

// An extensible header names its encoding by a GUID, which is a plain header's tag and then this.
const guid_ending: [u8] = [0, 0, 0, 0, 0x10, 0, 0x80, 0, 0, 0xaa, 0, 0x38, 0x9b, 0x71]

fn read_tag(chunk: [u8]) -> u16 {
  tag = chunk.le16(0) else fail Problem.bad_format
  if tag != extensible { return tag }
  (some(inner), some(ending)) = (chunk.le16(24), chunk.slice(26, 40)) else fail Problem.bad_format
  if ending != guid_ending { fail Problem.compressed }
  inner
}

fn read_format(chunk: [u8]) -> Format {
  tag = read_tag(chunk)
  if not Encoding.all.any(known => known.tag == tag) { fail Problem.compressed }
  fields = (chunk.le16(2), chunk.le32(4), chunk.le16(12), chunk.le16(14))
  (some(channels), some(rate), some(sample_bytes), some(bits)) = fields else fail Problem.bad_format
  encoding = Encoding.all.first_where(known => known.tag == tag and known.bits == bits)
  format = Format {
    encoding: encoding else fail Problem.bad_bits(bits),
    channels: Channels.of(channels) else fail Problem.bad_channels(channels),
    rate: Rate.of(rate) else fail Problem.bad_rate(rate),
  }

  if sample_bytes != format.sample_bytes() { fail Problem.bad_format }
  format
}

const id3v1_bytes = 128
const id3v2_header_bytes = 10

// With a space after it, ID3 is the name of an ordinary chunk.
fn starts_with_id3(bytes: [u8]) -> Bool {
  bytes.starts_with("TAG") or bytes.starts_with("ID3") and not bytes.starts_with("ID3 ")
}

// The file may end within the tag, unless another WAV begins there.
fn id3v1_size(bytes: [u8]) -> Int {
  if bytes.size < id3v1_bytes and not bytes.contains("RIFF") { bytes.size } else { id3v1_bytes }
}

// The size that the tag's header gives, unless the file ends within that header.
fn id3v2_size(bytes: [u8]) -> Int {
  header = bytes.slice(0, id3v2_header_bytes) else return bytes.size
  var contents = 0
  for byte in header[6..] { contents = contents * 128 + byte }

  // From version 4, a flag says that the header is repeated as a footer.
  has_footer = header[3] >= 4 and (header[5] & 0x10) != 0
  header.size + contents + if has_footer { header.size } else { 0 }
}

// From its first ID3 tag on, a file may have only tags and zeros. Anything else could be sound.
fn refuse_all_but_id3(ending: [u8]) {
  var rest = ending
  while rest.find_where(byte => byte != 0) is some(start) {
    rest = rest[start..]
    if not starts_with_id3(rest) { fail Problem.stray_bytes }
    size = if rest.starts_with("TAG") { id3v1_size(rest) } else { id3v2_size(rest) }
    if size > rest.size { fail Problem.cut_short }
    rest = rest[size..]
  }
}

// `start` and `end` say where in the file its contents are.
type Chunk { name: Text, start: Size, end: Size }

// This goes on to the end of the file, whatever the header says, so that no sound is missed.
fn read_chunks(file: [u8]) -> List<Chunk> {
  if not file.starts_with("RIFF") { fail Problem.not_wav }
  var reader = cursor.new(file), chunks = List<Chunk>()
  _ = reader.bytes(4)
  stated_size = 8 + Int(reader.le32())
  if reader.bytes(4) != "WAVE".bytes { fail Problem.not_wav }
  if file.size < stated_size { fail Problem.cut_short }

  while reader.rest.any(byte => byte != 0) {
    if starts_with_id3(reader.rest) and reader.position() >= stated_size {
      refuse_all_but_id3(reader.rest)
      break
    }

    name = reader.bytes(4).utf8_lossy()
    if not name.bytes.all(byte => byte is ' '..='~') { fail Problem.stray_bytes }
    size = reader.le32()
    start = reader.position()
    _ = reader.bytes(size)
    chunks.push(Chunk { name: name.trim_end(), start, end: reader.position() })
    if size % 2 == 1 and not reader.is_at_end() { _ = reader.u8() }
  }

  chunks
}

fn only_chunk(chunks: [Chunk], name: Str) -> Chunk {
  match chunks.filter(chunk => chunk.name == name) {
    [] => fail Problem.missing_chunk(name)
    [chunk] => chunk
    else => fail Problem.repeated_chunk(name)
  }
}

// This keeps the file's own bytes, since there may be gigabytes of them.
pub fn read(take file: List<u8>) -> Recording {
  chunks = read_chunks(file) catch cursor.Error(_) { fail Problem.cut_short }
  if chunks.any(chunk => chunk.name == "RIFF") { fail Problem.repeated_chunk("RIFF") }
  header = only_chunk(chunks, "fmt")
  format = read_format(file[header.start..header.end])
  samples = only_chunk(chunks, "data")
  file.truncate(samples.end)
  file.remove_range(0, samples.start)

  if file.size % format.sample_bytes() != 0 { fail Problem.cut_short }
  if file.size / format.sample_bytes() > max_seconds * format.rate { fail Problem.too_long }
  if format.encoding == :float32 {
    for at in 0..file.size by 4 {
      if not float_at(file, at).is_finite() { fail Problem.not_finite }
    }
  }

  Recording { format, data: file }
}

fn float_at(data: [u8], at: Size) -> F32 {
  F32.from_bits(data.le32(at) else panic("a recording has only whole samples"))
}

// How far the value that starts at this byte is from silence. An F64 holds every one exactly.
fn Recording.level_at(self, at: Size) -> F64 {
  match @format.encoding {
    :unsigned8 => F64(Int(@data[at]) - 128).abs()
    :signed16 => F64(signed(@data[at..at + 2])).abs()
    :signed24 => F64(signed(@data[at..at + 3])).abs()
    :signed32 => F64(signed(@data[at..at + 4])).abs()
    :float32 => F64(float_at(@data, at)).abs()
  }
}

// The last byte is the highest, and has the sign.
fn signed(bytes: [u8]) -> Int {
  var value = Int(i8.wrap(bytes[bytes.size - 1]))
  for at in reverse 0..bytes.size - 1 { value = value * 256 + bytes[at] }
  value
}

// How far this sample is from silence, on the channel where it's furthest.
pub fn Recording.level(self, sample: Size) -> F64 {
  at = sample * @format.sample_bytes()
  if @format.channels == 1 { return @level_at(at) }
  max(@level_at(at), @level_at(at + @format.encoding.bits / 8))
}

// With this before them, the samples make a WAV of the plainest kind, for a browser to play.
pub fn Recording.header(self) -> List<u8> {
  concat([
    "RIFF",
    u32(36 + @data.size).le_bytes(),
    "WAVEfmt ",
    u32(16).le_bytes(),
    @format.encoding.tag.le_bytes(),
    u16(@format.channels).le_bytes(),
    u32(@format.rate).le_bytes(),
    u32(@format.rate * @format.sample_bytes()).le_bytes(),
    u16(@format.sample_bytes()).le_bytes(),
    u16(@format.encoding.bits).le_bytes(),
    "data",
    u32(@data.size).le_bytes(),
  ])
}
