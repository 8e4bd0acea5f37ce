// Builds WAV files for tests.

pub fn chunk(name: Str, contents: [u8]) -> List<u8> {
  concat([name, u32(contents.size).le_bytes(), contents, List.filled(contents.size % 2, u8(0))])
}

pub fn riff(chunks: [u8]) -> List<u8> {
  concat(["RIFF", u32(chunks.size + 4).le_bytes(), "WAVE", chunks])
}

// The contents of a plain 'fmt' chunk.
pub fn plain(code: Int = 1, channels: Int = 1, rate: Int = 8000, bits: Int = 8) -> List<u8> {
  var fields = List<u8>()
  fields.put_le16(u16(code))
  fields.put_le16(u16(channels))
  fields.put_le32(u32(rate))
  fields.put_le32(u32(rate * channels * bits / 8))
  fields.put_le16(u16(channels * bits / 8))
  fields.put_le16(u16(bits))
  fields
}

pub fn wav_file(header: [u8], data: [u8]) -> List<u8> {
  riff(chunk("fmt ", header) + chunk("data", data))
}

// A WAV with 8 samples in each millisecond. Each run is a distance from silence, and how many
// samples in a row have it.
pub fn wav_of_levels(runs: [(Int, Int)]) -> List<u8> {
  wav_file(plain(), runs.flat_map(((level, count)) => List.filled(count, u8(128 - level))))
}
