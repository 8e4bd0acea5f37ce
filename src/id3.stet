// Reads past the ID3 tags, with a title and the like, that some programs add at a recording's end.

const v1_tag_bytes = 128
const v2_header_bytes = 10

type Version = v1 | v2

// With a space after it, ID3 is the name of an ordinary chunk of a WAV.
fn version_at_start(bytes: [u8]) -> Version? {
  if bytes.starts_with("TAG") { return :v1 }
  if bytes.starts_with("ID3") and not bytes.starts_with("ID3 ") { return :v2 }
  none
}

pub fn starts_with_tag(bytes: [u8]) -> Bool { version_at_start(bytes) is not none }

fn v2_tag_bytes(header: [u8]) -> Int {
  var contents = 0
  for byte in header[6..] { contents = contents * 128 + byte }

  // From ID3v2.4, a flag says that the header is repeated as a footer.
  has_footer = header[3] >= 4 and (header[5] & 0x10) != 0
  header.size + contents + if has_footer { header.size } else { 0 }
}

// What's left after the whole tags and the zeros. The bytes end within anything that's partial.
pub type Leftover =
  | nothing
  | other_bytes
  | partial_v1_tag([u8])
  | partial_v2_header
  | partial_v2_tag

pub fn skip_tags(bytes: [u8]) -> Leftover {
  var rest = bytes
  while rest.find_where(byte => byte != 0) is some(start) {
    rest = rest[start..]
    version = version_at_start(rest) else return :other_bytes
    rest = match version {
      :v1 => rest.slice(v1_tag_bytes, rest.size) else return :partial_v1_tag(rest)
      :v2 => {
        header = rest.slice(0, v2_header_bytes) else return :partial_v2_header
        rest.slice(v2_tag_bytes(header), rest.size) else return :partial_v2_tag
      }
    }
  }

  :nothing
}
