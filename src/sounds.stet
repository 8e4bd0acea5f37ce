// The sounds of English, and the mouth shapes that show them.

part sound_rules

pub type Shape = rest | closed | open | ajar | wide | round | pucker | teeth | bite | tongue

// How much a viewer would miss a sound, from least to most. When a word is short of frames, the
// sounds with the lowest rank are dropped first. A sound's share of its word's time is its
// `weight`.
pub table Prominence | rank: Int | weight: Weight {
  faint              | 0         | 1
  plain              | 1         | 1
  visible            | 2         | 1
  weak_vowel         | 3         | 2
  lip                | 4         | 1
  vowel              | 5         | 3
  closure            | 6         | 1
}

pub type Weight = Int where 1 <= it <= 3

// The names are ARPAbet's, which pronouncing dictionaries use. A vowel that slides from one shape
// to another ends in its `glide`.
pub table Sound | shape: Shape | glide: Shape? | prominence: Prominence | example: Str {
  m             | :closed      | none          | :closure               | "mat"
  b             | :closed      | none          | :closure               | "bat"
  p             | :closed      | none          | :closure               | "pat"
  aa            | :open        | none          | :vowel                 | "father"
  ae            | :open        | none          | :vowel                 | "cat"
  aw            | :open        | :pucker       | :vowel                 | "cow"
  ay            | :open        | :wide         | :vowel                 | "my"
  ah            | :ajar        | none          | :weak_vowel            | "cup"
  eh            | :ajar        | none          | :vowel                 | "bed"
  ey            | :ajar        | :wide         | :vowel                 | "day"
  hh            | :ajar        | none          | :faint                 | "hat"
  k             | :ajar        | none          | :faint                 | "key"
  g             | :ajar        | none          | :faint                 | "go"
  ng            | :ajar        | none          | :faint                 | "sing"
  iy            | :wide        | none          | :vowel                 | "see"
  ih            | :wide        | none          | :weak_vowel            | "sit"
  y             | :wide        | none          | :plain                 | "yes"
  ao            | :round       | none          | :vowel                 | "saw"
  ow            | :round       | :pucker       | :vowel                 | "go"
  oy            | :round       | :wide         | :vowel                 | "boy"
  er            | :round       | none          | :weak_vowel            | "her"
  uw            | :pucker      | none          | :vowel                 | "too"
  uh            | :pucker      | none          | :vowel                 | "book"
  w             | :pucker      | none          | :lip                   | "we"
  r             | :pucker      | none          | :plain                 | "red"
  t             | :teeth       | none          | :plain                 | "tea"
  d             | :teeth       | none          | :plain                 | "do"
  n             | :teeth       | none          | :plain                 | "no"
  s             | :teeth       | none          | :visible               | "so"
  z             | :teeth       | none          | :visible               | "zoo"
  sh            | :teeth       | none          | :visible               | "she"
  zh            | :teeth       | none          | :visible               | "vision"
  ch            | :teeth       | none          | :visible               | "chin"
  jh            | :teeth       | none          | :visible               | "jam"
  f             | :bite        | none          | :lip                   | "fan"
  v             | :bite        | none          | :lip                   | "van"
  l             | :tongue      | none          | :visible               | "let"
  th            | :tongue      | none          | :visible               | "thin"
  dh            | :tongue      | none          | :visible               | "this"
}

pub Sound is Shown {
  fn text(self) -> Text { @name.upper_ascii() }
}

pub data UnknownSound { name: Text }

// Reads names such as "K AE T", in either case. A dictionary's stress marks, as in AE1, are
// ignored.
pub fn read(names: Str) -> List<Sound> {
  names.words().map(name => {
    bare = if name.last_bytes(1) is "0" | "1" | "2" { name[..name.size - 1] } else { name }
    Sound.from_name(bare.lower_ascii()) else fail UnknownSound { name }
  })
}

pub fn write(sounds: [Sound]) -> Text { sounds.map(sound => "{sound}").join(" ") }

expect read("k AE1  T") == [:k, :ae, :t]
expect read("K A T") fails UnknownSound { name: "A" }

test "what's written reads back" (sounds: List<Sound>) { expect read(write(sounds)) == sounds }
