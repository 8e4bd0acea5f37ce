// Fits a line of text into the room that it has. The viewer chooses the font, so widths are only
// estimates. Those of letters are in hundredths of the font's size.
import markup
import unicode

pub type Weight = normal | bold

// A balloon's words are fitted to it in three steps:
// 1. captions.stet gives it as many as make `balloon_columns`, counted as a terminal would.
// 2. Those columns decide the font's `usual_size`. That's 19 for a full balloon, whose words then
//    take 251 of the picture's units if each letter is 0.6 of the size wide.
// 3. If the letters' own widths come to more than `balloon_room` units, the font shrinks further.
pub const balloon_columns = 22

// The outline that art.balloon draws is 268 units wide, so this leaves 6 on each side.
pub const balloon_room = 256

const largest_size = 22

// The most that a line's columns times its font's size may come to. With letters 0.6 of the size
// wide, that's 252 units, which fits in a balloon or under a face.
const size_budget = 420

// The widths of these letters in Arial and Helvetica, normal and then bold.
const width_rows: List<(Text, Int, Int)> = [
  ("'", 19, 24),
  ("ijl‘’", 22, 28),
  ("|", 26, 28),
  (" \u{a0},./\\I", 28, 28),
  ("!:;[]ft", 28, 33),
  ("()-`", 33, 33),
  ("\{}r", 33, 39),
  ("“”", 33, 50),
  ("\"", 35, 47),
  ("*", 39, 39),
  ("^", 47, 58),
  ("z", 50, 50),
  ("Jcksvxy", 50, 56),
  ("#$0123456789_ae–", 56, 56),
  ("?Lbdghnopqu", 56, 61),
  ("+<=>~", 58, 58),
  ("FTZ", 61, 61),
  ("EPSVXY", 67, 67),
  ("&ABK", 67, 72),
  ("CDHNRU", 72, 72),
  ("w", 72, 78),
  ("GOQ", 78, 78),
  ("M", 83, 83),
  ("m", 83, 89),
  ("%", 89, 89),
  ("W", 94, 94),
  ("—…", 100, 100),
  ("@", 102, 98),
]

const known_widths: Map<Char, (Int, Int)> = Map.of_pairs(
  width_rows.flat_map(((letters, normal, bold)) => {
    letters.char_list().map(letter => (letter, (normal, bold)))
  })
)

// `most` allows for a wider font than Arial, or for a poor guess.
data Width { likely: Int, most: Int }

// `first` begins a letter or a syllable, which would take this many columns in a terminal.
fn guessed_width(first: Char, columns: Int) -> Int {
  per_column = match unicode.script(first) {
    :latin | :greek | :cyrillic | :armenian if unicode.is_upper(first) => 74
    :latin | :greek | :cyrillic | :armenian | :georgian => 59
    :hebrew | :arabic | :devanagari | :bengali | :thai => 50
    :han | :hiragana | :katakana | :hangul => 50
    :common if columns == 2 => 60  // Most of these are emoji.
    else => 100
  }

  per_column * columns
}

// An accent adds nothing to a letter's width.
fn letter_width(letter: Str, weight: Weight) -> Width {
  first = letter.chars.first() else panic("a letter isn't empty")
  columns = unicode.display_width(letter)
  if columns == 1 and known_widths.get(first) is some((normal, bold)) {
    known = if weight == :bold { bold } else { normal }
    return Width { likely: known, most: known * 5 / 4 }
  }

  guess = guessed_width(first, columns)
  Width { likely: guess, most: 2 * guess }
}

fn text_width(text: Str, weight: Weight) -> Width {
  var total = Width { likely: 0, most: 0 }
  for letter in unicode.graphemes(unicode.nfd(text)) {
    width = letter_width(letter, weight)
    total.likely += width.likely
    total.most += width.most
  }

  total
}

// This ignores the table of widths, so that lines of one length have one size, whatever their
// letters. The table alone would give narrow letters a larger font than wide ones.
fn usual_size(text: Str) -> Int {
  min(largest_size, size_budget / max(unicode.display_width(text), 1))
}

// If there's a `held_length`, the viewer squeezes or stretches the text to that many units.
data Fit { size: Int, held_length: Int? }

// Wide text gets smaller letters than usual, though never of size 0, which would hide it. If it
// might still overflow, it's held to its likely width.
fn fit_within(room: Size, text: Str, weight: Weight) -> Fit {
  width = text_width(text, weight)
  size = max(min(usual_size(text), room * 100 / max(width.likely, 1)), 1)
  if width.most * size <= room * 100 { return Fit { size, held_length: none } }
  Fit { size, held_length: min(width.likely * size / 100, room) }
}

// Draws the text around x = 0, within `room` units.
pub fn draw(written: Str, weight: Weight, room: Size, y: Int, color: Str) -> Html {
  // What's measured has to be what's shown. SVG shows a run of spaces as one, and can't hold a
  // vertical tab.
  text = written.replace("\u{b}", " ").words().list().join(" ")
  fit = fit_within(room, text, weight)

  // An attribute that's none is left out, so the size is written only once. Held text has it before
  // the SVG's line break, and other text after.
  held_size = fit.held_length.map(_ => fit.size)
  other_size = if fit.held_length is none { fit.size } else { none }
  adjustment = fit.held_length.map(_ => "spacingAndGlyphs")
  """
    <text y="{y}" fill="{color}" stroke="none" font-weight="{weight.name}" font-size="{held_size}"
      textLength="{fit.held_length}" lengthAdjust="{adjustment}"
      font-size="{other_size}">{text}</text>
    """
}
