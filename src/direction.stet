// Keeps a name that's written from right to left in its own place in an English sentence.
//
// Left alone, a browser draws it in one run with any digits, punctuation and other such names
// beside it, so that they change places. Two invisible marks around the name prevent that.
import unicode

const opening_mark = "\u{2067}"  // RIGHT-TO-LEFT ISOLATE
const closing_mark = "\u{2069}"  // POP DIRECTIONAL ISOLATE

pub fn is_right_to_left(name: Str) -> Bool { name.chars.any(is_right_to_left_letter) }

pub fn with_marks(name: Str) -> Text { "{opening_mark}{name}{closing_mark}" }

// Returns the name as a page has it. One with no right-to-left letter is unchanged.
pub fn isolated(name: Str) -> Text {
  if is_right_to_left(name) { with_marks(name) } else { name }
}

// Words that are copied from a page bring the marks with them.
pub fn without_marks(words: Str) -> Text {
  words.replace(opening_mark, "").replace(closing_mark, "")
}

// Each row is drawn alone, so a name that wraps needs both marks in each of its rows.
pub fn isolated_in_each(rows: [Text]) -> List<Text> {
  var whole_rows = List<Text>(), is_in_name = false
  for row in rows {
    opened: Text = if is_in_name { opening_mark + row } else { row }
    is_in_name = opened.count(opening_mark) > opened.count(closing_mark)
    whole_rows.push(if is_in_name { opened + closing_mark } else { opened })
  }

  whole_rows
}

// Unicode keeps these ranges for right-to-left scripts. Hebrew and Arabic are in the first three.
fn is_right_to_left_letter(c: Char) -> Bool {
  Int(c) is 0x590..=0x8ff | 0xfb1d..=0xfdff | 0xfe70..=0xfeff | 0x10800..=0x10fff
      | 0x1e800..=0x1efff
    and unicode.is_letter(c)
}
