// How text that has no tabs moves the column. Both expanders go by these rules.
import unicode

// How far the expansion has got, which is carried from one piece of the input to the next.
pub data Cursor {
  column: Column = 0,
  last_byte: u8 = '\n',  // The input starts as if a line had just ended.
}

pub type Column = Int where it >= 0

// What the command prints.
pub type Output = text | final_columns

pub data Character { size: Size, width: Int }

// A byte that isn't part of valid UTF-8 is a character of one column, as it is in Latin-1.
pub fn character_at(text: [u8], at: Size) -> Character {
  require at < text.size
  claim 1 <= result.size <= text.size - at and 0 <= result.width <= 2
  claim if text[at] is ' '..='~' { result.width == 1 }

  // Tabs, line endings and other ASCII bytes are never part of a longer character.
  claim if text[at] < 128 { result.size == 1 }
  claim every i in at + 1..at + result.size { text[i] >= 128 }

  (char, size) = text.decode_char(at) else return Character { size: 1, width: 1 }
  Character { size, width: unicode.char_width(char) }
}

pub fn is_line_ending(byte: u8) -> Bool { byte == '\n' or byte == '\r' }

// CR LF is one line ending, so its LF doesn't end a second line.
pub fn ends_a_line(byte: u8, byte_before: u8) -> Bool {
  byte == '\r' or byte == '\n' and byte_before != '\r'
}

// Returns the final column of a last line that has no line ending.
pub fn Cursor.unfinished_line(self) -> Column? {
  if is_line_ending(@last_byte) { none } else { @column }
}

// Appends one line of the report of final columns.
pub fn report(column: Column, edit out: List<u8>) {
  out.extend_number(column, 10)
  out.push('\n')
}
