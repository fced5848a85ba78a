// How many columns a character takes, where lines end, and how a line is reported. Every expander
// goes by these widths, but src/terminal.stet has its own cursor, and its own rule for ending a
// line.
import unicode

// How far the expansion has got, which is carried from one piece of the input to the next.
pub data Cursor {
  column: Column = 0,
  last_byte: u8 = '\n',  // The input starts as if a line had just ended.
}

pub type Column = Int where it >= 0

// What the command prints.
pub type Output = text | final_columns

// Each of these takes one column.
pub const printable = ascii_set_where(byte => byte is ' '..='~')

pub data Character { size: Size, width: Int }

// A byte that isn't part of valid UTF-8 is a character of one column, as it is in Latin-1.
pub fn character_at(text: [u8], at: Size) -> Character {
  require at < text.size
  claim 1 <= result.size <= text.size - at and 0 <= result.width <= 2
  claim if text[at] is ' '..='~' { result.width == 1 }
  claim result.size == size_at(text, at) and result.width == width_at(text, at)

  // Tabs, line endings and other ASCII bytes are never part of a longer character.
  claim if text[at] < 128 { result.size == 1 }
  claim every i in at + 1..at + result.size { text[i] >= 128 }

  (char, size) = text.decode_char(at) else return Character { size: 1, width: 1 }
  Character { size, width: unicode.char_width(char) }
}

pub spec fn byte_at(text: [u8], at: Int) -> u8 {
  if 0 <= at < text.size { text[at] } else { 0 }
}

// The size of the character that starts here, by UTF-8's rules.
pub spec fn size_at(text: [u8], at: Int) -> Int {
  opaque

  claim 1 <= result <= 4
  claim if result > 1 { 0 <= at <= text.size - result and text[at] >= 0xc0 }
  claim if result > 1 { 0x80 <= byte_at(text, at + 1) < 0xc0 }
  claim if result > 2 { 0x80 <= byte_at(text, at + 2) < 0xc0 }
  claim if result > 3 { 0x80 <= byte_at(text, at + 3) < 0xc0 }

  if 0 <= at < text.size and utf8_whole(text, at) { utf8_width(text[at]) } else { 1 }
}

// The width of the character that starts here, by the tables in `unicode`.
pub spec fn width_at(text: [u8], at: Int) -> Int {
  opaque

  claim 0 <= result <= 2
  claim if size_at(text, at) == 1 { result == Int(byte_at(text, at) is ' '..='~' | 0x80..=0xff) }

  bytes = [byte_at(text, at), byte_at(text, at + 1), byte_at(text, at + 2), byte_at(text, at + 3)]
  if bytes[..].decode_char(0) is some((char, _)) { unicode.char_width(char) } else { 1 }
}

// A character depends only on its own bytes.
pub proof fn same_bytes_same_character(a: [u8], i: Int, b: [u8], j: Int) {
  require byte_at(a, i) == byte_at(b, j)
  require every k in 1..size_at(a, i) { byte_at(a, i + k) == byte_at(b, j + k) }
  require size_at(a, i) > 1
    or every k in 1..size_at(b, j) { byte_at(a, i + k) == byte_at(b, j + k) }
  claim size_at(a, i) == size_at(b, j) and width_at(a, i) == width_at(b, j)

  unfold width_at(a, i)
  unfold width_at(b, j)
}

pub fn is_line_ending(byte: u8) -> Bool { byte == '\n' or byte == '\r' }

// CR LF is one line ending, so its LF doesn't end a second line.
pub fn ends_a_line(byte: u8, byte_before: u8) -> Bool {
  byte == '\r' or byte == '\n' and byte_before != '\r'
}

// Returns the final column of a last line that has no line ending.
pub fn Cursor.unfinished_line(self) -> Column? {
  if is_line_ending(@last_byte) { none } else { @column }
}

// Appends one line of the report of final columns.
pub fn report(column: Column, edit out: List<u8>) {
  claim out == old out + signed_decimal(column) + ['\n']

  out.extend_number(column, 10)
  out.push('\n')
}
