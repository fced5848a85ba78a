// Finds where a terminal's escape sequences end, and which of them move the column. It goes a byte
// at a time and keeps none, so a sequence may be of any length, and may be split anywhere.

pub const escape: u8 = 0x1b
pub const backspace: u8 = 0x08
const bell: u8 = 0x07

// A move's count is taken as this if it's any higher.
const max_count = 9999
pub type Count = Int where 0 <= it <= max_count

// How much of a sequence has been read.
pub type Sequence =
  | outside
  | started          // ESC
  | counting(Count)  // ESC [ and any digits, which may turn out to be a move
  | placing(Count)   // ESC [, any digits for a row, a semicolon and any digits for a column
  | parameters       // ESC [ and anything else from 0x20 to 0x3F
  | string           // ESC, one of ] P X ^ _ k, and any text
  | intermediates    // ESC and one or more bytes from 0x20 to 0x2F

// Whether the byte is part of this sequence. Any other byte cuts it short, and counts as usual.
pub inline fn Sequence.takes(self, byte: u8) -> Bool {
  match self {
    :outside => false
    :string => byte is not '\t' | '\r' | '\n' and byte != escape
    :started | :counting(_) | :placing(_) | :parameters | :intermediates => byte is 0x20..=0x7e
  }
}

pub inline fn Sequence.after(self, byte: u8) -> Sequence {
  if not @takes(byte) {
    return if byte == escape { :started } else { :outside }
  }

  match self {
    :started if byte == '[' => :counting(0)
    :started if byte is ']' | 'P' | 'X' | '^' | '_' | 'k' => :string
    :started | :intermediates if byte <= 0x2f => :intermediates
    :counting(count) if byte.is_digit() => :counting(with_digit(count, byte))
    :counting(_) if byte == ';' => :placing(0)
    :placing(count) if byte.is_digit() => :placing(with_digit(count, byte))
    :counting(_) | :placing(_) | :parameters if byte <= 0x3f => :parameters
    :string if byte != bell => :string
    else => :outside
  }
}

inline fn with_digit(count: Count, digit: u8) -> Count {
  require digit.is_digit()

  min(10 * count + Int(digit - '0'), max_count)
}

// Returns where a byte that the sequence takes leads from this column.
pub inline fn Sequence.column_after(self, byte: u8, column: Int) -> Int {
  match (self, byte) {
    (:counting(count), 'C' | 'b') => column + max(count, 1)
    (:counting(count), 'D') => max(column - max(count, 1), 0)
    (:counting(count), 'G') | (:placing(count), 'H' | 'f') => max(count, 1) - 1
    (:counting(_), 'E' | 'F' | 'H' | 'f') => 0
    else => column
  }
}

// Whether these bytes are a color code.
pub spec fn is_color(text: [u8], start: Int, end: Int) -> Bool {
  0 <= start
    and start + 3 <= end <= text.size
    and text[start] == 0x1b
    and text[start + 1] == '['
    and (every at in start + 2..end - 1 { text[at] is 0x20..=0x3f })
    and text[end - 1] == 'm'
}

// Returns the end of the color code that starts here, if one does and the text has all of it.
pub inline fn color_end(text: [u8], start: Size) -> Size? {
  require start < text.size
  claim if result is some(end) { is_color(text, start, end) }

  if text[start] != escape or text.get(start + 1) != '[' { return none }
  var at = start + 2
  while at < text.size and text[at] is 0x20..=0x3f { at += 1 }
  if text.get(at) == 'm' { at + 1 } else { none }
}
