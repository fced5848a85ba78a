// Expands a terminal capture, with its columns counted as a terminal counts them.
import ./columns { Column, Output, character_at }
import ./escapes { Sequence, backspace }
import ./stops { Stops }

// How far the expansion has got, which is carried from one piece of the input to the next. It's
// all about the current line, so each LF leaves it as it is at the start.
pub data Cursor {
  column: Column = 0,
  furthest: Column = 0,
  sequence: Sequence = :outside,
  has_bytes: Bool = false,
}

// Appends what the command prints for this text, one character at a time.
pub fn plain_write(
  text: [u8],
  stops: Stops,
  output: Output,
  edit cursor: Cursor,
  edit out: List<u8>,
) {
  var at: Size = 0
  while at < text.size {
    before = cursor
    size = cursor.pass_character(text, at, stops)
    match output {
      :text if text[at] == '\t' => out.grow_by(cursor.column - before.column, ' ')
      :text => out.extend(text[at..at + size])
      :final_columns => if text[at] == '\n' { columns.report(before.furthest, edit out) }
    }

    at += size
  }
}

// Moves past the character at `at`, and returns its size.
inline fn Cursor.pass_character(edit self, text: [u8], at: Size, stops: Stops) -> Size {
  require at < text.size

  byte = text[at]
  if byte == '\n' {
    self = Cursor {}
    return 1
  }

  character = character_at(text, at)
  @move_to(
    if @sequence.takes(byte) {
      @sequence.column_after(byte, @column)
    } else if byte == '\t' {
      stops.next_after(@column)
    } else if byte == '\r' {
      0
    } else if byte == backspace {
      max(@column - 1, 0)
    } else {
      @column + character.width
    }
  )

  @sequence = @sequence.after(byte)
  character.size
}

inline fn Cursor.move_to(edit self, column: Column) {
  (@column, @furthest, @has_bytes) = (column, max(@furthest, column), true)
}

// Returns the furthest column of a last line that has no LF.
pub fn Cursor.unfinished_line(self) -> Column? {
  if @has_bytes { @furthest } else { none }
}
