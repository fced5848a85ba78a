// Expands a terminal capture, with its columns counted as a terminal counts them.
import ./columns { Column, Output, character_at, printable }
import ./escapes { Sequence }
import ./stops { Stops }

// How far the expansion has got, which is carried from one piece of the input to the next. It's
// all about the current line, so each LF leaves it as it is at the start.
pub data Cursor {
  column: Column = 0,
  furthest: Column = 0,
  sequence: Sequence = :outside,
  has_bytes: Bool = false,
}

// Appends what the command prints for this text, one character at a time.
pub fn plain_write(
  text: [u8],
  stops: Stops,
  output: Output,
  edit cursor: Cursor,
  edit out: List<u8>,
) {
  var at: Size = 0
  while at < text.size {
    before = cursor
    size = cursor.pass_character(text, at, stops)
    match output {
      :text if text[at] == '\t' => out.grow_by(cursor.column - before.column, ' ')
      :text => out.extend(text[at..at + size])
      :final_columns => if text[at] == '\n' { columns.report(before.furthest, edit out) }
    }

    at += size
  }
}

// Does the same, but copies each tab-free run whole, and passes most of its characters in bulk.
pub fn write(text: [u8], stops: Stops, output: Output, edit cursor: Cursor, edit out: List<u8>) {
  tested claim same as plain_write

  var at: Size = 0, run_start: Size = 0
  while at < text.size {
    if cursor.pass_run(text, at) is some(end) {
      at = end
      continue
    }

    before = cursor
    size = cursor.pass_character(text, at, stops)
    match output {
      :text => if text[at] == '\t' {
        out.extend(text[run_start..at])
        out.grow_by(cursor.column - before.column, ' ')
        run_start = at + 1
      }
      :final_columns => if text[at] == '\n' { columns.report(before.furthest, edit out) }
    }

    at += size
  }

  if output is :text { out.extend(text[run_start..]) }
}

// Moves past a run of printable ASCII or a whole color code, if one starts here. Returns its end.
inline fn Cursor.pass_run(edit self, text: [u8], at: Size) -> Size? {
  require at < text.size

  if @sequence is :outside | :string and text[at] is ' '..='~' {
    end = text.skip(at, printable)
    @move_to(if @sequence is :outside { @column + (end - at) } else { @column })
    return end
  }

  end = try escapes.color_end(text, at)
  @move_to(@column)
  @sequence = :outside
  end
}

// Moves past the character at `at`, or one byte of a sequence, and returns its size.
inline fn Cursor.pass_character(edit self, text: [u8], at: Size, stops: Stops) -> Size {
  require at < text.size

  byte = text[at]
  if @sequence.takes(byte) {
    @move_to(@sequence.column_after(byte, @column))
    @sequence = @sequence.after(byte)
    return 1
  }

  @sequence = @sequence.after(byte)
  match byte {
    '\n' => self = Cursor {}
    '\r' => @move_to(0)
    '\t' => @move_to(stops.next_after(@column))
    escapes.backspace => @move_to(max(@column - 1, 0))
    escapes.escape => @move_to(@column)
    else => {
      character = character_at(text, at)
      @move_to(@column + character.width)
      return character.size
    }
  }

  1
}

inline fn Cursor.move_to(edit self, column: Column) {
  (@column, @furthest, @has_bytes) = (column, max(@furthest, column), true)
}

// Returns the furthest column of a last line that has no LF.
pub fn Cursor.unfinished_line(self) -> Column? {
  if @has_bytes { @furthest } else { none }
}
