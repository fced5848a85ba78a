// Expands a terminal capture, with its columns counted as a terminal counts them.
part proofs/terminal

import ./captures { Capture, capture_of }
import ./columns { Column, Output, character_at, printable }
import ./escapes { Sequence }
import ./stops { Stops }

// How far the expansion has got, which is carried from one piece of the input to the next. It's
// all about the current line, so each LF leaves it as it is at the start.
pub data Cursor {
  column: Column = 0,
  furthest: Column = 0,
  sequence: Sequence = :outside,
  has_bytes: Bool = false,
}

// Appends what the command prints for this text, one character at a time.
pub fn plain_write(
  text: [u8],
  stops: Stops,
  output: Output,
  edit cursor: Cursor,
  edit out: List<u8>,
) {
  spec capture = capture_of(text, stops, output, old cursor)
  claim out == old out + capture.printed(text.size) and capture.is_cursor(text.size, cursor)
  claim capture.columns_fit(text.size)

  var at: Size = 0
  while at < text.size {
    invariant capture.columns_fit(at)
    invariant capture.can_stop_at(at) and capture.is_cursor(at, cursor)
    invariant out == old out + capture.printed(at)

    before = cursor
    size = cursor.pass_character(text, at, stops, proof_only(capture))
    proof if text[at] is not '\t' | '\n' { captures.prints_run(capture, at, at + size) }
    match output {
      :text if text[at] == '\t' => out.grow_by(cursor.column - before.column, ' ')
      :text => out.extend(text[at..at + size])
      :final_columns => if text[at] == '\n' { columns.report(before.furthest, edit out) }
    }

    at += size
  }
}

// Does the same, but copies each tab-free run whole, and passes most of its characters in bulk.
pub fn write(text: [u8], stops: Stops, output: Output, edit cursor: Cursor, edit out: List<u8>) {
  spec capture = capture_of(text, stops, output, old cursor)
  claim same as plain_write
  claim out == old out + capture.printed(text.size) and capture.is_cursor(text.size, cursor)

  // The plain expander has been to every column, so none of them overflows.
  prove plain_write.after(plain_write.passes()).at == text.size
    and capture.columns_fit(plain_write.after(plain_write.passes()).at)

  var at: Size = 0, run_start: Size = 0
  while at < text.size {
    invariant run_start <= at and capture.can_stop_at(at) and capture.is_cursor(at, cursor)
    invariant out + (if output is :text { text[run_start..at] } else { [] })
      == old out + capture.printed(at)
    decreases text.size - at

    if cursor.pass_run(text, at, proof_only(capture)) is some(end) {
      proof captures.prints_run(capture, at, end)
      at = end
      continue
    }

    proof next_column(capture, at)
    proof stops.follows_interval(cursor.column)
    before = cursor
    size = cursor.pass_character(text, at, stops, proof_only(capture))
    proof if text[at] is not '\t' | '\n' { captures.prints_run(capture, at, at + size) }
    match output {
      :text => if text[at] == '\t' {
        out.extend(text[run_start..at])
        out.grow_by(cursor.column - before.column, ' ')
        run_start = at + 1
      }
      :final_columns => if text[at] == '\n' { columns.report(before.furthest, edit out) }
    }

    at += size
  }

  if output is :text { out.extend(text[run_start..]) }
}

// Moves past a run of printable ASCII or a whole color code, if one starts here. Returns its end.
inline fn Cursor.pass_run(edit self, text: [u8], at: Size, capture: ProofOnly<Capture>) -> Size? {
  require at < text.size
  proved require capture.text == text and capture.is_cursor(at, self)
  claim if result is some(end) {
    at < end
      and capture.can_stop_at(end)
      and capture.is_cursor(end, self)
      and every k in at..end { text[k] is not '\t' | '\n' }
  } else {
    self == old self
  }

  if @sequence is :outside | :string and text[at] is ' '..='~' {
    end = text.skip(at, printable)
    proof passes_printable(capture, at, end)
    @move_to(if @sequence is :outside { @column + (end - at) } else { @column })
    return end
  }

  end = try escapes.color_end(text, at)
  proof passes_color(capture, at, end)
  @move_to(@column)
  @sequence = :outside
  end
}

// Moves past the character at `at`, or one byte of a sequence, and returns its size.
inline fn Cursor.pass_character(
  edit self,
  text: [u8],
  at: Size,
  stops: Stops,
  capture: ProofOnly<Capture>,
) -> Size {
  require at < text.size
  proved require capture.text == text and identical(capture.stops, stops)
  proved require capture.can_stop_at(at) and capture.is_cursor(at, self)
  claim result > 0 and capture.can_stop_at(at + result) and capture.is_cursor(at + result, self)
  claim every k in at..=at + result { capture.column(k) <= Int.max_value() }
  claim result == 1 or every k in at..at + result { text[k] >= 0x80 }

  byte = text[at]
  if @sequence.takes(byte) {
    @move_to(@sequence.column_after(byte, @column))
    @sequence = @sequence.after(byte)
    return 1
  }

  @sequence = @sequence.after(byte)
  match byte {
    '\n' => self = Cursor {}
    '\r' => @move_to(0)
    '\t' => @move_to(stops.next_after(@column))
    escapes.backspace => @move_to(max(@column - 1, 0))
    escapes.escape => @move_to(@column)
    else => {
      proof captures.character_moves_by_its_width(capture, at)
      character = character_at(text, at)
      @move_to(@column + character.width)
      return character.size
    }
  }

  1
}

inline fn Cursor.move_to(edit self, column: Column) {
  (@column, @furthest, @has_bytes) = (column, max(@furthest, column), true)
}

// Returns the furthest column of a last line that has no LF.
pub fn Cursor.unfinished_line(self) -> Column? {
  if @has_bytes { @furthest } else { none }
}
