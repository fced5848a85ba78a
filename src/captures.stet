// What `--terminal` should give, for claims to use. None of this is built.
//
// Like src/meaning.stet, it goes a byte at a time.
import ./columns { Output, byte_at }
import ./escapes { Sequence }
import ./meaning { is_inside, report_line, takes_column }
import ./stops { Stops }
import ./terminal { Cursor }

// A text to expand, and the cursor just before it.
pub spec data Capture { text: List<u8>, stops: Stops, output: Output, start: Cursor }

pub spec fn capture_of(text: [u8], stops: Stops, output: Output, start: Cursor) -> Capture {
  Capture { text, stops, output, start }
}

pub spec fn Capture.byte(self, at: Int) -> u8 { byte_at(@text, at) }

// The sequence that's unfinished after the first `size` bytes.
pub spec fn Capture.sequence(self, size: Int) -> Sequence {
  decreases size

  if size <= 0 { @start.sequence } else { @sequence(size - 1).after(@byte(size - 1)) }
}

// The column after the first `size` bytes.
pub spec fn Capture.column(self, size: Int) -> Int {
  claim result >= 0
  decreases size

  if size <= 0 { return @start.column }
  (before, sequence, byte) = (@column(size - 1), @sequence(size - 1), @byte(size - 1))
  if byte == '\t' { return @stops.stop_after(before) }
  if byte is '\n' | '\r' { return 0 }
  if sequence.takes(byte) {
    return match sequence {
      :counting(count) => moved(before, byte, max(count, 1))
      :placing(count) if byte is 'H' | 'f' => max(count, 1) - 1
      else => before
    }
  }

  if byte == 0x08 { max(before - 1, 0) } else { before + Int(takes_column(@text, size - 1)) }
}

// Where ESC [, a count and this letter lead from the column.
pub spec fn moved(column: Int, letter: u8, count: Int) -> Int {
  match letter {
    'C' | 'b' => column + count
    'D' => max(column - count, 0)
    'G' => count - 1
    'E' | 'F' | 'H' | 'f' => 0
    else => column
  }
}

// The furthest column that the current line has reached, after the first `size` bytes.
pub spec fn Capture.furthest(self, size: Int) -> Int {
  claim result >= 0
  decreases size

  if size <= 0 { return @start.furthest }
  if @byte(size - 1) == '\n' { 0 } else { max(@furthest(size - 1), @column(size)) }
}

// Whether the current line has any bytes, after the first `size`.
pub spec fn Capture.has_bytes(self, size: Int) -> Bool {
  if size <= 0 { @start.has_bytes } else { @byte(size - 1) != '\n' }
}

// What's printed for one byte.
pub spec fn Capture.printed_for(self, at: Int) -> List<u8> {
  if @output is :final_columns {
    if @byte(at) == '\n' { report_line(@furthest(at)) } else { [] }
  } else if @byte(at) == '\t' {
    repeated_byte(' ', @column(at + 1) - @column(at))
  } else {
    [@byte(at)]
  }
}

// What's printed for the first `size` bytes.
pub spec fn Capture.printed(self, size: Int) -> List<u8> {
  decreases size

  if size <= 0 { [] } else { @printed(size - 1) + @printed_for(size - 1) }
}

// All that's printed for an input that ends here.
pub spec fn Capture.all_printed(self) -> List<u8> {
  is_unfinished = @output is :final_columns and @has_bytes(@text.size)
  @printed(@text.size) + if is_unfinished { report_line(@furthest(@text.size)) } else { [] }
}

// Whether this is where the cursor should be after the first `size` bytes.
pub spec fn Capture.is_cursor(self, size: Int, cursor: Cursor) -> Bool {
  cursor.column == @column(size)
    and cursor.furthest == @furthest(size)
    and cursor.sequence == @sequence(size)
    and cursor.has_bytes == @has_bytes(size)
}

// Whether no column overflows in the first `size` bytes.
pub spec fn Capture.columns_fit(self, size: Int) -> Bool {
  every at in 0..=size { @column(at) <= Int.max_value() }
}

// An expander only stops inside a character if that's in a string, where it needn't be measured.
pub spec fn Capture.can_stop_at(self, at: Int) -> Bool {
  0 <= at <= @text.size and (not is_inside(@text, at) or @sequence(at) is :string)
}

// Text without tabs is printed as it is, and adds nothing to a report unless it has an LF.
pub proof fn prints_run(capture: Capture, from: Int, to: Int) {
  require 0 <= from <= to <= capture.text.size
  require every at in from..to { capture.text[at] is not '\t' | '\n' }

  claim capture.printed(to)
    == capture.printed(from) + if capture.output is :text { capture.text[from..to] } else { [] }

  decreases to

  if from < to { prints_run(capture, from, to - 1) }
}

// A character that's in no sequence, and isn't a control character, moves the column by its width.
pub proof fn character_moves_by_its_width(capture: Capture, at: Int) {
  spec end = at + columns.size_at(capture.text, at)

  require 0 <= at < capture.text.size, not is_inside(capture.text, at)
  require not capture.sequence(at).takes(capture.text[at])
  require capture.text[at] is not '\t' | '\n' | '\r' | 0x08 | 0x1b

  claim capture.column(end) == capture.column(at) + columns.width_at(capture.text, at)
  claim capture.furthest(end) == max(capture.furthest(at), capture.column(end))
  claim every k in at..=end { capture.column(k) <= capture.column(end) }
  claim capture.sequence(end) is :outside and not is_inside(capture.text, end)
}
