// What an expansion should give, for claims to use. None of this is built.
//
// It goes a byte at a time, and reads as if the text had NULs on both sides. Those take no columns.
import ./columns { Cursor, Output, byte_at, size_at, width_at }
import ./stops { Stops }

// A text to expand, and the column and the byte that come just before it.
pub spec data Input { text: List<u8>, stops: Stops, output: Output, start: Int, last_byte: u8 }

pub spec fn input_of(text: [u8], stops: Stops, output: Output, cursor: Cursor) -> Input {
  Input { text, stops, output, start: cursor.column, last_byte: cursor.last_byte }
}

// Whether this byte belongs to a character that starts before it.
pub spec fn is_inside(text: [u8], at: Int) -> Bool {
  size_at(text, at - 1) > 1 or size_at(text, at - 2) > 2 or size_at(text, at - 3) > 3
}

// A character's first byte stands for its first column, and a wide one's second for its second.
pub spec fn takes_column(text: [u8], at: Int) -> Bool {
  opaque

  claim if byte_at(text, at) < 128 { result == (byte_at(text, at) is ' '..='~') }

  if is_inside(text, at) { width_at(text, at - 1) == 2 } else { width_at(text, at) > 0 }
}

pub spec fn Input.byte(self, at: Int) -> u8 { byte_at(@text, at) }

pub spec fn Input.byte_before(self, at: Int) -> u8 {
  if at <= 0 { @last_byte } else { @byte(at - 1) }
}

// CR LF is one line ending, so its LF doesn't end a second line.
pub spec fn Input.ends_line(self, at: Int) -> Bool {
  @byte(at) == '\r' or @byte(at) == '\n' and @byte_before(at) != '\r'
}

// The column after the first `size` bytes.
pub spec fn Input.column(self, size: Int) -> Int {
  claim if @start >= 0 { result >= 0 }
  decreases size

  if size <= 0 { return @start }
  before = @column(size - 1)
  match @byte(size - 1) {
    '\t' => @stops.stop_after(before)
    '\n' | '\r' => 0
    else => before + Int(takes_column(@text, size - 1))
  }
}

// What's printed for one byte.
pub spec fn Input.printed_for(self, at: Int) -> List<u8> {
  if @output is :final_columns {
    if @ends_line(at) { report_line(@column(at)) } else { [] }
  } else if @byte(at) == '\t' {
    repeated_byte(' ', @column(at + 1) - @column(at))
  } else {
    [@byte(at)]
  }
}

pub spec fn report_line(column: Int) -> List<u8> { signed_decimal(column) + ['\n'] }

// What's printed for the first `size` bytes.
pub spec fn Input.printed(self, size: Int) -> List<u8> {
  decreases size

  if size <= 0 { [] } else { @printed(size - 1) + @printed_for(size - 1) }
}

// All that's printed for an input that ends here. A last line is reported even if it has no ending.
pub spec fn Input.all_printed(self) -> List<u8> {
  is_unfinished = @output is :final_columns and @byte_before(@text.size) is not '\n' | '\r'
  @printed(@text.size) + if is_unfinished { report_line(@column(@text.size)) } else { [] }
}

// The column that each line reached, of those that end in the first `size` bytes.
pub spec fn Input.final_columns(self, size: Int) -> List<Int> {
  decreases size

  if size <= 0 { return [] }
  @final_columns(size - 1) + if @ends_line(size - 1) { [@column(size - 1)] } else { [] }
}

// Whether this is where the cursor should be after the first `size` bytes.
pub spec fn Input.is_cursor(self, size: Int, cursor: Cursor) -> Bool {
  cursor.column == @column(size) and cursor.last_byte == @byte_before(size)
}

// A character other than a tab or a line ending moves the column by its width. It's printed as it
// is, and adds nothing to a report.
pub proof fn character_moves_by_its_width(input: Input, at: Int) {
  spec end = at + size_at(input.text, at)

  require 0 <= at < input.text.size, not is_inside(input.text, at)
  require input.text[at] is not '\t' | '\n' | '\r'

  claim input.column(end) == input.column(at) + width_at(input.text, at)
  claim input.printed(end)
    == input.printed(at) + if input.output is :text { input.text[at..end] } else { [] }
  claim input.final_columns(end) == input.final_columns(at)
  claim not is_inside(input.text, end)

  unfold input.printed(end) 4
}

// A report has one line for each line ending, with the column that its line reached.
pub proof fn report_has_each_final_column(input: Input, size: Int) {
  require size >= 0
  claim input.final_columns(size)
    == range_list(0, size).filter(at => input.ends_line(at)).map(at => input.column(at))
  claim if input.output is :final_columns {
    input.printed(size) == input.final_columns(size).flat_map(column => report_line(column))
  }
}
