// What `--trim` should give, for claims to use. None of this is built.
//
// It starts from what src/meaning.stet or src/captures.stet says of the same text, tabs and all.
import ./captures { Capture, capture_of }
import ./columns { Output, byte_at }
import ./meaning { Input, input_of, report_line }
import ./stops { Stops }
import ./terminal

// Whether only tabs come between here and an LF, a CR or the end of the text. In a capture, there
// may also be color codes, ESC [K, ESC [0K and ESC (B.
pub spec fn is_line_over(text: [u8], is_terminal: Bool, at: Int, is_in_color: Bool) -> Bool {
  decreases text.size - at

  if at >= text.size { return not is_in_color }
  next_three = (byte_at(text, at + 1), byte_at(text, at + 2), byte_at(text, at + 3))
  match byte_at(text, at) {
    0x20..=0x3f if is_in_color => is_line_over(text, is_terminal, at + 1, true)
    'm' if is_in_color => is_line_over(text, is_terminal, at + 1, false)
    _ if is_in_color => false
    '\n' | '\r' => true
    '\t' => is_line_over(text, is_terminal, at + 1, false)
    0x1b if is_terminal => match next_three {
      ('[', 'K', _) | ('(', 'B', _) => is_line_over(text, is_terminal, at + 3, false)
      ('[', '0', 'K') => is_line_over(text, is_terminal, at + 4, false)
      ('[', _, _) => is_line_over(text, is_terminal, at + 2, true)
      else => false
    }
    else => false
  }
}

pub spec fn is_trailing(text: [u8], is_terminal: Bool, at: Int) -> Bool {
  byte_at(text, at) == '\t' and is_line_over(text, is_terminal, at + 1, false)
}

// Unless an ESC follows it in a capture, a run of tabs is trailing just if an LF, a CR or the end
// of the text does.
pub proof fn run_is_trailing(text: [u8], is_terminal: Bool, from: Int, to: Int) {
  require 0 <= from <= to <= text.size, every at in from..to { text[at] == '\t' }
  require byte_at(text, to) != '\t', not is_terminal or byte_at(text, to) != 0x1b

  claim every at in from..to {
    is_trailing(text, is_terminal, at) == (to == text.size or byte_at(text, to) is '\n' | '\r')
  }

  decreases to - from

  if from < to { run_is_trailing(text, is_terminal, from + 1, to) }
}

// A whole input, and the options that it's expanded with.
pub spec data Listing { text: List<u8>, stops: Stops, output: Output, is_terminal: Bool }

pub spec fn Listing.input(self) -> Input { input_of(@text, @stops, @output, columns.Cursor {}) }

pub spec fn Listing.capture(self) -> Capture {
  capture_of(@text, @stops, @output, terminal.Cursor {})
}

// The column after the first `size` bytes, without `--trim`.
pub spec fn Listing.untrimmed_column(self, size: Int) -> Int {
  if @is_terminal { @capture().column(size) } else { @input().column(size) }
}

// What's printed for the first `size` bytes without `--trim`.
pub spec fn Listing.untrimmed(self, size: Int) -> List<u8> {
  if @is_terminal { @capture().printed(size) } else { @input().printed(size) }
}

pub spec fn Listing.all_untrimmed(self) -> List<u8> {
  if @is_terminal { @capture().all_printed() } else { @input().all_printed() }
}

pub spec fn Listing.is_trailing(self, at: Int) -> Bool { is_trailing(@text, @is_terminal, at) }

// Whether the first `size` bytes have a trailing tab since their last LF or CR.
pub spec fn Listing.is_in_tail(self, size: Int) -> Bool {
  decreases size

  if size <= 0 or byte_at(@text, size - 1) is '\n' | '\r' { return false }
  @is_trailing(size - 1) or @is_in_tail(size - 1)
}

// The number for the current line after the first `size` bytes. Its tail adds nothing to it.
pub spec fn Listing.number(self, size: Int) -> Int {
  claim result >= 0
  decreases size

  if size <= 0 or byte_at(@text, size - 1) == '\n' { return 0 }
  if @is_in_tail(size) { return @number(size - 1) }
  max(@untrimmed_column(size), if @is_terminal { @number(size - 1) } else { 0 })
}

pub spec fn Listing.ends_line(self, at: Int) -> Bool {
  if @is_terminal { byte_at(@text, at) == '\n' } else { @input().ends_line(at) }
}

// What's printed for one byte. In text that's nothing for a trailing tab, and as usual for others.
pub spec fn Listing.printed_for(self, at: Int) -> List<u8> {
  if @output is :final_columns {
    if @ends_line(at) { report_line(@number(at)) } else { [] }
  } else if @is_trailing(at) {
    []
  } else if @is_terminal {
    @capture().printed_for(at)
  } else {
    @input().printed_for(at)
  }
}

// What's printed for the first `size` bytes.
pub spec fn Listing.printed(self, size: Int) -> List<u8> {
  decreases size

  if size <= 0 { [] } else { @printed(size - 1) + @printed_for(size - 1) }
}

// Whether the last line has any bytes, even if they're all tabs, and no ending.
pub spec fn Listing.is_unfinished(self) -> Bool {
  last = @text.last() else return false
  last != '\n' and (@is_terminal or last != '\r')
}

// All that's printed for an input that ends here.
pub spec fn Listing.all_printed(self) -> List<u8> {
  has_last_number = @output is :final_columns and @is_unfinished()
  @printed(@text.size) + if has_last_number { report_line(@number(@text.size)) } else { [] }
}
