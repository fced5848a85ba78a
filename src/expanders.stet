// Whichever of src/fast.stet and src/terminal.stet the options choose, with its cursor.
import ./captures { capture_of }
import ./columns { Output }
import ./fast
import ./meaning { input_of }
import ./stops { Stops }
import ./terminal

pub type Expander = fast(columns.Cursor) | terminal(terminal.Cursor)

pub fn Expander.new(is_terminal: Bool) -> Expander {
  if is_terminal { :terminal(terminal.Cursor {}) } else { :fast(columns.Cursor {}) }
}

// Whether the text takes this expander to `after`, and has this printed for it.
pub spec fn Expander.moves(
  self,
  text: [u8],
  stops: Stops,
  output: Output,
  after: Expander,
  printed: [u8],
) -> Bool {
  match self {
    :fast(start) => {
      input = input_of(text, stops, output, start)
      printed == input.printed(text.size)
        and after is :fast(end)
        and input.is_cursor(text.size, end)
    }
    :terminal(start) => {
      capture = capture_of(text, stops, output, start)
      printed == capture.printed(text.size)
        and after is :terminal(end)
        and capture.is_cursor(text.size, end)
    }
  }
}

// Appends what the command prints for this text.
pub inline fn Expander.write(
  edit self,
  text: [u8],
  stops: Stops,
  output: Output,
  edit out: List<u8>,
) {
  claim (old out).is_prefix_of(out)
  claim (old self).moves(text, stops, output, self, out[(old out).size..])

  match edit self {
    :fast(cursor) => fast.write(text, stops, output, edit cursor, edit out)
    :terminal(cursor) => terminal.write(text, stops, output, edit cursor, edit out)
  }
}

// Appends what's left to print once the input has ended, which is the number for a last line that
// has no ending.
pub fn Expander.finish(self, output: Output, edit out: List<u8>) {
  unfinished = match self {
    :fast(cursor) => cursor.unfinished_line()
    :terminal(cursor) => cursor.unfinished_line()
  }

  if output is :final_columns and unfinished is some(column) { columns.report(column, edit out) }
}
