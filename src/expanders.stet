// Whichever expander the options choose, for code that works with both.
import ./columns { Output }
import ./fast
import ./stops { Stops }
import ./terminal

pub type Expander = ordinary(columns.Cursor) | capture(terminal.Cursor)

pub fn Expander.new(is_terminal: Bool) -> Expander {
  if is_terminal { :capture(terminal.Cursor {}) } else { :ordinary(columns.Cursor {}) }
}

// Appends what the command prints for this text.
pub fn Expander.write(edit self, text: [u8], stops: Stops, output: Output, edit out: List<u8>) {
  match edit self {
    :ordinary(cursor) => fast.write(text, stops, output, edit cursor, edit out)
    :capture(cursor) => terminal.write(text, stops, output, edit cursor, edit out)
  }
}

// Returns the number to report for a last line that has no ending.
pub fn Expander.unfinished_line(self) -> columns.Column? {
  match self {
    :ordinary(cursor) => cursor.unfinished_line()
    :capture(cursor) => cursor.unfinished_line()
  }
}
