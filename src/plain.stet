// The expander that takes one character at a time. It defines what the output should be.
import ./columns { Column, Cursor, character_at, ends_a_line, is_line_ending }
import ./stops { Stops }

// Appends the expanded text to `out`. If `reports_columns` is set, it also appends the final column
// of each line that ends in this text to `final_columns`.
pub fn expand(
  text: [u8],
  stops: Stops,
  reports_columns: Bool,
  edit cursor: Cursor,
  edit out: List<u8>,
  edit final_columns: List<Column>,
) {
  var at: Size = 0
  while at < text.size {
    byte = text[at]
    character = character_at(text, at)
    if byte == '\t' {
      stop = stops.next_after(cursor.column)
      out.grow_by(stop - cursor.column, ' ')
      cursor.column = stop
    } else if is_line_ending(byte) {
      out.push(byte)
      if reports_columns and ends_a_line(byte, cursor.last_byte) {
        final_columns.push(cursor.column)
      }

      cursor.column = 0
    } else {
      out.extend(text[at..at + character.size])
      cursor.column += character.width
    }

    at += character.size
    cursor.last_byte = text[at - 1]
  }
}
