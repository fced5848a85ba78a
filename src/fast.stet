// The expander that the command uses. It copies each tab-free run whole.
import ./columns { Column, Cursor, character_at, ends_a_line, is_line_ending }
import ./plain
import ./stops { Stops }

// Each of these takes one column.
const printable = ascii_set_where(byte => byte is ' '..='~')

pub fn expand(
  text: [u8],
  stops: Stops,
  reports_columns: Bool,
  edit cursor: Cursor,
  edit out: List<u8>,
  edit final_columns: List<Column>,
) {
  tested claim same as plain.expand

  var at: Size = 0
  loop {
    tab = at + text[at..].find_or_end('\t')
    out.extend(text[at..tab])

    // Earlier lines of the run can't affect the tab, so they're only measured to be reported.
    if not reports_columns and text[at..tab].find_last('\n') is some(offset) {
      at += offset + 1
      cursor = Cursor { column: 0, last_byte: '\n' }
    }

    while at < tab {
      byte = text[at]
      if printable.has(byte) {
        end = text.skip(at, printable)
        cursor.column += end - at
        at = end
      } else if is_line_ending(byte) {
        if reports_columns and ends_a_line(byte, cursor.last_byte) {
          final_columns.push(cursor.column)
        }

        cursor.column = 0
        at += 1
      } else {
        character = character_at(text, at)
        cursor.column += character.width
        at += character.size
      }

      cursor.last_byte = text[at - 1]
    }

    if tab == text.size { return }
    stop = stops.next_after(cursor.column)
    out.grow_by(stop - cursor.column, ' ')
    cursor = Cursor { column: stop, last_byte: '\t' }
    at = tab + 1
  }
}
