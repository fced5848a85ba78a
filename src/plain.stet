// The expander that takes one character at a time. It defines what the output should be.
part proofs/plain

import ./columns { Column, Cursor, Output, character_at, ends_a_line, is_line_ending }
import ./stops { Stops }

// Appends what the command prints for this text.
pub fn write(text: [u8], stops: Stops, output: Output, edit cursor: Cursor, edit out: List<u8>) {
  var final_columns = List<Column>()
  match output {
    :text => expand(text, stops, false, edit cursor, edit out, edit final_columns)
    :final_columns => {
      var unused = List<u8>()
      expand(text, stops, true, edit cursor, edit unused, edit final_columns)
      for column in final_columns { columns.report(column, edit out) }
    }
  }
}

// Appends the expanded text to `out`. If `reports_columns` is set, it also appends the final column
// of each line that ends in this text to `final_columns`.
pub fn expand(
  text: [u8],
  stops: Stops,
  reports_columns: Bool,
  edit cursor: Cursor,
  edit out: List<u8>,
  edit final_columns: List<Column>,
) {
  claim out.size >= (old out).size and out[..(old out).size] == old out
  claim only_tabs_became_spaces(text, out[(old out).size..])
  claim every i in (old out).size..out.size { out[i] != '\t' }

  var at: Size = 0
  while at < text.size {
    invariant only_tabs_became_spaces(text[..at], out[(old out).size..])

    spec done = out[(old out).size..]
    spec start = at
    at += expand_character(
      text,
      at,
      stops,
      reports_columns,
      edit cursor,
      edit out,
      edit final_columns,
    )
    proof if text[start] == '\t' { tab_became_spaces(text[..at], done, out[(old out).size..]) }
  }
}

// Expands the character at `at`, and returns its size.
fn expand_character(
  text: [u8],
  at: Size,
  stops: Stops,
  reports_columns: Bool,
  edit cursor: Cursor,
  edit out: List<u8>,
  edit final_columns: List<Column>,
) -> Size {
  require at < text.size
  claim if text[at] == '\t' {
    stops.is_next_after(old cursor.column, cursor.column)
      and out == old out + repeated_byte(' ', cursor.column - old cursor.column)
  } else {
    out == old out + text[at..at + result]
  }

  claim if text[at] == '\n' or text[at] == '\r' { cursor.column == 0 }

  byte = text[at]
  character = character_at(text, at)
  if byte == '\t' {
    stop = stops.next_after(cursor.column)
    out.grow_by(stop - cursor.column, ' ')
    cursor.column = stop
  } else if is_line_ending(byte) {
    out.push(byte)
    if reports_columns and ends_a_line(byte, cursor.last_byte) { final_columns.push(cursor.column) }
    cursor.column = 0
  } else {
    out.extend(text[at..at + character.size])
    cursor.column += character.width
  }

  cursor.last_byte = text[at + character.size - 1]
  character.size
}

// Whether `out` is `text` with one or more spaces in place of each tab, and no other change.
pub spec fn only_tabs_became_spaces(text: [u8], out: [u8]) -> Bool {
  decreases text.size

  last = text.last() else return out.size == 0
  rest = text[..text.size - 1]
  if last == '\t' {
    any start in 0..out.size {
      only_tabs_became_spaces(rest, out[..start]) and every i in start..out.size { out[i] == ' ' }
    }
  } else {
    out.size > 0
      and out[out.size - 1] == last
      and only_tabs_became_spaces(rest, out[..out.size - 1])
  }
}
