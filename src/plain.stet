// The expander that takes one character at a time. It defines what the output should be.
part proofs/plain

import ./columns { Column, Cursor, Output, character_at, ends_a_line, is_line_ending }
import ./meaning { Input, input_of, is_inside, report_line }
import ./stops { Stops }

// Appends what the command prints for this text.
pub fn write(text: [u8], stops: Stops, output: Output, edit cursor: Cursor, edit out: List<u8>) {
  spec input = input_of(text, stops, output, old cursor)
  claim out == old out + input.printed(text.size)
  claim input.is_cursor(text.size, cursor)
  claim if output is :text { only_tabs_became_spaces(text, out[(old out).size..]) }
  claim every i in (old out).size..out.size { out[i] != '\t' }

  var final_columns = List<Column>()
  match output {
    :text => expand(text, stops, false, edit cursor, edit out, edit final_columns)
    :final_columns => {
      var unused = List<u8>()
      expand(text, stops, true, edit cursor, edit unused, edit final_columns)
      proof meaning.report_has_each_final_column(input, text.size)
      proof output_moves_no_column(input_of(text, stops, :text, old cursor), input, text.size)
      for done, column in final_columns {
        invariant out == old out + final_columns[..done].flat_map(each => report_line(each))
        invariant every i in (old out).size..out.size { out[i] != '\t' }

        columns.report(column, edit out)
      }
    }
  }
}

// Appends the expanded text to `out`. If `reports_columns` is set, it also appends the final column
// of each line that ends in this text to `final_columns`.
pub fn expand(
  text: [u8],
  stops: Stops,
  reports_columns: Bool,
  edit cursor: Cursor,
  edit out: List<u8>,
  edit final_columns: List<Column>,
) {
  spec input = input_of(text, stops, :text, old cursor)
  claim out == old out + input.printed(text.size)
  claim input.is_cursor(text.size, cursor)
  claim final_columns
    == old final_columns + if reports_columns { input.final_columns(text.size) } else { [] }

  claim out.size >= (old out).size and out[..(old out).size] == old out
  claim only_tabs_became_spaces(text, out[(old out).size..])
  claim every i in (old out).size..out.size { out[i] != '\t' }

  var at: Size = 0
  while at < text.size {
    invariant only_tabs_became_spaces(text[..at], out[(old out).size..])
    invariant at <= text.size and not is_inside(text, at) and input.is_cursor(at, cursor)
    invariant out == old out + input.printed(at)
    invariant final_columns
      == old final_columns + if reports_columns { input.final_columns(at) } else { [] }

    spec done = out[(old out).size..]
    spec start = at
    proof if text[at] is not '\t' | '\n' | '\r' { meaning.character_moves_by_its_width(input, at) }
    at += expand_character(
      text,
      at,
      stops,
      reports_columns,
      edit cursor,
      edit out,
      edit final_columns,
    )
    proof if text[start] == '\t' { tab_became_spaces(text[..at], done, out[(old out).size..]) }
  }
}

// Expands the character at `at`, and returns its size.
fn expand_character(
  text: [u8],
  at: Size,
  stops: Stops,
  reports_columns: Bool,
  edit cursor: Cursor,
  edit out: List<u8>,
  edit final_columns: List<Column>,
) -> Size {
  require at < text.size
  claim if text[at] == '\t' {
    stops.is_next_after(old cursor.column, cursor.column)
      and out == old out + repeated_byte(' ', cursor.column - old cursor.column)
  } else {
    out == old out + text[at..at + result]
  }

  claim if text[at] == '\n' or text[at] == '\r' { cursor.column == 0 }
  claim if text[at] is not '\t' | '\n' | '\r' {
    cursor.column == old cursor.column + columns.width_at(text, at)
  }

  claim if text[at] == '\t' { cursor.column == stops.stop_after(old cursor.column) }
  claim result == columns.size_at(text, at) and cursor.last_byte == text[at + result - 1]
  claim if reports_columns and ends_a_line(text[at], old cursor.last_byte) {
    final_columns == old final_columns + [old cursor.column]
  } else {
    final_columns == old final_columns
  }

  byte = text[at]
  character = character_at(text, at)
  if byte == '\t' {
    stop = stops.next_after(cursor.column)
    out.grow_by(stop - cursor.column, ' ')
    cursor.column = stop
  } else if is_line_ending(byte) {
    out.push(byte)
    if reports_columns and ends_a_line(byte, cursor.last_byte) { final_columns.push(cursor.column) }
    cursor.column = 0
  } else {
    out.extend(text[at..at + character.size])
    cursor.column += character.width
  }

  cursor.last_byte = text[at + character.size - 1]
  character.size
}

// Whether `out` is `text` with one or more spaces in place of each tab, and no other change.
pub spec fn only_tabs_became_spaces(text: [u8], out: [u8]) -> Bool {
  decreases text.size

  last = text.last() else return out.size == 0
  rest = text[..text.size - 1]
  if last == '\t' {
    any start in 0..out.size {
      only_tabs_became_spaces(rest, out[..start]) and every i in start..out.size { out[i] == ' ' }
    }
  } else {
    out.size > 0
      and out[out.size - 1] == last
      and only_tabs_became_spaces(rest, out[..out.size - 1])
  }
}
