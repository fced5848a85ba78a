// The expander that takes one character at a time. It defines what the output should be without
// `--terminal`.
part proofs/plain

import ./columns { Cursor, Output, character_at, ends_a_line, is_line_ending }
import ./meaning { input_of, is_inside, report_line }
import ./stops { Stops }

// Appends what the command prints for this text.
pub fn write(text: [u8], stops: Stops, output: Output, edit cursor: Cursor, edit out: List<u8>) {
  spec input = input_of(text, stops, output, old cursor)
  claim out == old out + input.printed(text.size)
  claim input.is_cursor(text.size, cursor)
  claim if output is :text { only_tabs_became_spaces(text, out[(old out).size..]) }
  claim every i in (old out).size..out.size { out[i] != '\t' }

  var at: Size = 0
  while at < text.size {
    invariant if output is :text { only_tabs_became_spaces(text[..at], out[(old out).size..]) }
    invariant at <= text.size and not is_inside(text, at) and input.is_cursor(at, cursor)
    invariant out == old out + input.printed(at)

    spec done = out[(old out).size..]
    spec start = at
    proof if text[at] is not '\t' | '\n' | '\r' { meaning.character_moves_by_its_width(input, at) }
    at += write_character(text, at, stops, output, edit cursor, edit out)
    proof if output is :text and text[start] == '\t' {
      tab_became_spaces(text[..at], done, out[(old out).size..])
    }
  }
}

// Appends what's printed for the character at `at`, and returns its size.
fn write_character(
  text: [u8],
  at: Size,
  stops: Stops,
  output: Output,
  edit cursor: Cursor,
  edit out: List<u8>,
) -> Size {
  require at < text.size
  claim result == columns.size_at(text, at) and cursor.last_byte == text[at + result - 1]
  claim if text[at] == '\t' {
    stops.is_next_after(old cursor.column, cursor.column)
      and cursor.column == stops.stop_after(old cursor.column)
  }

  claim if text[at] == '\n' or text[at] == '\r' { cursor.column == 0 }
  claim if text[at] is not '\t' | '\n' | '\r' {
    cursor.column == old cursor.column + columns.width_at(text, at)
  }

  claim if output is :final_columns {
    if ends_a_line(text[at], old cursor.last_byte) {
      out == old out + report_line(old cursor.column)
    } else {
      out == old out
    }
  } else if text[at] == '\t' {
    out == old out + repeated_byte(' ', cursor.column - old cursor.column)
  } else {
    out == old out + text[at..at + result]
  }

  byte = text[at]
  character = character_at(text, at)
  column = if byte == '\t' {
    stops.next_after(cursor.column)
  } else if is_line_ending(byte) {
    0
  } else {
    cursor.column + character.width
  }

  match output {
    :text if byte == '\t' => out.grow_by(column - cursor.column, ' ')
    :text => out.extend(text[at..at + character.size])
    :final_columns => if ends_a_line(byte, cursor.last_byte) {
      columns.report(cursor.column, edit out)
    }
  }

  cursor = Cursor { column, last_byte: text[at + character.size - 1] }
  character.size
}

// Whether `out` is `text` with one or more spaces in place of each tab, and no other change.
pub spec fn only_tabs_became_spaces(text: [u8], out: [u8]) -> Bool {
  decreases text.size

  last = text.last() else return out.size == 0
  rest = text[..text.size - 1]
  if last == '\t' {
    any start in 0..out.size {
      only_tabs_became_spaces(rest, out[..start]) and every i in start..out.size { out[i] == ' ' }
    }
  } else {
    out.size > 0
      and out[out.size - 1] == last
      and only_tabs_became_spaces(rest, out[..out.size - 1])
  }
}
