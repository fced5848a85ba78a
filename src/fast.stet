// The expander that the command uses. It copies each tab-free run whole.
import masks
import ./columns { Column, Cursor, character_at, ends_a_line, is_line_ending }
import ./plain
import ./stops { Stops }

// Each of these takes one column.
const printable = ascii_set_where(byte => byte is ' '..='~')

// This many bytes are tested or copied at once.
const block = 64
const spaces = [u8(' '); 32]

pub simd fn expand(
  text: [u8],
  stops: Stops,
  reports_columns: Bool,
  edit cursor: Cursor,
  edit out: List<u8>,
  edit final_columns: List<Column>,
) {
  tested claim same as plain.expand

  var at: Size = 0
  loop {
    var tab = at
    if short_run(text, at, reports_columns, cursor.column) is some(run) {
      tab += run.size
      append_first(edit out, run.size, text[at..at + block])
      cursor.column = run.end_column
    } else {
      tab += text[at..].find_or_end('\t')
      out.extend(text[at..tab])
      measure(text, at, tab, reports_columns, edit cursor, edit final_columns)
      if tab == text.size { return }
    }

    stop = stops.next_after(cursor.column)
    append_spaces(edit out, stop - cursor.column)
    cursor = Cursor { column: stop, last_byte: '\t' }
    at = tab + 1
  }
}

data ShortRun { size: Size, end_column: Column }

// Measures the run that starts at `at` without a loop, as suits text with many tabs. Returns none
// unless a tab ends the run within a block, its last line is printable ASCII, and it has no line to
// report.
inline fn short_run(text: [u8], at: Size, reports_columns: Bool, column: Column) -> ShortRun? {
  if at + block > text.size { return none }
  tabs = masks.bitmask_x64(k => text[at + k] == '\t')
  if tabs == 0 { return none }
  size = masks.first_set_bit(tabs)

  in_run = (tabs - 1) & ~tabs
  unprintable = masks.bitmask_x64(k => text[at + k] is not ' '..='~') & in_run
  line_endings = masks.bitmask_x64(k => is_line_ending(text[at + k])) & in_run
  last_line = if reports_columns { 0 } else { line_endings.bit_width() }
  if unprintable.bit_width() > last_line { return none }
  ShortRun { size, end_column: size - last_line + if last_line == 0 { column } else { 0 } }
}

// Moves the cursor over `text[start..end]`, which has no tabs.
inline fn measure(
  text: [u8],
  start: Size,
  end: Size,
  reports_columns: Bool,
  edit cursor: Cursor,
  edit final_columns: List<Column>,
) {
  var at = start

  // Only the run's last line can affect a tab, so the others are only measured to be reported.
  if not reports_columns and text[start..end].find_last('\n') is some(offset) {
    at += offset + 1
    cursor = Cursor { column: 0, last_byte: '\n' }
  }

  while at < end {
    byte = text[at]
    if printable.has(byte) {
      next = text.skip(at, printable)
      cursor.column += next - at
      at = next
    } else if is_line_ending(byte) {
      if reports_columns and ends_a_line(byte, cursor.last_byte) {
        final_columns.push(cursor.column)
      }

      cursor.column = 0
      at += 1
    } else {
      character = character_at(text, at)
      cursor.column += character.width
      at += character.size
    }

    cursor.last_byte = text[at - 1]
  }
}

inline fn append_spaces(edit out: List<u8>, count: Int) {
  if count <= spaces.size { append_first(edit out, count, spaces) } else { out.grow_by(count, ' ') }
}

// Appends the first `count` of the bytes. If their size is fixed, copying them all takes one or two
// instructions, where copying just those would take a call and some hard-to-predict branches.
inline fn append_first(edit out: List<u8>, count: Int, bytes: [u8]) {
  end = out.size + count
  out.extend(bytes)
  out.truncate(end)
}
