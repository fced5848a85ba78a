// The expander that the command uses. It copies each tab-free run whole.
part proofs/fast

import masks
import ./columns { Column, Cursor, character_at, ends_a_line, is_line_ending }
import ./plain
import ./stops { Stops }

// Each of these takes one column.
const printable = ascii_set_where(byte => byte is ' '..='~')

// This many bytes are tested or copied at once.
const block = 64
const spaces = [u8(' '); 32]

pub simd fn expand(
  text: [u8],
  stops: Stops,
  reports_columns: Bool,
  edit cursor: Cursor,
  edit out: List<u8>,
  edit final_columns: List<Column>,
) {
  claim same as plain.expand

  var at: Size = 0
  spec var passes = 0
  loop {
    invariant at == plain.expand.after(passes).at and out == plain.expand.after(passes).out
    invariant cursor == plain.expand.after(passes).cursor
    invariant final_columns == plain.expand.after(passes).final_columns

    // One pass here stands for the plain loop's passes over a whole run, and one more for its tab.
    spec run_end = at + text[at..].find_or_end('\t')
    spec before = progress(cursor, final_columns)
    proof plain_copies_run(
      text,
      stops,
      reports_columns,
      old cursor,
      old out,
      old final_columns,
      passes,
      at,
      run_end,
      before,
    )
    spec passes += character_count(text, at, run_end)

    var tab = at
    if short_run(text, at, reports_columns) is some(run) {
      tab += run.size
      append_first(edit out, run.size, text[at..at + block])
      proof measure_last_line(text, at, at + run.last_line, tab, reports_columns, before)
      cursor.column = run.size - run.last_line + if run.last_line == 0 { cursor.column } else { 0 }
    } else {
      tab += text[at..].find_or_end('\t')
      prove tab == run_end
      out.extend(text[at..tab])
      measure(text, at, tab, reports_columns, edit cursor, edit final_columns)
      if tab == text.size { return }
    }

    stop = stops.next_after(cursor.column)
    append_spaces(edit out, stop - cursor.column)
    cursor = Cursor { column: stop, last_byte: '\t' }
    at = tab + 1
    spec passes += 1
  }
}

// The run's last line starts `last_line` bytes into it, or before it if that's 0.
data ShortRun { size: Size, last_line: Size }

// Finds the run that starts at `at` without a loop, as suits text with many tabs. Returns none
// unless a tab ends the run within a block, its last line is printable ASCII, and it has no line to
// report.
inline fn short_run(text: [u8], at: Size, reports_columns: Bool) -> ShortRun? {
  claim if result is some(run) {
    at + block <= text.size
      and run.size < block
      and is_run(text, at, at + run.size)
      and only_last_line_counts(text, at, at + run.last_line, at + run.size, reports_columns)
  }

  if at + block > text.size { return none }
  tabs = masks.bitmask_x64(k => text[at + k] == '\t')
  if tabs == 0 { return none }
  size = masks.first_set_bit(tabs)

  in_run = (tabs - 1) & ~tabs
  unprintable = masks.bitmask_x64(k => text[at + k] is not ' '..='~') & in_run
  line_endings = masks.bitmask_x64(k => is_line_ending(text[at + k])) & in_run
  last_line = if reports_columns { 0 } else { line_endings.bit_width() }
  if unprintable.bit_width() > last_line { return none }

  prove size < block and text[at + size] == '\t' and every k in 0..size { text[at + k] != '\t' }
  prove every k in 0..64 { has_bit(in_run, k) == (k < size) }
  prove last_line <= size and (last_line == 0 or is_line_ending(text[at + last_line - 1]))
  prove every k in last_line..size { text[at + k] is ' '..='~' }
  ShortRun { size, last_line }
}

// Moves the cursor over `text[start..end]`, which has no tabs.
inline fn measure(
  text: [u8],
  start: Size,
  end: Size,
  reports_columns: Bool,
  edit cursor: Cursor,
  edit final_columns: List<Column>,
) {
  proved require is_run(text, start, end)
  claim progress(cursor, final_columns)
    == after_run(text, start, end, reports_columns, progress(old cursor, old final_columns))

  spec goal = after_run(text, start, end, reports_columns, progress(cursor, final_columns))
  var at = start

  // Only the run's last line can affect a tab, so the others are only measured to be reported.
  if not reports_columns and text[start..end].find_last('\n') is some(offset) {
    proof skip_lines(text, at, at + offset, end, progress(cursor, final_columns))
    at += offset + 1
    cursor = Cursor { column: 0, last_byte: '\n' }
  }

  while at < end {
    invariant start <= at <= end
    invariant if columns_fit(text, start, end, old cursor.column) {
      columns_fit(text, at, end, cursor.column)
    }

    invariant after_run(text, at, end, reports_columns, progress(cursor, final_columns)) == goal
    decreases end - at

    byte = text[at]
    if printable.has(byte) {
      next = text.skip(at, printable)
      proof skip_printable(text, at, next, end, reports_columns, progress(cursor, final_columns))
      cursor.column += next - at
      at = next
    } else if is_line_ending(byte) {
      if reports_columns and ends_a_line(byte, cursor.last_byte) {
        final_columns.push(cursor.column)
      }

      cursor.column = 0
      at += 1
    } else {
      character = character_at(text, at)
      cursor.column += character.width
      at += character.size
    }

    cursor.last_byte = text[at - 1]
  }
}

inline fn append_spaces(edit out: List<u8>, count: Int) {
  if count <= spaces.size { append_first(edit out, count, spaces) } else { out.grow_by(count, ' ') }
}

// Appends the first `count` of the bytes. If their size is fixed, copying them all takes one or two
// instructions, where copying just those would take a call and some hard-to-predict branches.
inline fn append_first(edit out: List<u8>, count: Int, bytes: [u8]) {
  end = out.size + count
  out.extend(bytes)
  out.truncate(end)
}
