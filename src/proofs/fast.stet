// Why copying a run whole gives the plain expander's results.
part of fast

// What the plain expander's loop changes, apart from its output.
spec data Progress { column: Int, last_byte: u8, final_columns: List<Int> }

spec fn progress(cursor: Cursor, final_columns: [Column]) -> Progress {
  Progress { column: cursor.column, last_byte: cursor.last_byte, final_columns }
}

// `text[start..end]` has no tabs, and doesn't end inside a character.
spec fn is_run(text: [u8], start: Int, end: Int) -> Bool {
  0 <= start <= end <= text.size
    and (end == text.size or text[end] == '\t')
    and every i in start..end { text[i] != '\t' }
}

spec fn column_after(text: [u8], at: Size, column: Int) -> Int {
  require at < text.size

  if is_line_ending(text[at]) { 0 } else { column + character_at(text, at).width }
}

spec fn after_character(text: [u8], at: Size, reports_columns: Bool, before: Progress) -> Progress {
  require at < text.size

  character = character_at(text, at)
  is_reported = reports_columns and ends_a_line(text[at], before.last_byte)
  Progress {
    column: column_after(text, at, before.column),
    last_byte: text[at + character.size - 1],
    final_columns: if is_reported {
      before.final_columns + [before.column]
    } else {
      before.final_columns
    },
  }
}

// Takes the characters of `text[at..end]` one at a time.
spec fn after_run(
  text: [u8],
  at: Int,
  end: Int,
  reports_columns: Bool,
  before: Progress,
) -> Progress {
  decreases text.size - at

  if not 0 <= at < min(end, text.size) { return before }
  next = at + character_at(text, at).size
  after_run(text, next, end, reports_columns, after_character(text, at, reports_columns, before))
}

// No column in `text[at..end]` overflows, as is so wherever the plain expander returns.
spec fn columns_fit(text: [u8], at: Int, end: Int, column: Int) -> Bool {
  decreases text.size - at

  if column > Int.max_value() { return false }
  if not 0 <= at < min(end, text.size) { return true }
  columns_fit(text, at + character_at(text, at).size, end, column_after(text, at, column))
}

// The plain loop makes one pass for each character.
spec fn character_count(text: [u8], at: Int, end: Int) -> Int {
  claim result >= 0
  decreases text.size - at

  if not 0 <= at < min(end, text.size) { return 0 }
  1 + character_count(text, at + character_at(text, at).size, end)
}

// Printable ASCII can be measured by its size.
proof fn skip_printable(
  text: [u8],
  at: Int,
  next: Int,
  end: Int,
  reports_columns: Bool,
  before: Progress,
) {
  require 0 <= at <= next <= end <= text.size
  require every i in at..next { text[i] is ' '..='~' }
  claim after_run(text, at, end, reports_columns, before)
    == after_run(text, next, end, reports_columns, Progress {
      column: before.column + next - at,
      last_byte: if next == at { before.last_byte } else { text[next - 1] },
      final_columns: before.final_columns,
    })

  claim if columns_fit(text, at, end, before.column) {
    columns_fit(text, next, end, before.column + next - at)
  }

  decreases next - at

  if at < next {
    skip_printable(
      text,
      at + 1,
      next,
      end,
      reports_columns,
      after_character(text, at, reports_columns, before),
    )
  }
}

// If columns aren't reported, nothing before a line ending matters.
proof fn skip_lines(text: [u8], at: Int, ending: Int, end: Int, before: Progress) {
  require 0 <= at <= ending < end <= text.size, is_line_ending(text[ending])
  claim after_run(text, at, end, false, before)
    == after_run(text, ending + 1, end, false, Progress {
      column: 0,
      last_byte: text[ending],
      final_columns: before.final_columns,
    })

  claim if columns_fit(text, at, end, before.column) { columns_fit(text, ending + 1, end, 0) }
  decreases ending - at

  if at < ending {
    skip_lines(
      text,
      at + character_at(text, at).size,
      ending,
      end,
      after_character(text, at, false, before),
    )
  }
}

// Over a run, the plain loop copies every byte, and makes the progress that `after_run` describes.
proof fn plain_copies_run(
  text: [u8],
  stops: Stops,
  reports_columns: Bool,
  cursor: Cursor,
  out: List<u8>,
  final_columns: List<Column>,
  pass: Int,
  at: Int,
  end: Int,
  before: Progress,
) {
  spec run = plain.expand.given(text, stops, reports_columns, cursor, out, final_columns)
  spec end_pass = pass + character_count(text, at, end)

  require run.after(run.passes()).at == text.size
  require is_run(text, at, end), run.after(pass).at == at
  require before == progress(run.after(pass).cursor, run.after(pass).final_columns)

  claim run.after(end_pass).at == end
  claim run.after(end_pass).out == run.after(pass).out + text[at..end]
  claim progress(run.after(end_pass).cursor, run.after(end_pass).final_columns)
    == after_run(text, at, end, reports_columns, before)
  claim columns_fit(text, at, end, before.column)

  decreases end - at

  if at < end {
    plain_copies_run(
      text,
      stops,
      reports_columns,
      cursor,
      out,
      final_columns,
      pass + 1,
      at + character_at(text, at).size,
      end,
      after_character(text, at, reports_columns, before),
    )
  }
}

// `text[last_line..end]` is printable ASCII, and whatever is before it in the run can be skipped.
spec fn only_last_line_counts(
  text: [u8],
  at: Int,
  last_line: Int,
  end: Int,
  reports_columns: Bool,
) -> Bool {
  0 <= at <= last_line <= end <= text.size
    and (last_line == at or not reports_columns and is_line_ending(text[last_line - 1]))
    and every i in last_line..end { text[i] is ' '..='~' }
}

proof fn measure_last_line(
  text: [u8],
  at: Int,
  last_line: Int,
  end: Int,
  reports_columns: Bool,
  before: Progress,
) {
  require only_last_line_counts(text, at, last_line, end, reports_columns)
  claim after_run(text, at, end, reports_columns, before).column
    == end - last_line + if last_line == at { before.column } else { 0 }
  claim after_run(text, at, end, reports_columns, before).final_columns == before.final_columns

  if last_line == at {
    skip_printable(text, at, end, end, reports_columns, before)
  } else {
    // The line ending resets the column, whatever came before it.
    skip_lines(text, at, last_line - 1, end, before)

    // From there, each byte is one column.
    skip_printable(text, last_line, end, end, false, Progress {
      ..before,
      column: 0,
      last_byte: text[last_line - 1],
    })
  }
}
