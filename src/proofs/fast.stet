// Why copying runs whole gives what's meant.
part of fast

// The writer has printed all that comes before this position, and knows its column.
spec fn BatchWriter.is_at(self, view: View, stops: Stops, out: [u8]) -> Bool {
  input = view.input
  batches.starts_cleanly(input)
    and is_modest(input)
    and identical(stops, input.stops)
    and @output == input.output
    and @column == input.column(view.at)
    and out == @printed_before + input.printed(view.at)
}

// Text without tabs is printed as it is.
proof fn prints_run(view: View, text: [u8], from: Int, to: Int) {
  spec input = view.input

  require view.shows(text), input.output is :text, 0 <= from <= to <= text.size
  require every k in from..to { text[k] != '\t' }

  claim input.printed(view.at + to) == input.printed(view.at + from) + text[from..to]

  decreases to

  if from < to { prints_run(view, text, from, to - 1) }
}

// Printable ASCII can be measured by its size.
proof fn measures_printable(view: View, text: [u8], from: Int, to: Int) {
  spec input = view.input

  require view.shows(text), 0 <= from <= to <= text.size
  require every k in from..to { text[k] is ' '..='~' }

  claim input.column(view.at + to) == input.column(view.at + from) + to - from

  decreases to

  if from < to { measures_printable(view, text, from, to - 1) }
}

// The padding takes no columns, and is all that's printed for it.
proof fn passes_padding(input: Input, size: Int) {
  spec end = input.text.size

  require size >= end

  claim input.column(size) == input.column(end)
  claim input.printed(size)
    == input.printed(end) + if input.output is :text { repeated_byte(0, size - end) } else { [] }

  decreases size

  if size > end { passes_padding(input, size - 1) }
}

// If a text starts with the LF of a CR LF, the column before that makes no difference.
proof fn line_feed_resets(input: Input, size: Int) {
  spec reset = Input { ..input, start: 0 }

  require input.last_byte == '\r', input.byte(0) == '\n', size >= 1

  claim reset.column(size) == input.column(size) and reset.printed(size) == input.printed(size)

  decreases size

  if size > 1 { line_feed_resets(input, size - 1) }
}

spec fn is_modest(input: Input) -> Bool {
  0 <= input.start <= max_start and input.stops.widest_tab() <= max_tab
}

spec fn cannot_overflow(batch: Batch) -> Bool {
  batch.start <= 4 * max_start and batch.stops.widest_tab() <= max_tab
}

proof fn column_is_bounded(input: Input, size: Int) {
  require is_modest(input), size >= 0
  claim input.column(size) <= max_start + size * max_tab
  decreases size

  if size > 0 { column_is_bounded(input, size - 1) }
}
