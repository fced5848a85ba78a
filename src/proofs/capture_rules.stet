// Why the rules of `--terminal` hold.
part of capture_rules

// The only difference on the way is that a line is reported at its LF, and not at a CR before that.
pub proof fn ordinary_start(text: [u8], stops: Stops, output: Output, size: Int) {
  spec capture = capture_of(text, stops, output, Cursor {})
  spec input = input_of(text, stops, output, columns.Cursor {})
  spec is_after_cr = input.byte_before(size) == '\r'

  require is_ordinary(text), 0 <= size <= text.size

  claim capture.sequence(size) is :outside and capture.column(size) == input.column(size)
  claim is_after_cr or capture.furthest(size) == input.column(size)
  claim if is_after_cr and output is :final_columns {
    input.printed(size) == capture.printed(size) + report_line(capture.furthest(size))
  } else {
    input.printed(size) == capture.printed(size)
  }

  decreases size

  if size > 0 { ordinary_start(text, stops, output, size - 1) }
}

pub spec fn are_alike(a: Capture, a_size: Int, b: Capture, b_size: Int) -> Bool {
  a.sequence(a_size) == b.sequence(b_size)
    and a.column(a_size) == b.column(b_size)
    and a.furthest(a_size) == b.furthest(b_size)
    and (a.output is :text or a.printed(a_size) == b.printed(b_size))
}

pub proof fn same_before_color(capture: Capture, colored: Capture, at: Int, size: Int, end: Int) {
  require has_color_added(capture, colored, at, size), 0 <= end <= at
  claim are_alike(capture, end, colored, end) and capture.column(end) <= capture.furthest(end)
  decreases end

  if end > 0 {
    same_before_color(capture, colored, at, size, end - 1)
    cuts.part_has_same_column(capture.text, 0, at, end - 1)
    cuts.part_has_same_column(colored.text, 0, at, end - 1)
  }
}

pub proof fn same_after_color(capture: Capture, colored: Capture, at: Int, size: Int, end: Int) {
  require has_color_added(capture, colored, at, size), at <= end <= capture.text.size
  claim are_alike(capture, end, colored, end + size)
  decreases end

  if end == at {
    same_before_color(capture, colored, at, size, at)
    terminal.passes_color(colored, at, at + size)
    captures.prints_run(colored, at, at + size)
  } else {
    same_after_color(capture, colored, at, size, end - 1)
    cuts.part_has_same_column(capture.text, at, capture.text.size, end - 1)
    cuts.part_has_same_column(colored.text, at + size, colored.text.size, end - 1 + size)
  }
}
