// Why printable ASCII and color codes can be passed in bulk.
part of terminal

proof fn passes_printable(capture: Capture, from: Int, to: Int) {
  spec is_shown = capture.sequence(from) is :outside

  require 0 <= from < to <= capture.text.size, capture.sequence(from) is :outside | :string
  require every at in from..to { capture.text[at] is ' '..='~' }

  claim capture.sequence(to) == capture.sequence(from)
  claim capture.column(to) == capture.column(from) + if is_shown { to - from } else { 0 }
  claim capture.furthest(to) == max(capture.furthest(from), capture.column(to))

  decreases to

  if from + 1 < to { passes_printable(capture, from, to - 1) }
}

pub proof fn passes_color(capture: Capture, from: Int, to: Int) {
  require escapes.is_color(capture.text, from, to)

  claim capture.sequence(to) is :outside and capture.column(to) == capture.column(from)
  claim capture.furthest(to) == max(capture.furthest(from), capture.column(to))

  prove every at in from + 2..to {
    capture.sequence(at) is :counting(_) | :placing(_) | :parameters
      and capture.column(at) == capture.column(from)
      and capture.furthest(at) == max(capture.furthest(from), capture.column(from))
  }
}

// The sum that's worked out for a tab or a move right is the next column, and so fits if that does.
proof fn next_column(capture: Capture, at: Int) {
  spec (before, after) = (capture.column(at), capture.column(at + 1))

  require at >= 0

  claim if capture.byte(at) == '\t' { after == capture.stops.stop_after(before) }
  claim if capture.byte(at) is 'C' | 'b' and capture.sequence(at) is :counting(count) {
    after == before + max(count, 1)
  }
}
