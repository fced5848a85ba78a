// Why each piece carries on from the last.
part of stream

spec fn continues(input: Input, from: Int, to: Int, cursor: Cursor, out: [u8]) -> Bool {
  to <= input.text.size
    and not is_inside(input.text, to)
    and input.is_cursor(to, cursor)
    and input.printed(to) == input.printed(from) + out
}

proof fn piece_continues(input: Input, from: Int, before: Cursor, piece: [u8]) {
  spec to = from + piece.size
  spec part = input_of(piece, input.stops, input.output, before)

  require 0 <= from, to <= input.text.size, piece == input.text[from..to]
  require not is_inside(input.text, from),
    not is_inside(input.text, to),
    input.is_cursor(from, before)

  claim part.column(piece.size) == input.column(to)
    and part.byte_before(piece.size) == input.byte_before(to)
  claim input.printed(to) == input.printed(from) + part.printed(piece.size)

  cuts.part_expands_alike(input, from, to, piece.size)
}

spec fn capture_continues(
  capture: Capture,
  from: Int,
  to: Int,
  cursor: terminal.Cursor,
  out: [u8],
) -> Bool {
  to <= capture.text.size
    and not is_inside(capture.text, to)
    and capture.is_cursor(to, cursor)
    and capture.printed(to) == capture.printed(from) + out
}

// The first `size` bytes of a piece expand just as they do in the whole capture.
proof fn captured_piece_continues(
  capture: Capture,
  from: Int,
  before: terminal.Cursor,
  piece: [u8],
  size: Int,
) {
  spec to = from + piece.size
  spec part = capture_of(piece, capture.stops, capture.output, before)

  require 0 <= from, to <= capture.text.size, piece == capture.text[from..to]
  require not is_inside(capture.text, from), not is_inside(capture.text, to)
  require capture.is_cursor(from, before), 0 <= size <= piece.size

  claim part.sequence(size) == capture.sequence(from + size)
    and part.column(size) == capture.column(from + size)
    and part.furthest(size) == capture.furthest(from + size)
    and part.has_bytes(size) == capture.has_bytes(from + size)
  claim capture.printed(from + size) == capture.printed(from) + part.printed(size)

  decreases size

  if size > 0 {
    captured_piece_continues(capture, from, before, piece, size - 1)
    cuts.part_has_same_column(capture.text, from, to, from + size - 1)
  }
}
