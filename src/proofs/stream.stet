// Why each piece carries on from the last.
part of stream

spec fn continues(input: Input, from: Int, to: Int, cursor: Cursor, out: [u8]) -> Bool {
  to <= input.text.size
    and not is_inside(input.text, to)
    and input.is_cursor(to, cursor)
    and input.printed(to) == input.printed(from) + out
}

proof fn piece_continues(input: Input, from: Int, before: Cursor, piece: [u8]) {
  spec to = from + piece.size
  spec part = input_of(piece, input.stops, input.output, before)

  require 0 <= from, to <= input.text.size, piece == input.text[from..to]
  require not is_inside(input.text, from),
    not is_inside(input.text, to),
    input.is_cursor(from, before)

  claim part.column(piece.size) == input.column(to)
    and part.byte_before(piece.size) == input.byte_before(to)
  claim input.printed(to) == input.printed(from) + part.printed(piece.size)

  cuts.part_expands_alike(input, from, to, piece.size)
}

spec fn capture_continues(
  capture: Capture,
  from: Int,
  to: Int,
  cursor: terminal.Cursor,
  out: [u8],
) -> Bool {
  to <= capture.text.size
    and not is_inside(capture.text, to)
    and capture.is_cursor(to, cursor)
    and capture.printed(to) == capture.printed(from) + out
}

// The first `size` bytes of a piece expand just as they do in the whole capture.
proof fn captured_piece_continues(
  capture: Capture,
  from: Int,
  before: terminal.Cursor,
  piece: [u8],
  size: Int,
) {
  spec to = from + piece.size
  spec part = capture_of(piece, capture.stops, capture.output, before)

  require 0 <= from, to <= capture.text.size, piece == capture.text[from..to]
  require not is_inside(capture.text, from), not is_inside(capture.text, to)
  require capture.is_cursor(from, before), 0 <= size <= piece.size

  claim part.sequence(size) == capture.sequence(from + size)
    and part.column(size) == capture.column(from + size)
    and part.furthest(size) == capture.furthest(from + size)
    and part.has_bytes(size) == capture.has_bytes(from + size)
  claim capture.printed(from + size) == capture.printed(from) + part.printed(size)

  decreases size

  if size > 0 {
    captured_piece_continues(capture, from, before, piece, size - 1)
    cuts.part_has_same_column(capture.text, from, to, from + size - 1)
  }
}

// The expander has been given what's kept of the first `size` bytes, and this is its output.
spec fn has_expanded(listing: Listing, size: Int, expander: Expander, printed: [u8]) -> Bool {
  (kept, end) = (trim.kept_listing(listing), trim.place(listing, size))
  printed == kept.untrimmed(end) and match expander {
    :fast(cursor) => not listing.is_terminal and kept.input().is_cursor(end, cursor)
    :terminal(cursor) => listing.is_terminal and kept.capture().is_cursor(end, cursor)
  }
}

proof fn kept_part_continues(
  listing: Listing,
  from: Int,
  to: Int,
  part: [u8],
  before: Expander,
  after: Expander,
  printed: [u8],
  added: [u8],
) {
  spec (kept, start) = (trim.kept_listing(listing), trim.place(listing, from))

  require is_kept_part(listing, from, to, part)
  require has_expanded(listing, from, before, printed)
  require before.moves(part, listing.stops, listing.output, after, added)

  claim has_expanded(listing, to, after, printed + added)

  trim.kept_only_grows(listing, to, listing.text.size)
  trim.has_same_columns(listing, from)
  trim.has_same_columns(listing, to)
  match before {
    :fast(cursor) => piece_continues(kept.input(), start, cursor, part)
    :terminal(cursor) => captured_piece_continues(kept.capture(), start, cursor, part, part.size)
  }
}
