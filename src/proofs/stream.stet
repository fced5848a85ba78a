// Why each piece carries on from the last.
part of stream

spec fn continues(input: Input, from: Int, to: Int, cursor: Cursor, out: [u8]) -> Bool {
  to <= input.text.size
    and not is_inside(input.text, to)
    and input.is_cursor(to, cursor)
    and input.printed(to) == input.printed(from) + out
}

proof fn piece_continues(input: Input, from: Int, before: Cursor, piece: [u8]) {
  spec to = from + piece.size
  spec part = input_of(piece, input.stops, input.output, before)

  require 0 <= from, to <= input.text.size, piece == input.text[from..to]
  require not is_inside(input.text, from),
    not is_inside(input.text, to),
    input.is_cursor(from, before)

  claim part.column(piece.size) == input.column(to)
    and part.byte_before(piece.size) == input.byte_before(to)
  claim input.printed(to) == input.printed(from) + part.printed(piece.size)

  cuts.part_expands_alike(input, from, to, piece.size)
}

spec fn capture_continues(
  capture: Capture,
  from: Int,
  to: Int,
  cursor: terminal.Cursor,
  out: [u8],
) -> Bool {
  to <= capture.text.size
    and not is_inside(capture.text, to)
    and capture.is_cursor(to, cursor)
    and capture.printed(to) == capture.printed(from) + out
}

// The first `size` bytes of a piece expand just as they do in the whole capture.
proof fn captured_piece_continues(
  capture: Capture,
  from: Int,
  before: terminal.Cursor,
  piece: [u8],
  size: Int,
) {
  spec to = from + piece.size
  spec part = capture_of(piece, capture.stops, capture.output, before)

  require 0 <= from, to <= capture.text.size, piece == capture.text[from..to]
  require not is_inside(capture.text, from), not is_inside(capture.text, to)
  require capture.is_cursor(from, before), 0 <= size <= piece.size

  claim part.sequence(size) == capture.sequence(from + size)
    and part.column(size) == capture.column(from + size)
    and part.furthest(size) == capture.furthest(from + size)
    and part.has_bytes(size) == capture.has_bytes(from + size)
  claim capture.printed(from + size) == capture.printed(from) + part.printed(size)

  decreases size

  if size > 0 {
    captured_piece_continues(capture, from, before, piece, size - 1)
    cuts.part_has_same_column(capture.text, from, to, from + size - 1)
  }
}

// The expander has been given what's kept of the first `size` bytes, and this is its output.
spec fn has_expanded(listing: Listing, size: Int, expander: Expander, printed: [u8]) -> Bool {
  (kept, end) = (trim.kept_listing(listing), trim.place(listing, size))
  printed == kept.untrimmed(end) and match expander {
    :ordinary(cursor) => not listing.is_terminal and kept.input().is_cursor(end, cursor)
    :capture(cursor) => listing.is_terminal and kept.capture().is_cursor(end, cursor)
  }
}

// Whether this is what's kept of the bytes from one character to a later one.
spec fn is_kept_part(text: [u8], output: Output, from: Int, to: Int, part: [u8]) -> Bool {
  0 <= from <= to <= text.size
    and not is_inside(text, from)
    and not is_inside(text, to)
    and trim.kept_of(text, output, to) == trim.kept_of(text, output, from) + part
}

// The first `size` bytes end between characters, and with this many tabs.
spec fn are_waiting(text: [u8], size: Int, tabs: Int) -> Bool {
  trim.are_tabs(text, size - tabs, size) and not is_inside(text, size)
}

proof fn kept_part_continues(
  listing: Listing,
  from: Int,
  to: Int,
  part: [u8],
  before: Expander,
  after: Expander,
  printed: [u8],
  added: [u8],
) {
  spec (kept, start) = (trim.kept_listing(listing), trim.place(listing, from))

  require is_kept_part(listing.text, listing.output, from, to, part)
  require has_expanded(listing, from, before, printed)
  require before.moves(part, listing.stops, listing.output, after, added)

  claim has_expanded(listing, to, after, printed + added)

  trim.kept_only_grows(listing.text, listing.output, to, listing.text.size)
  trim.has_same_columns(listing, from)
  trim.has_same_columns(listing, to)
  match before {
    :ordinary(cursor) => piece_continues(kept.input(), start, cursor, part)
    :capture(cursor) => captured_piece_continues(kept.capture(), start, cursor, part, part.size)
  }
}

// All that's left to print is the number of any last line that has no ending.
spec fn is_complete(listing: Listing, expander: Expander, printed: [u8]) -> Bool {
  listing.all_printed()
    == if listing.output is :final_columns and expander.unfinished_line() is some(column) {
      printed + meaning.report_line(column)
    } else {
      printed
    }
}

proof fn last_run_completes(
  listing: Listing,
  from: Int,
  part: [u8],
  before: Expander,
  after: Expander,
  printed: [u8],
  added: [u8],
) {
  spec size = listing.text.size

  require trim.are_tabs(listing.text, from, size), has_expanded(listing, from, before, printed)
  require part == if from < size and listing.output is :final_columns { [0] } else { [] }
  require before.moves(part, listing.stops, listing.output, after, added)

  claim is_complete(listing, after, printed + added)

  trim.drops_run(listing.text, listing.output, from, size)
  kept_part_continues(listing, from, size, part, before, after, printed, added)
  trim.kept_text_expands_right(listing)
}
