// Why each piece carries on from the last.
part of stream

// Whether there's a trimmer just if the settings call for one.
spec fn is_for(trimmer: Trimmer?, settings: Settings) -> Bool {
  if trimmer is some(trimming) {
    settings.trims and identical(trimming.settings, settings)
  } else {
    not settings.trims
  }
}

// The text's first `size` bytes end between characters, and with any that the trimmer holds.
spec fn has_read(text: [u8], size: Int, trimmer: Trimmer?) -> Bool {
  if trimmer is some(trimming) {
    trimming.has_read(text, size)
  } else {
    0 <= size <= text.size and not is_inside(text, size)
  }
}

// How many of the input's bytes have been read, and aren't held.
spec fn passed(input: io.Reader, trimmer: Trimmer?) -> Int {
  if trimmer is some(trimming) { trimming.passed(input) } else { input.position() }
}

// What the expander is given of the whole text.
spec fn given_listing(settings: Settings, text: [u8]) -> Listing {
  if settings.trims { trim.kept_listing(settings.listing(text)) } else { settings.listing(text) }
}

// How much it's given of the text's first `size` bytes.
spec fn given_size(settings: Settings, text: [u8], size: Int) -> Int {
  if settings.trims { trim.place(settings.listing(text), size) } else { size }
}

// The expander has been given its share of the text's first `size` bytes, and this is its output.
spec fn has_expanded(
  settings: Settings,
  text: [u8],
  size: Int,
  expander: Expander,
  printed: [u8],
) -> Bool {
  (given, end) = (given_listing(settings, text), given_size(settings, text, size))
  printed == given.untrimmed(end) and match expander {
    :fast(cursor) => not settings.is_terminal and given.input().is_cursor(end, cursor)
    :terminal(cursor) => settings.is_terminal and given.capture().is_cursor(end, cursor)
  }
}

proof fn piece_continues(
  settings: Settings,
  text: [u8],
  from: Int,
  to: Int,
  piece: [u8],
  before: Expander,
  after: Expander,
  printed: [u8],
  added: [u8],
) {
  spec listing = settings.listing(text)
  spec (given, start) = (given_listing(settings, text), given_size(settings, text, from))

  require 0 <= from <= to <= text.size, not is_inside(text, from), not is_inside(text, to)
  require if settings.trims {
    trim.is_kept_part(listing, from, to, piece)
  } else {
    piece == text[from..to]
  }

  require has_expanded(settings, text, from, before, printed)
  require before.moves(piece, settings.stops, settings.output, after, added)

  claim has_expanded(settings, text, to, after, printed + added)

  trim.kept_only_grows(listing, to, text.size)
  trim.has_same_columns(listing, from)
  trim.has_same_columns(listing, to)
  match before {
    :fast(cursor) => input_continues(given.input(), start, cursor, piece)
    :terminal(cursor) => capture_continues(given.capture(), start, cursor, piece, piece.size)
  }
}

proof fn input_continues(input: Input, from: Int, before: Cursor, piece: [u8]) {
  spec to = from + piece.size
  spec part = input_of(piece, input.stops, input.output, before)

  require 0 <= from, to <= input.text.size, piece == input.text[from..to]
  require not is_inside(input.text, from),
    not is_inside(input.text, to),
    input.is_cursor(from, before)

  claim part.column(piece.size) == input.column(to)
    and part.byte_before(piece.size) == input.byte_before(to)
  claim input.printed(to) == input.printed(from) + part.printed(piece.size)

  cuts.part_expands_alike(input, from, to, piece.size)
}

// The first `size` bytes of a piece expand just as they do in the whole capture.
proof fn capture_continues(
  capture: Capture,
  from: Int,
  before: terminal.Cursor,
  piece: [u8],
  size: Int,
) {
  spec to = from + piece.size
  spec part = capture_of(piece, capture.stops, capture.output, before)

  require 0 <= from, to <= capture.text.size, piece == capture.text[from..to]
  require not is_inside(capture.text, from), not is_inside(capture.text, to)
  require capture.is_cursor(from, before), 0 <= size <= piece.size

  claim part.sequence(size) == capture.sequence(from + size)
    and part.column(size) == capture.column(from + size)
    and part.furthest(size) == capture.furthest(from + size)
    and part.has_bytes(size) == capture.has_bytes(from + size)
  claim capture.printed(from + size) == capture.printed(from) + part.printed(size)

  decreases size

  if size > 0 {
    capture_continues(capture, from, before, piece, size - 1)
    cuts.part_has_same_column(capture.text, from, to, from + size - 1)
  }
}
