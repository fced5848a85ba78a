// Why the expanders, given only what's kept, print what `--trim` should.
part of trim

// What's kept of the first `size` bytes.
pub spec fn kept_of(text: [u8], output: Output, size: Int) -> List<u8> {
  decreases size

  if size <= 0 { return [] }
  kept_of(text, output, size - 1)
    + if not is_trailing(text, size - 1) {
      [byte_at(text, size - 1)]
    } else if output is :final_columns and byte_at(text, size) != '\t' {
      [0]
    } else {
      []
    }
}

// The listing that the expanders are given.
pub spec fn kept_listing(listing: Listing) -> Listing {
  Listing { ..listing, text: kept_of(listing.text, listing.output, listing.text.size) }
}

// Where the byte at `at` is among those that are kept, or else the next one that is.
pub spec fn place(listing: Listing, at: Int) -> Int {
  kept_of(listing.text, listing.output, at).size
}

pub proof fn kept_only_grows(text: [u8], output: Output, size: Int, larger: Int) {
  require 0 <= size <= larger
  claim kept_of(text, output, size).is_prefix_of(kept_of(text, output, larger))
  decreases larger

  if size < larger { kept_only_grows(text, output, size, larger - 1) }
}

proof fn has_same_byte(listing: Listing, at: Int) {
  spec byte = byte_at(kept_listing(listing).text, place(listing, at))

  require 0 <= at <= listing.text.size

  claim if is_trailing(listing.text, at) {
    byte is 0 | '\n' | '\r'
  } else {
    byte == byte_at(listing.text, at)
  }

  decreases listing.text.size - at

  if at < listing.text.size {
    kept_only_grows(listing.text, listing.output, at + 1, listing.text.size)
    has_same_byte(listing, at + 1)
  }
}

proof fn has_same_character(listing: Listing, at: Int) {
  spec (text, kept) = (listing.text, kept_listing(listing).text)

  require 0 <= at < text.size, not is_trailing(text, at)

  claim size_at(kept, place(listing, at)) == size_at(text, at)
  claim width_at(kept, place(listing, at)) == width_at(text, at)

  has_same_byte(listing, at)
  has_same_byte(listing, at + 1)
  if at + 2 <= text.size { has_same_byte(listing, at + 2) }
  if at + 3 <= text.size { has_same_byte(listing, at + 3) }
  columns.same_bytes_same_character(text, at, kept, place(listing, at))
}

// A line ending follows the tabs that are taken out, so no bytes join up into a new character.
pub proof fn has_same_columns(listing: Listing, at: Int) {
  spec (text, kept) = (listing.text, kept_listing(listing).text)

  require 0 <= at <= text.size

  claim is_inside(kept, place(listing, at)) == is_inside(text, at)
  claim takes_column(kept, place(listing, at)) == takes_column(text, at)

  has_same_byte(listing, at)
  if at < text.size and not is_trailing(text, at) { has_same_character(listing, at) }
  if at >= 1 and not is_trailing(text, at - 1) {
    has_same_byte(listing, at - 1)
    has_same_character(listing, at - 1)
    if at >= 2 and not is_trailing(text, at - 2) {
      has_same_byte(listing, at - 2)
      has_same_character(listing, at - 2)
      if at >= 3 and not is_trailing(text, at - 3) { has_same_character(listing, at - 3) }
    }
  }
}

proof fn ordinary_text_is_alike(listing: Listing, size: Int) {
  spec (whole, kept) = (listing.input(), kept_listing(listing).input())
  spec end = place(listing, size)

  require not listing.is_terminal, 0 <= size <= listing.text.size

  claim kept.column(end) == listing.number(size)
  claim if listing.output is :final_columns and whole.byte(size) != '\t' {
    kept.byte_before(end)
      == if is_trailing(listing.text, size - 1) { 0 } else { whole.byte_before(size) }
  }

  claim kept.printed(end) == listing.printed(size)

  decreases size

  if size > 0 {
    ordinary_text_is_alike(listing, size - 1)
    kept_only_grows(listing.text, listing.output, size, listing.text.size)
    has_same_columns(listing, size - 1)
  }
}

proof fn capture_is_alike(listing: Listing, size: Int) {
  spec (whole, kept) = (listing.capture(), kept_listing(listing).capture())
  spec end = place(listing, size)

  require listing.is_terminal, 0 <= size <= listing.text.size

  claim if not is_trailing(listing.text, size - 1) {
    kept.column(end) == whole.column(size) and kept.sequence(end) == whole.sequence(size)
  }

  claim kept.furthest(end) == listing.number(size) and kept.column(end) <= kept.furthest(end)
  claim if listing.output is :final_columns and whole.byte(size) != '\t' {
    kept.has_bytes(end) == whole.has_bytes(size)
  }

  claim kept.printed(end) == listing.printed(size)

  decreases size

  if size > 0 {
    capture_is_alike(listing, size - 1)
    kept_only_grows(listing.text, listing.output, size, listing.text.size)
    has_same_columns(listing, size - 1)
  }
}

// Expanding what's kept, as if there were no `--trim`, gives what `--trim` should.
pub proof fn kept_text_expands_right(listing: Listing) {
  claim kept_listing(listing).all_untrimmed() == listing.all_printed()

  if listing.is_terminal {
    capture_is_alike(listing, listing.text.size)
  } else {
    ordinary_text_is_alike(listing, listing.text.size)
  }
}

pub spec fn are_tabs(text: [u8], from: Int, to: Int) -> Bool {
  0 <= from <= to <= text.size and every at in from..to { text[at] == '\t' }
}

// Whether any tabs at the text's end start here.
pub spec fn ends_with_run(text: [u8], start: Int) -> Bool {
  are_tabs(text, start, text.size) and byte_at(text, start - 1) != '\t'
}

// Part of a line is kept whole, unless it ends with a trailing tab.
pub proof fn keeps_text(text: [u8], output: Output, from: Int, to: Int) {
  require 0 <= from <= to <= text.size, from == to or not is_trailing(text, to - 1)
  require every at in from..to { text[at] is not '\n' | '\r' }

  claim kept_of(text, output, to) == kept_of(text, output, from) + text[from..to]

  decreases to

  if from < to { keeps_text(text, output, from, to - 1) }
}

pub proof fn drops_run(text: [u8], output: Output, from: Int, to: Int) {
  require are_tabs(text, from, to), to == text.size or text[to] is '\n' | '\r'
  claim kept_of(text, output, to)
    == kept_of(text, output, from) + if from < to and output is :final_columns { [0] } else { [] }

  listings.run_is_trailing(text, from, to)
  prove every at in from..to { kept_of(text, output, at) == kept_of(text, output, from) }
}

// A piece shows which of its own tabs are trailing, apart from any at its end.
pub proof fn piece_keeps_alike(text: [u8], output: Output, from: Int, to: Int, size: Int) {
  spec piece = text[from..to]

  require 0 <= from <= from + size <= to <= text.size
  require size == 0 or is_trailing(piece, size - 1) == is_trailing(text, from + size - 1)
  require from + size < to or byte_at(piece, size - 1) != '\t'

  claim kept_of(text, output, from + size)
    == kept_of(text, output, from) + kept_of(piece, output, size)

  decreases size

  if size > 0 { piece_keeps_alike(text, output, from, to, size - 1) }
}
