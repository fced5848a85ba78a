// Why the expanders, given only what's kept, print what `--trim` should.
part of trim

// What's kept of a byte that isn't a trailing tab is the byte itself.
pub spec fn kept_for(byte: u8, is_left_out: Bool, output: Output) -> List<u8> {
  if byte != '\t' or not is_left_out { [byte] } else if output is :text { [] } else { [0] }
}

// What's kept of the first `size` bytes.
pub spec fn kept_of(text: [u8], output: Output, is_terminal: Bool, size: Int) -> List<u8> {
  decreases size

  if size <= 0 { return [] }
  kept_of(text, output, is_terminal, size - 1)
    + kept_for(byte_at(text, size - 1), is_trailing(text, is_terminal, size - 1), output)
}

// What's kept of the listing's first `size` bytes.
pub spec fn kept_start(listing: Listing, size: Int) -> List<u8> {
  kept_of(listing.text, listing.output, listing.is_terminal, size)
}

// The listing that the expanders are given.
pub spec fn kept_listing(listing: Listing) -> Listing {
  Listing { ..listing, text: kept_start(listing, listing.text.size) }
}

// Where the byte at `at` is among those that are kept, or else the next one that is.
pub spec fn place(listing: Listing, at: Int) -> Int { kept_start(listing, at).size }

pub proof fn kept_only_grows(listing: Listing, size: Int, larger: Int) {
  require 0 <= size <= larger
  claim kept_start(listing, size).is_prefix_of(kept_start(listing, larger))
  decreases larger

  if size < larger { kept_only_grows(listing, size, larger - 1) }
}

// Whether a tab is trailing, if only tabs and color codes lead from it to `at`, and leave this much
// of a color code unfinished.
pub spec fn leads_to_end(text: [u8], is_terminal: Bool, at: Int, sequence: Sequence) -> Bool {
  match sequence {
    :outside => is_line_over(text, is_terminal, at, false)
    :started => byte_at(text, at) == '[' and is_line_over(text, is_terminal, at + 1, true)
    :counting(_) | :parameters => is_line_over(text, is_terminal, at, true)
    :string | :intermediates => false
  }
}

pub proof fn one_more_byte(text: [u8], is_terminal: Bool, at: Int, sequence: Sequence) {
  require 0 <= at < text.size
  claim leads_to_end(text, is_terminal, at, sequence)
    == if can_wait(sequence, text[at], is_terminal) {
      leads_to_end(text, is_terminal, at + 1, sequence.after(text[at]))
    } else {
      sequence is :outside and is_line_ending(text[at])
    }
}

proof fn has_same_byte(listing: Listing, at: Int) {
  spec byte = byte_at(kept_listing(listing).text, place(listing, at))

  require 0 <= at <= listing.text.size

  claim if listing.is_trailing(at) {
    byte is 0 | '\n' | '\r' | 0x1b
  } else {
    byte == byte_at(listing.text, at)
  }

  decreases listing.text.size - at

  if at < listing.text.size {
    kept_only_grows(listing, at + 1, listing.text.size)
    has_same_byte(listing, at + 1)
  }
}

proof fn has_same_character(listing: Listing, at: Int) {
  spec (text, kept) = (listing.text, kept_listing(listing).text)

  require 0 <= at < text.size, not listing.is_trailing(at)

  claim size_at(kept, place(listing, at)) == size_at(text, at)
  claim width_at(kept, place(listing, at)) == width_at(text, at)

  has_same_byte(listing, at)
  has_same_byte(listing, at + 1)
  if at + 2 <= text.size { has_same_byte(listing, at + 2) }
  if at + 3 <= text.size { has_same_byte(listing, at + 3) }
  columns.same_bytes_same_character(text, at, kept, place(listing, at))
}

// An ASCII byte follows the tabs that are taken out, so no bytes join up into a new character.
pub proof fn has_same_columns(listing: Listing, at: Int) {
  spec (text, kept) = (listing.text, kept_listing(listing).text)

  require 0 <= at <= text.size

  claim is_inside(kept, place(listing, at)) == is_inside(text, at)
  claim takes_column(kept, place(listing, at)) == takes_column(text, at)

  has_same_byte(listing, at)
  if at < text.size and not listing.is_trailing(at) { has_same_character(listing, at) }
  if at >= 1 and not listing.is_trailing(at - 1) {
    has_same_byte(listing, at - 1)
    has_same_character(listing, at - 1)
    if at >= 2 and not listing.is_trailing(at - 2) {
      has_same_byte(listing, at - 2)
      has_same_character(listing, at - 2)
      if at >= 3 and not listing.is_trailing(at - 3) { has_same_character(listing, at - 3) }
    }
  }
}

// Nothing but trailing tabs and color codes comes between a trailing tab and its line's end.
pub proof fn tail_leads_to_end(listing: Listing, size: Int) {
  spec sequence = if listing.is_terminal {
    listing.capture().sequence(size)
  } else {
    Sequence.outside
  }

  require 0 <= size <= listing.text.size

  claim if listing.is_in_tail(size) {
    leads_to_end(listing.text, listing.is_terminal, size, sequence)
  }

  decreases size

  if size > 0 {
    tail_leads_to_end(listing, size - 1)
    if listing.is_terminal {
      one_more_byte(listing.text, true, size - 1, listing.capture().sequence(size - 1))
    }
  }
}

pub proof fn ordinary_text_is_alike(listing: Listing, size: Int) {
  spec (whole, kept) = (listing.input(), kept_listing(listing).input())
  spec end = place(listing, size)

  require not listing.is_terminal, 0 <= size <= listing.text.size

  claim kept.column(end) == listing.number(size)
  claim if listing.output is :final_columns {
    kept.byte_before(end) == if listing.is_trailing(size - 1) { 0 } else { whole.byte_before(size) }
  }

  claim kept.printed(end) == listing.printed(size)

  decreases size

  if size > 0 {
    ordinary_text_is_alike(listing, size - 1)
    kept_only_grows(listing, size, listing.text.size)
    has_same_columns(listing, size - 1)
    tail_leads_to_end(listing, size - 1)
  }
}

pub proof fn capture_is_alike(listing: Listing, size: Int) {
  spec (whole, kept) = (listing.capture(), kept_listing(listing).capture())
  spec end = place(listing, size)

  require listing.is_terminal, 0 <= size <= listing.text.size

  claim listing.is_in_tail(size) or kept.column(end) == whole.column(size)
  claim listing.is_trailing(size - 1) or kept.sequence(end) == whole.sequence(size)
  claim kept.furthest(end) == listing.number(size) and kept.column(end) <= kept.furthest(end)
  claim listing.output is :text or kept.has_bytes(end) == whole.has_bytes(size)
  claim kept.printed(end) == listing.printed(size)

  decreases size

  if size > 0 {
    capture_is_alike(listing, size - 1)
    kept_only_grows(listing, size, listing.text.size)
    has_same_columns(listing, size - 1)
    tail_leads_to_end(listing, size - 1)
    one_more_byte(listing.text, true, size - 1, whole.sequence(size - 1))
  }
}

// Expanding what's kept, as if there were no `--trim`, gives what `--trim` should.
pub proof fn kept_text_expands_right(listing: Listing) {
  claim kept_listing(listing).all_untrimmed() == listing.all_printed()

  if listing.is_terminal {
    capture_is_alike(listing, listing.text.size)
  } else {
    ordinary_text_is_alike(listing, listing.text.size)
  }
}
