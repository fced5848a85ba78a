// Why the rules of `--trim` hold.
part of trim_rules

proof fn same_before_tail(listing: Listing, line: Int, end: Int) {
  spec (trimmed, untrimmed) = (listing.printed(line), listing.untrimmed(line))

  require listing.output is :text, 0 <= line <= end <= listing.text.size
  require not listing.is_in_tail(end) or end == line
  require every k in line..end { listing.text[k] is not '\n' | '\r' }

  claim untrimmed.is_prefix_of(listing.untrimmed(end))
  claim listing.printed(end) == trimmed + listing.untrimmed(end)[untrimmed.size..]

  decreases end

  if line < end { same_before_tail(listing, line, end - 1) }
}

proof fn as_many_lines_so_far(listing: Listing, size: Int) {
  require listing.output is :final_columns, 0 <= size <= listing.text.size
  claim lines_in(listing.printed(size)) == lines_in(listing.untrimmed(size))
  decreases size

  if size > 0 { as_many_lines_so_far(listing, size - 1) }
}

proof fn ordinary_start(listing: Listing, size: Int) {
  spec other = Listing { ..listing, is_terminal: false }
  spec is_after_cr = byte_at(listing.text, size - 1) == '\r'

  require listing.is_terminal,
    capture_rules.is_ordinary(listing.text),
    0 <= size <= listing.text.size

  claim listing.is_in_tail(size) == other.is_in_tail(size)
  claim is_after_cr or listing.number(size) == other.number(size)
  claim if is_after_cr and listing.output is :final_columns {
    other.printed(size) == listing.printed(size) + meaning.report_line(listing.number(size))
  } else {
    other.printed(size) == listing.printed(size)
  }

  decreases size

  if size > 0 {
    ordinary_start(listing, size - 1)
    ordinary_line_is_over(listing.text, size)
    capture_rules.ordinary_start(listing.text, listing.stops, listing.output, size - 1)
    capture_rules.ordinary_start(listing.text, listing.stops, listing.output, size)
  }
}

proof fn ordinary_line_is_over(text: [u8], at: Int) {
  require capture_rules.is_ordinary(text), 0 <= at <= text.size
  claim is_line_over(text, true, at, false) == is_line_over(text, false, at, false)
  decreases text.size - at

  if at < text.size { ordinary_line_is_over(text, at + 1) }
}

proof fn same_end_after_color(
  listing: Listing,
  colored: Listing,
  at: Int,
  size: Int,
  from: Int,
  is_in_color: Bool,
) {
  require has_color_added(listing, colored, at, size), at <= from <= listing.text.size
  claim is_line_over(colored.text, true, from + size, is_in_color)
    == is_line_over(listing.text, true, from, is_in_color)
  decreases listing.text.size - from

  if from < listing.text.size {
    same_end_after_color(listing, colored, at, size, from + 1, false)
    same_end_after_color(listing, colored, at, size, from + 1, true)
  }

  if from + 2 <= listing.text.size {
    same_end_after_color(listing, colored, at, size, from + 2, true)
  }

  if from + 3 <= listing.text.size {
    same_end_after_color(listing, colored, at, size, from + 3, false)
  }

  if from + 4 <= listing.text.size {
    same_end_after_color(listing, colored, at, size, from + 4, false)
  }
}

proof fn same_end_before_color(listing: Listing, colored: Listing, at: Int, size: Int, from: Int) {
  spec sequence = trim.tail_sequence_at(listing, from)

  require has_color_added(listing, colored, at, size), 0 <= from <= at

  claim trim.leads_to_end(colored.text, true, from, sequence)
    == trim.leads_to_end(listing.text, true, from, sequence)

  decreases at - from

  if from == at {
    trim.tail_sequence_is_sequence(listing, at)
    same_end_after_color(listing, colored, at, size, at, false)
    prove every k in at + 2..at + size {
      is_line_over(colored.text, true, k, true) == is_line_over(colored.text, true, at, false)
    }
  } else {
    same_end_before_color(listing, colored, at, size, from + 1)
  }
}

spec fn are_alike(a: Listing, a_size: Int, b: Listing, b_size: Int) -> Bool {
  a.is_in_tail(a_size) == b.is_in_tail(b_size)
    and a.number(a_size) == b.number(b_size)
    and (a.output is :text or a.printed(a_size) == b.printed(b_size))
}

proof fn same_before_color(listing: Listing, colored: Listing, at: Int, size: Int, end: Int) {
  require has_color_added(listing, colored, at, size), 0 <= end <= at
  claim are_alike(listing, end, colored, end)
  decreases end

  if end > 0 {
    same_before_color(listing, colored, at, size, end - 1)
    same_end_before_color(listing, colored, at, size, end)
    capture_rules.same_before_color(listing.capture(), colored.capture(), at, size, end)
  }
}

proof fn same_after_color(listing: Listing, colored: Listing, at: Int, size: Int, end: Int) {
  require has_color_added(listing, colored, at, size), at <= end <= listing.text.size
  claim are_alike(listing, end, colored, end + size)
  decreases end

  if end == at {
    same_before_color(listing, colored, at, size, at)
    escape_rules.unfinished_sequence_moves_nothing(colored.capture(), at, at + size - 1)
    terminal.passes_color(colored.capture(), at, at + size)
    prove every k in at..=at + size { are_alike(colored, at, colored, k) }
  } else {
    same_after_color(listing, colored, at, size, end - 1)
    same_end_after_color(listing, colored, at, size, end, false)
    capture_rules.same_after_color(listing.capture(), colored.capture(), at, size, end)
  }
}
