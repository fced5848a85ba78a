// The rules that users of `--trim` rely on, as claims about src/listings.stet, which the code is
// proved to follow. None of this is built.
import ./capture_rules
import ./columns { byte_at }
import ./escape_rules
import ./listings { Listing, is_line_over }
import ./meaning
import ./terminal
import ./trim

// Whether a screen would show something for this byte. Some zero-width bytes count too.
spec fn is_visible(listing: Listing, at: Int) -> Bool {
  byte_at(listing.text, at) is ' '..='~' | 0x80..=0xff
    and not (listing.is_terminal
      and listing.capture().sequence(at).takes(byte_at(listing.text, at)))
}

// From the last LF or CR up to any visible byte, just the same is printed as without `--trim`.
pub proof fn visible_text_stays(listing: Listing, line: Int, at: Int) {
  require listing.output is :text, 0 <= line <= at < listing.text.size, is_visible(listing, at)
  require every k in line..at { listing.text[k] is not '\n' | '\r' }

  claim listing.printed(at + 1)[listing.printed(line).size..]
    == listing.untrimmed(at + 1)[listing.untrimmed(line).size..]

  trim.tail_leads_to_end(listing, at)
  trim.tail_sequence_is_sequence(listing, at)
  same_before_tail(listing, line, at + 1)
}

proof fn same_before_tail(listing: Listing, line: Int, end: Int) {
  spec (trimmed, untrimmed) = (listing.printed(line), listing.untrimmed(line))

  require listing.output is :text, 0 <= line <= end <= listing.text.size
  require not listing.is_in_tail(end) or end == line
  require every k in line..end { listing.text[k] is not '\n' | '\r' }

  claim untrimmed.is_prefix_of(listing.untrimmed(end))
  claim listing.printed(end) == trimmed + listing.untrimmed(end)[untrimmed.size..]

  decreases end

  if line < end { same_before_tail(listing, line, end - 1) }
}

// No tab is left, and every other byte is printed as it is, in its turn.
pub proof fn only_tabs_change(listing: Listing, size: Int) {
  require listing.output is :text, 0 <= size <= listing.text.size

  claim every byte in listing.printed(size) { byte != '\t' }
  claim every at in 0..size {
    listing.text[at] == '\t' or listing.printed(at + 1) == listing.printed(at) + [listing.text[at]]
  }

  decreases size

  if size > 0 { only_tabs_change(listing, size - 1) }
}

spec fn lines_in(report: [u8]) -> Int { report.count(byte => byte == '\n') }

pub proof fn report_has_as_many_lines(listing: Listing) {
  require listing.output is :final_columns
  claim lines_in(listing.all_printed()) == lines_in(listing.all_untrimmed())

  as_many_lines_so_far(listing, listing.text.size)
}

proof fn as_many_lines_so_far(listing: Listing, size: Int) {
  require listing.output is :final_columns, 0 <= size <= listing.text.size
  claim lines_in(listing.printed(size)) == lines_in(listing.untrimmed(size))
  decreases size

  if size > 0 { as_many_lines_so_far(listing, size - 1) }
}

pub proof fn text_without_trailing_tabs_is_unaffected(listing: Listing) {
  require every at in 0..listing.text.size { not listing.is_trailing(at) }
  claim listing.all_printed() == listing.all_untrimmed()

  prove every size in 0..=listing.text.size {
    trim.kept_start(listing, size) == listing.text[..size]
  }

  trim.kept_text_expands_right(listing)
}

// With `--trim` too, `--terminal` changes nothing for ordinary text.
pub proof fn ordinary_text_is_unaffected(listing: Listing) {
  require listing.is_terminal, capture_rules.is_ordinary(listing.text)
  claim listing.all_printed() == Listing { ..listing, is_terminal: false }.all_printed()

  ordinary_start(listing, listing.text.size)
}

proof fn ordinary_start(listing: Listing, size: Int) {
  spec other = Listing { ..listing, is_terminal: false }
  spec is_after_cr = byte_at(listing.text, size - 1) == '\r'

  require listing.is_terminal,
    capture_rules.is_ordinary(listing.text),
    0 <= size <= listing.text.size

  claim listing.is_in_tail(size) == other.is_in_tail(size)
  claim is_after_cr or listing.number(size) == other.number(size)
  claim if is_after_cr and listing.output is :final_columns {
    other.printed(size) == listing.printed(size) + meaning.report_line(listing.number(size))
  } else {
    other.printed(size) == listing.printed(size)
  }

  decreases size

  if size > 0 {
    ordinary_start(listing, size - 1)
    ordinary_line_is_over(listing.text, size)
    capture_rules.ordinary_start(listing.text, listing.stops, listing.output, size - 1)
    capture_rules.ordinary_start(listing.text, listing.stops, listing.output, size)
  }
}

proof fn ordinary_line_is_over(text: [u8], at: Int) {
  require capture_rules.is_ordinary(text), 0 <= at <= text.size
  claim is_line_over(text, true, at, false) == is_line_over(text, false, at, false)
  decreases text.size - at

  if at < text.size { ordinary_line_is_over(text, at + 1) }
}

spec fn has_color_added(listing: Listing, colored: Listing, at: Int, size: Int) -> Bool {
  listing.is_terminal
    and colored.is_terminal
    and capture_rules.has_color_added(listing.capture(), colored.capture(), at, size)
}

// With `--trim` too, a color code changes no tab's spaces, and no line's number.
pub proof fn color_changes_nothing(listing: Listing, colored: Listing, at: Int, size: Int) {
  require has_color_added(listing, colored, at, size)

  claim every k in 0..at { colored.printed_for(k) == listing.printed_for(k) }
  claim every k in at..listing.text.size { colored.printed_for(k + size) == listing.printed_for(k) }
  claim if listing.output is :final_columns { colored.all_printed() == listing.all_printed() }

  capture_rules.color_changes_nothing(listing.capture(), colored.capture(), at, size)
  prove every k in 0..at { colored.printed_for(k) == listing.printed_for(k) } by {
    same_before_color(listing, colored, at, size, k)
    same_end_before_color(listing, colored, at, size, k + 1)
  }

  prove every k in at..listing.text.size {
    colored.printed_for(k + size) == listing.printed_for(k)
  } by {
    same_after_color(listing, colored, at, size, k)
    same_end_after_color(listing, colored, at, size, k + 1, false)
  }

  same_after_color(listing, colored, at, size, listing.text.size)
}

proof fn same_end_after_color(
  listing: Listing,
  colored: Listing,
  at: Int,
  size: Int,
  from: Int,
  is_in_color: Bool,
) {
  require has_color_added(listing, colored, at, size), at <= from <= listing.text.size
  claim is_line_over(colored.text, true, from + size, is_in_color)
    == is_line_over(listing.text, true, from, is_in_color)
  decreases listing.text.size - from

  if from < listing.text.size {
    same_end_after_color(listing, colored, at, size, from + 1, false)
    same_end_after_color(listing, colored, at, size, from + 1, true)
  }

  if from + 2 <= listing.text.size {
    same_end_after_color(listing, colored, at, size, from + 2, true)
  }

  if from + 3 <= listing.text.size {
    same_end_after_color(listing, colored, at, size, from + 3, false)
  }

  if from + 4 <= listing.text.size {
    same_end_after_color(listing, colored, at, size, from + 4, false)
  }
}

proof fn same_end_before_color(listing: Listing, colored: Listing, at: Int, size: Int, from: Int) {
  spec sequence = trim.tail_sequence_at(listing, from)

  require has_color_added(listing, colored, at, size), 0 <= from <= at

  claim trim.leads_to_end(colored.text, true, from, sequence)
    == trim.leads_to_end(listing.text, true, from, sequence)

  decreases at - from

  if from == at {
    trim.tail_sequence_is_sequence(listing, at)
    same_end_after_color(listing, colored, at, size, at, false)
    prove every k in at + 2..at + size {
      is_line_over(colored.text, true, k, true) == is_line_over(colored.text, true, at, false)
    }
  } else {
    same_end_before_color(listing, colored, at, size, from + 1)
  }
}

spec fn are_alike(a: Listing, a_size: Int, b: Listing, b_size: Int) -> Bool {
  a.is_in_tail(a_size) == b.is_in_tail(b_size)
    and a.number(a_size) == b.number(b_size)
    and (a.output is :text or a.printed(a_size) == b.printed(b_size))
}

proof fn same_before_color(listing: Listing, colored: Listing, at: Int, size: Int, end: Int) {
  require has_color_added(listing, colored, at, size), 0 <= end <= at
  claim are_alike(listing, end, colored, end)
  decreases end

  if end > 0 {
    same_before_color(listing, colored, at, size, end - 1)
    same_end_before_color(listing, colored, at, size, end)
    capture_rules.same_before_color(listing.capture(), colored.capture(), at, size, end)
  }
}

proof fn same_after_color(listing: Listing, colored: Listing, at: Int, size: Int, end: Int) {
  require has_color_added(listing, colored, at, size), at <= end <= listing.text.size
  claim are_alike(listing, end, colored, end + size)
  decreases end

  if end == at {
    same_before_color(listing, colored, at, size, at)
    escape_rules.unfinished_sequence_moves_nothing(colored.capture(), at, at + size - 1)
    terminal.passes_color(colored.capture(), at, at + size)
    prove every k in at..=at + size { are_alike(colored, at, colored, k) }
  } else {
    same_after_color(listing, colored, at, size, end - 1)
    same_end_after_color(listing, colored, at, size, end, false)
    capture_rules.same_after_color(listing.capture(), colored.capture(), at, size, end)
  }
}
