// The rules that users of `--trim` rely on, as claims about src/listings.stet, which the code is
// proved to follow. None of this is built.
part proofs/trim_rules

import ./capture_rules
import ./columns { byte_at }
import ./escape_rules
import ./listings { Listing, is_line_over }
import ./meaning
import ./terminal
import ./trim

// Whether a screen would show something for this byte. Some zero-width bytes count too.
spec fn is_visible(listing: Listing, at: Int) -> Bool {
  byte_at(listing.text, at) is ' '..='~' | 0x80..=0xff
    and not (listing.is_terminal
      and listing.capture().sequence(at).takes(byte_at(listing.text, at)))
}

// From the last LF or CR up to any visible byte, just the same is printed as without `--trim`.
pub proof fn visible_text_stays(listing: Listing, line: Int, at: Int) {
  require listing.output is :text, 0 <= line <= at < listing.text.size, is_visible(listing, at)
  require every k in line..at { listing.text[k] is not '\n' | '\r' }

  claim listing.printed(at + 1)[listing.printed(line).size..]
    == listing.untrimmed(at + 1)[listing.untrimmed(line).size..]

  trim.tail_leads_to_end(listing, at)
  trim.tail_sequence_is_sequence(listing, at)
  same_before_tail(listing, line, at + 1)
}

// No tab is left, and every other byte is printed as it is, in its turn.
pub proof fn only_tabs_change(listing: Listing, size: Int) {
  require listing.output is :text, 0 <= size <= listing.text.size

  claim every byte in listing.printed(size) { byte != '\t' }
  claim every at in 0..size {
    listing.text[at] == '\t' or listing.printed(at + 1) == listing.printed(at) + [listing.text[at]]
  }

  decreases size

  if size > 0 { only_tabs_change(listing, size - 1) }
}

spec fn lines_in(report: [u8]) -> Int { report.count(byte => byte == '\n') }

// `--columns` reports as many lines as it does without `--trim`.
pub proof fn report_has_as_many_lines(listing: Listing) {
  require listing.output is :final_columns
  claim lines_in(listing.all_printed()) == lines_in(listing.all_untrimmed())

  as_many_lines_so_far(listing, listing.text.size)
}

// If no tab is trailing, `--trim` changes nothing.
pub proof fn text_without_trailing_tabs_is_unaffected(listing: Listing) {
  require every at in 0..listing.text.size { not listing.is_trailing(at) }
  claim listing.all_printed() == listing.all_untrimmed()

  prove every size in 0..=listing.text.size {
    trim.kept_start(listing, size) == listing.text[..size]
  }

  trim.kept_text_expands_right(listing)
}

// With `--trim` too, `--terminal` changes nothing for ordinary text.
pub proof fn ordinary_text_is_unaffected(listing: Listing) {
  require listing.is_terminal, capture_rules.is_ordinary(listing.text)
  claim listing.all_printed() == Listing { ..listing, is_terminal: false }.all_printed()

  ordinary_start(listing, listing.text.size)
}

spec fn has_color_added(listing: Listing, colored: Listing, at: Int, size: Int) -> Bool {
  listing.is_terminal
    and colored.is_terminal
    and capture_rules.has_color_added(listing.capture(), colored.capture(), at, size)
}

// With `--trim` too, a color code changes no tab's spaces, and no line's number.
pub proof fn color_changes_nothing(listing: Listing, colored: Listing, at: Int, size: Int) {
  require has_color_added(listing, colored, at, size)

  claim every k in 0..at { colored.printed_for(k) == listing.printed_for(k) }
  claim every k in at..listing.text.size { colored.printed_for(k + size) == listing.printed_for(k) }
  claim if listing.output is :final_columns { colored.all_printed() == listing.all_printed() }

  capture_rules.color_changes_nothing(listing.capture(), colored.capture(), at, size)
  prove every k in 0..at { colored.printed_for(k) == listing.printed_for(k) } by {
    same_before_color(listing, colored, at, size, k)
    same_end_before_color(listing, colored, at, size, k + 1)
  }

  prove every k in at..listing.text.size {
    colored.printed_for(k + size) == listing.printed_for(k)
  } by {
    same_after_color(listing, colored, at, size, k)
    same_end_after_color(listing, colored, at, size, k + 1, false)
  }

  same_after_color(listing, colored, at, size, listing.text.size)
}
