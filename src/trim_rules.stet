// The rules that users of `--trim` rely on, as claims about src/listings.stet, which the code is
// proved to follow. None of this is built.
import ./columns { byte_at }
import ./listings { Listing }
import ./trim

// Whether a screen would show something for this byte. Some zero-width bytes count too.
spec fn is_visible(listing: Listing, at: Int) -> Bool {
  byte_at(listing.text, at) is ' '..='~' | 0x80..=0xff
    and not (listing.is_terminal
      and listing.capture().sequence(at).takes(byte_at(listing.text, at)))
}

// From the last LF or CR up to any visible byte, just the same is printed as without `--trim`.
pub proof fn visible_text_stays(listing: Listing, line: Int, at: Int) {
  require listing.output is :text, 0 <= line <= at < listing.text.size, is_visible(listing, at)
  require every k in line..at { listing.text[k] is not '\n' | '\r' }

  claim listing.printed(at + 1)[listing.printed(line).size..]
    == listing.untrimmed(at + 1)[listing.untrimmed(line).size..]

  trim.tail_leads_to_end(listing, at)
  same_before_tail(listing, line, at + 1)
}

proof fn same_before_tail(listing: Listing, line: Int, end: Int) {
  spec (trimmed, untrimmed) = (listing.printed(line), listing.untrimmed(line))

  require listing.output is :text, 0 <= line <= end <= listing.text.size
  require not listing.is_in_tail(end) or end == line
  require every k in line..end { listing.text[k] is not '\n' | '\r' }

  claim untrimmed.is_prefix_of(listing.untrimmed(end))
  claim listing.printed(end) == trimmed + listing.untrimmed(end)[untrimmed.size..]

  decreases end

  if line < end { same_before_tail(listing, line, end - 1) }
}

// No tab is left, and every other byte is printed as it is, in its turn.
pub proof fn only_tabs_change(listing: Listing, size: Int) {
  require listing.output is :text, 0 <= size <= listing.text.size

  claim every byte in listing.printed(size) { byte != '\t' }
  claim every at in 0..size {
    listing.text[at] == '\t' or listing.printed(at + 1) == listing.printed(at) + [listing.text[at]]
  }

  decreases size

  if size > 0 { only_tabs_change(listing, size - 1) }
}

spec fn lines_in(report: [u8]) -> Int { report.count(byte => byte == '\n') }

pub proof fn report_has_as_many_lines(listing: Listing) {
  require listing.output is :final_columns
  claim lines_in(listing.all_printed()) == lines_in(listing.all_untrimmed())

  as_many_lines_so_far(listing, listing.text.size)
}

proof fn as_many_lines_so_far(listing: Listing, size: Int) {
  require listing.output is :final_columns, 0 <= size <= listing.text.size
  claim lines_in(listing.printed(size)) == lines_in(listing.untrimmed(size))
  decreases size

  if size > 0 { as_many_lines_so_far(listing, size - 1) }
}

pub proof fn text_without_trailing_tabs_is_unaffected(listing: Listing) {
  require every at in 0..listing.text.size { not listing.is_trailing(at) }
  claim listing.all_printed() == listing.all_untrimmed()

  prove every size in 0..=listing.text.size {
    trim.kept_start(listing, size) == listing.text[..size]
  }

  trim.kept_text_expands_right(listing)
}
