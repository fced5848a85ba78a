// Why the expanders, given only what's kept, print what `--trim` should.
part of trim

// What's kept of a byte that isn't a trailing tab is the byte itself.
pub spec fn kept_for(byte: u8, is_left_out: Bool, output: Output) -> List<u8> {
  if byte != '\t' or not is_left_out { [byte] } else if output is :text { [] } else { [0] }
}

// What's kept of the first `size` bytes.
pub spec fn kept_of(text: [u8], output: Output, is_terminal: Bool, size: Int) -> List<u8> {
  decreases size

  if size <= 0 { return [] }
  kept_of(text, output, is_terminal, size - 1)
    + kept_for(byte_at(text, size - 1), is_trailing(text, is_terminal, size - 1), output)
}

// What's kept of the listing's first `size` bytes.
pub spec fn kept_start(listing: Listing, size: Int) -> List<u8> {
  kept_of(listing.text, listing.output, listing.is_terminal, size)
}

// The listing that the expanders are given.
pub spec fn kept_listing(listing: Listing) -> Listing {
  Listing { ..listing, text: kept_start(listing, listing.text.size) }
}

// Where the byte at `at` is among those that are kept, or else the next one that is.
pub spec fn place(listing: Listing, at: Int) -> Int { kept_start(listing, at).size }

// Whether this is what's kept of the bytes from one character to a later one.
pub spec fn is_kept_part(listing: Listing, from: Int, to: Int, part: [u8]) -> Bool {
  0 <= from <= to <= listing.text.size
    and not is_inside(listing.text, from)
    and not is_inside(listing.text, to)
    and kept_start(listing, to) == kept_start(listing, from) + part
}

pub proof fn kept_only_grows(listing: Listing, size: Int, larger: Int) {
  require 0 <= size <= larger
  claim kept_start(listing, size).is_prefix_of(kept_start(listing, larger))
  decreases larger

  if size < larger { kept_only_grows(listing, size, larger - 1) }
}

// Whether a tab is trailing, if all that leads from it to `at` may come after a trailing tab.
pub spec fn leads_to_end(text: [u8], is_terminal: Bool, at: Int, sequence: TailSequence) -> Bool {
  match (sequence, byte_at(text, at), byte_at(text, at + 1), byte_at(text, at + 2)) {
    (:outside, _, _, _) => is_line_over(text, is_terminal, at, false)
    (:bracket | :zero, 'K', _, _) | (:parenthesis, 'B', _, _) =>
      is_line_over(text, is_terminal, at + 1, false)
    (:started, '[', 'K', _) | (:started, '(', 'B', _) | (:bracket, '0', 'K', _) =>
      is_line_over(text, is_terminal, at + 2, false)
    (:started, '[', '0', 'K') => is_line_over(text, is_terminal, at + 3, false)
    (:started, '[', _, _) => is_line_over(text, is_terminal, at + 1, true)
    (:bracket | :zero | :color, _, _, _) => is_line_over(text, is_terminal, at, true)
    else => false
  }
}

pub proof fn one_more_byte(text: [u8], is_terminal: Bool, at: Int, sequence: TailSequence) {
  require 0 <= at < text.size
  claim leads_to_end(text, is_terminal, at, sequence)
    == if tail_sequence_after(sequence, text[at], is_terminal) is some(next) {
      leads_to_end(text, is_terminal, at + 1, next)
    } else {
      sequence is :outside and is_line_ending(text[at])
    }
}

// The tail sequence after the first `size` bytes, which starts again at any byte that doesn't fit.
pub spec fn tail_sequence_at(listing: Listing, size: Int) -> TailSequence {
  decreases size

  if size <= 0 { return :outside }
  byte = byte_at(listing.text, size - 1)
  tail_sequence_after(tail_sequence_at(listing, size - 1), byte, listing.is_terminal)
    else TailSequence.outside
}

// A tail sequence is always one that src/escapes.stet sees too.
pub proof fn tail_sequence_is_sequence(listing: Listing, size: Int) {
  spec sequence = listing.capture().sequence(size)

  claim match tail_sequence_at(listing, size) {
    :outside => true
    :started => listing.is_terminal and sequence is :started
    :bracket | :zero | :color =>
      listing.is_terminal and sequence is :counting(_) | :placing(_) | :parameters
    :parenthesis => listing.is_terminal and sequence is :intermediates
  }

  decreases size

  if size > 0 { tail_sequence_is_sequence(listing, size - 1) }
}

proof fn has_same_byte(listing: Listing, at: Int) {
  spec byte = byte_at(kept_listing(listing).text, place(listing, at))

  require 0 <= at <= listing.text.size

  claim if listing.is_trailing(at) {
    byte is 0 | '\n' | '\r' | 0x1b
  } else {
    byte == byte_at(listing.text, at)
  }

  decreases listing.text.size - at

  if at < listing.text.size { has_same_byte(listing, at + 1) }
}

proof fn has_same_character(listing: Listing, at: Int) {
  spec (text, kept) = (listing.text, kept_listing(listing).text)

  require 0 <= at < text.size, not listing.is_trailing(at)

  claim size_at(kept, place(listing, at)) == size_at(text, at)
  claim width_at(kept, place(listing, at)) == width_at(text, at)

  has_same_byte(listing, at + 1)
  if at + 2 <= text.size { has_same_byte(listing, at + 2) }
  if at + 3 <= text.size { has_same_byte(listing, at + 3) }
  columns.same_bytes_same_character(text, at, kept, place(listing, at))
}

// An ASCII byte follows the tabs that are taken out, so no bytes join up into a new character.
pub proof fn has_same_columns(listing: Listing, at: Int) {
  spec (text, kept) = (listing.text, kept_listing(listing).text)

  require 0 <= at <= text.size

  claim is_inside(kept, place(listing, at)) == is_inside(text, at)
  claim takes_column(kept, place(listing, at)) == takes_column(text, at)

  has_same_byte(listing, at)
  if at < text.size and not listing.is_trailing(at) { has_same_character(listing, at) }
  if at >= 1 and not listing.is_trailing(at - 1) {
    has_same_byte(listing, at - 1)
    has_same_character(listing, at - 1)
    if at >= 2 and not listing.is_trailing(at - 2) {
      has_same_byte(listing, at - 2)
      has_same_character(listing, at - 2)
      if at >= 3 and not listing.is_trailing(at - 3) { has_same_character(listing, at - 3) }
    }
  }
}

// Nothing but trailing tabs and whole sequences comes between a trailing tab and its line's end.
pub proof fn tail_leads_to_end(listing: Listing, size: Int) {
  spec sequence = tail_sequence_at(listing, size)

  require 0 <= size <= listing.text.size

  claim if listing.is_in_tail(size) {
    leads_to_end(listing.text, listing.is_terminal, size, sequence)
      and (not listing.is_terminal
        or (sequence is :outside) == (listing.capture().sequence(size) is :outside))
  }

  decreases size

  tail_sequence_is_sequence(listing, size)
  if size > 0 { tail_leads_to_end(listing, size - 1) }
}

pub proof fn input_is_alike(listing: Listing, size: Int) {
  spec (whole, kept) = (listing.input(), kept_listing(listing).input())
  spec end = place(listing, size)

  require not listing.is_terminal, 0 <= size <= listing.text.size

  claim kept.column(end) == listing.number(size)
  claim if listing.output is :final_columns {
    kept.byte_before(end) == if listing.is_trailing(size - 1) { 0 } else { whole.byte_before(size) }
  }

  claim kept.printed(end) == listing.printed(size)

  decreases size

  if size > 0 {
    input_is_alike(listing, size - 1)
    kept_only_grows(listing, size, listing.text.size)
    has_same_columns(listing, size - 1)
    tail_leads_to_end(listing, size - 1)
    tail_sequence_is_sequence(listing, size - 1)
  }
}

pub proof fn capture_is_alike(listing: Listing, size: Int) {
  spec (whole, kept) = (listing.capture(), kept_listing(listing).capture())
  spec end = place(listing, size)

  require listing.is_terminal, 0 <= size <= listing.text.size

  claim listing.is_in_tail(size) or kept.column(end) == whole.column(size)
  claim listing.is_trailing(size - 1) or kept.sequence(end) == whole.sequence(size)
  claim kept.furthest(end) == listing.number(size) and kept.column(end) <= kept.furthest(end)
  claim listing.output is :text or kept.has_bytes(end) == whole.has_bytes(size)
  claim kept.printed(end) == listing.printed(size)

  decreases size

  if size > 0 {
    capture_is_alike(listing, size - 1)
    kept_only_grows(listing, size, listing.text.size)
    has_same_columns(listing, size - 1)
    tail_leads_to_end(listing, size - 1)
    tail_sequence_is_sequence(listing, size - 1)
    one_more_byte(listing.text, true, size - 1, tail_sequence_at(listing, size - 1))
  }
}

// Expanding what's kept, as if there were no `--trim`, gives what `--trim` should.
pub proof fn kept_text_expands_right(listing: Listing) {
  claim kept_listing(listing).all_untrimmed() == listing.all_printed()

  if listing.is_terminal {
    capture_is_alike(listing, listing.text.size)
  } else {
    input_is_alike(listing, listing.text.size)
  }
}

// What's kept of a part whose tabs are all trailing, or all not.
pub spec fn kept_alike(part: [u8], are_trailing: Bool, output: Output) -> List<u8> {
  part.flat_map(byte => kept_for(byte, are_trailing, output))
}

spec fn tabs_are_alike(
  text: [u8],
  is_terminal: Bool,
  from: Int,
  to: Int,
  are_trailing: Bool,
) -> Bool {
  every at in from..to {
    byte_at(text, at) != '\t' or is_trailing(text, is_terminal, at) == are_trailing
  }
}

proof fn keeps_part(
  text: [u8],
  output: Output,
  is_terminal: Bool,
  from: Int,
  to: Int,
  are_trailing: Bool,
) {
  spec part = text[from..to]

  require 0 <= from <= to <= text.size, tabs_are_alike(text, is_terminal, from, to, are_trailing)

  claim kept_of(text, output, is_terminal, to)
    == kept_of(text, output, is_terminal, from) + kept_alike(part, are_trailing, output)
  claim are_trailing or kept_alike(part, false, output) == part
  claim if every byte in part { byte == '\t' } {
    kept_alike(part, true, output) == if output is :text { [] } else { repeated_byte(0, to - from) }
  }

  decreases to

  if from < to {
    keeps_part(text, output, is_terminal, from, to - 1, are_trailing)
  }
}

// Whether no tab in the first `size` bytes is followed by what may be a sequence.
pub spec fn is_settled(text: [u8], is_terminal: Bool, size: Int) -> Bool {
  every at in 0..size {
    not (is_terminal and byte_at(text, at) == '\t' and byte_at(text, at + 1) == 0x1b)
  }
}

// Whether the first `size` bytes show which of their own tabs are trailing.
pub spec fn can_stop_at(text: [u8], is_terminal: Bool, size: Int) -> Bool {
  0 <= size <= text.size
    and (size == text.size or text[size] == '\t')
    and byte_at(text, size - 1) != '\t'
    and is_settled(text, is_terminal, size)
}

pub spec fn is_part(part: [u8], whole: [u8], from: Int) -> Bool {
  0 <= from and from + part.size <= whole.size and part == whole[from..from + part.size]
}

// As far as it's settled, a piece keeps just what the whole text does there.
proof fn piece_keeps_alike(listing: Listing, from: Int, piece: [u8], size: Int) {
  require is_part(piece, listing.text, from), 0 <= size <= piece.size
  require is_settled(piece, listing.is_terminal, size)
  require size == 0
    or is_trailing(piece, listing.is_terminal, size - 1) == listing.is_trailing(from + size - 1)

  claim kept_start(listing, from + size)
    == kept_start(listing, from) + kept_of(piece, listing.output, listing.is_terminal, size)

  decreases size

  if size > 0 { piece_keeps_alike(listing, from, piece, size - 1) }
}

// The text's first `size` bytes end between characters, and with those that are held.
pub spec fn Trimmer.has_read(self, text: [u8], size: Int) -> Bool {
  @held.is_at(text, @settings.is_terminal, size) and not is_inside(text, size)
}

// How many of the input's bytes it has read, and no longer holds.
pub spec fn Trimmer.passed(self, input: io.Reader) -> Int { input.position() - @held.bytes().size }

spec fn Held.bytes(self) -> List<u8> {
  @runs[@runs_released..].flat_map(run => repeated_byte(run.byte, run.count))
}

// Whether it holds the bytes just before `end`, and is right about their tabs.
spec fn Held.is_at(self, text: [u8], is_terminal: Bool, end: Int) -> Bool {
  from = end - @bytes().size
  is_part(@bytes(), text, from) and (every at in from..end { text[at] < 0x80 }) and match @state {
    :empty => true
    :waiting(sequence) =>
      tabs_are_alike(text, is_terminal, from, end, leads_to_end(text, is_terminal, end, sequence))
    :decided(are_trailing) => tabs_are_alike(text, is_terminal, from, end, are_trailing)
  }
}

// What's released is what the whole text keeps there, and the rest is still held.
proof fn release_keeps_alike(listing: Listing, end: Int, before: Held, after: Held, kept: [u8]) {
  spec (from, to) = (end - before.bytes().size, end - after.bytes().size)

  require before.is_at(listing.text, listing.is_terminal, end),
    before.releases(listing.output, after, kept)

  claim after.is_at(listing.text, listing.is_terminal, end)
  claim from <= to and kept_start(listing, to) == kept_start(listing, from) + kept

  keeps_part(
    listing.text,
    listing.output,
    listing.is_terminal,
    from,
    to,
    before.state is :decided(true),
  )
}

// Whether `after` holds the last of these bytes, and this is what's kept of the others.
spec fn Held.releases(self, output: Output, after: Held, kept: [u8]) -> Bool {
  size = @bytes().size - after.bytes().size
  @state is :decided(are_trailing)
    and size >= 0
    and after.bytes() == @bytes()[size..]
    and kept == kept_alike(@bytes()[..size], are_trailing, output)
    and (after.state is :empty or after.state == @state)
}

// One more byte, or a run of tabs, leaves the matter open.
proof fn holds_more(text: [u8], is_terminal: Bool, from: Int, to: Int, before: Held, after: Held) {
  require 0 <= from < to <= text.size, before.is_at(text, is_terminal, from)
  require to == from + 1 or every at in from..to { text[at] == '\t' }
  require before.state is :waiting(sequence)
    and after.state is :waiting(next)
    and tail_sequence_after(sequence, text[from], is_terminal) == next
  require after.bytes() == before.bytes() + text[from..to]

  claim after.is_at(text, is_terminal, to)

  if before.state is :waiting(sequence) and after.state is :waiting(next) {
    one_more_byte(text, is_terminal, from, sequence)
    prove every at in from + 1..=to {
      leads_to_end(text, is_terminal, at, next) == leads_to_end(text, is_terminal, from, sequence)
    }
  }
}
