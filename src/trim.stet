// Takes trailing tabs out of a text, so that the expanders never see them.
part proofs/trim

import ./columns { Output, byte_at, is_line_ending, size_at, width_at }
import ./escapes { escape }
import ./listings { Listing, is_line_over, is_trailing }
import ./meaning { is_inside, takes_column }

// Appends the text without its trailing tabs, and returns how far it got. It stops at any tabs that
// have to be held, because the next byte is missing or may start a sequence.
pub fn keep(text: [u8], output: Output, is_terminal: Bool, edit kept: List<u8>) -> Size {
  claim can_stop_at(text, is_terminal, result)
  claim kept == old kept + kept_of(text, output, is_terminal, result)

  var at: Size = 0, copied: Size = 0
  loop {
    invariant copied <= at <= text.size and is_settled(text, is_terminal, at)
    invariant byte_at(text, at - 1) != '\t' or at < text.size and text[at] != '\t'
    invariant kept + text[copied..at] == old kept + kept_of(text, output, is_terminal, at)

    spec before = at
    start = at + text[at..].find_or_end('\t')
    at = text.skip(start, "\t")
    proof keeps_part(text, output, is_terminal, before, start, false)
    if at == text.size or is_terminal and text[at] == escape {
      kept.extend(text[copied..start])
      return start
    }

    proof listings.run_is_trailing(text, is_terminal, start, at)
    proof keeps_part(text, output, is_terminal, start, at, is_line_ending(text[at]))
    if is_line_ending(text[at]) {
      kept.extend(text[copied..start])
      blank_out(at - start, output, edit kept)
      copied = at
    }
  }
}

// For a report, a trailing tab leaves a NUL, which takes no columns. Otherwise a line of nothing
// but tabs would be lost if it came last, or between a CR and an LF.
inline fn blank_out(tabs: Size, output: Output, edit kept: List<u8>) {
  if output is :final_columns { kept.grow_by(tabs, 0) }
}

// Tabs that wait until it's known whether they're trailing. In a capture, so do the sequences
// after them that a trailing tab may have. Repeated bytes are only counted, so a run of tabs takes
// no more memory than one.
pub type Held {
  runs: List<Run> = [],
  runs_released: Size = 0,
  sequence: TailSequence = :outside,
  are_trailing: Bool? = none,
}
  claim @runs_released <= @runs.size and every run in @runs[@runs_released..] { run.count > 0 }
  claim @are_trailing is not none or @runs_released == 0

data Run { byte: u8, count: Int }

// How much has been read of a sequence that may follow a trailing tab, which is a color code,
// ESC [K, ESC [0K or ESC (B. An `escapes.Sequence` wouldn't do, since it only keeps what affects
// the column, and so can't tell ESC [0K from ESC [00K, or ESC (B from ESC )B.
pub type TailSequence =
  | outside
  | started      // ESC
  | bracket      // ESC [
  | zero         // ESC [0
  | color        // ESC [ and anything else from 0x20 to 0x3F
  | parenthesis  // ESC (

// Returns none unless the byte is another tab, or may be part of one of those sequences.
table tail_sequence_after(sequence: TailSequence, byte: u8, is_terminal: Bool) -> TailSequence? {
  :outside                    | '\t'        | _    => :outside
  :outside                    | 0x1b        | true => :started
  :started                    | '['         | _    => :bracket
  :started                    | '('         | _    => :parenthesis
  :bracket                    | '0'         | _    => :zero
  :bracket or :zero or :color | 0x20..=0x3f | _    => :color
  :bracket or :zero or :color | 'm'         | _    => :outside
  :bracket or :zero           | 'K'         | _    => :outside
  :parenthesis                | 'B'         | _    => :outside
  _                           | _           | _    => none
}

pub fn Held.new() -> Held { Held {} }

pub fn Held.is_empty(self) -> Bool { @runs.is_empty() }

pub fn Held.is_decided(self) -> Bool { @are_trailing is not none }

// Holds bytes from the text's start until one decides the matter, and returns how many it took.
pub fn Held.read(edit self, text: [u8], is_terminal: Bool) -> Size {
  proved require not @is_decided() and (not @is_empty() or byte_at(text, 0) == '\t')
  claim result <= text.size and @bytes() == (old self).bytes() + text[..result]
  claim every whole: List<u8>, from: Int {
    if (old self).is_at(whole, is_terminal, from) and is_part(text, whole, from) {
      @is_at(whole, is_terminal, from + result)
    }
  }

  var at: Size = 0
  while at < text.size {
    // It holds all that it has read, and the tabs among that are still in doubt.
    invariant at <= text.size and not @is_decided() and @bytes() == (old self).bytes() + text[..at]

    spec before = self
    byte = text[at]
    sequence = tail_sequence_after(@sequence, byte, is_terminal) else {
      @are_trailing = @sequence is :outside and is_line_ending(byte)
      break
    }

    count = if byte == '\t' { text.skip(at, "\t") - at } else { 1 }
    @add(byte, count)
    @sequence = sequence
    prove @bytes() == before.bytes() + text[at..at + count]
    prove every whole: List<u8>, from: Int {
      if before.is_at(whole, is_terminal, from + at) and is_part(text, whole, from) {
        @is_at(whole, is_terminal, from + at + count)
      }
    } by {
      holds_more(whole, is_terminal, from + at, from + at + count, before, self)
    }

    at += count
  }

  at
}

fn Held.add(edit self, byte: u8, count: Size) {
  proved require count > 0 and not @is_decided()
  claim @bytes() == (old self).bytes() + repeated_byte(byte, count)
  claim not @is_decided()

  if edit @runs.last() is some(run) and run.byte == byte {
    run.count += count
  } else {
    @runs.push(Run { byte, count })
  }
}

// The end of the input makes the tabs trailing, unless it cuts a sequence short.
pub fn Held.end_input(edit self) {
  proved require not @is_decided() and not @is_empty()
  claim @bytes() == (old self).bytes()
  claim every whole: List<u8>, is_terminal: Bool {
    if (old self).is_at(whole, is_terminal, whole.size) { @is_at(whole, is_terminal, whole.size) }
  }

  @are_trailing = @sequence is :outside
}

// Appends what's kept of the next bytes, up to a size of `max_bytes`.
pub fn Held.release(edit self, max_bytes: Size, output: Output, edit kept: List<u8>) {
  spec before = (old self).bytes()
  spec are_trailing = old @are_trailing == true
  proved require @is_decided()
  claim (old kept).is_prefix_of(kept)
  claim (old self).releases(output, self, kept[(old kept).size..])

  var room = max_bytes
  spec var done = 0
  while @runs_released < @runs.size and room > 0 {
    invariant 0 <= done <= before.size and @bytes() == before[done..]
    invariant kept == old kept + kept_alike(before[..done], are_trailing, output)

    edit run = @runs[@runs_released]
    count = min(run.count, room)
    if run.byte == '\t' and @are_trailing == true {
      blank_out(count, output, edit kept)
    } else {
      kept.grow_by(count, run.byte)
    }

    run.count -= count
    room -= count
    spec done += count
    if run.count == 0 { @runs_released += 1 }
  }

  if @runs_released == @runs.size {
    @runs.clear()
    (@runs_released, @sequence, @are_trailing) = (0, :outside, none)
  }
}
