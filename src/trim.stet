// Takes trailing tabs out of a text, so that the expanders never see them.
part proofs/trim

import ./columns { Output, byte_at, is_line_ending, size_at, width_at }
import ./escapes { Sequence, escape }
import ./listings { Listing, is_line_over, is_trailing }
import ./meaning { is_inside, takes_column }

// Appends the text without its trailing tabs, and returns how far it got. It stops at any tabs that
// have to be held, because the next byte is missing or may start a color code.
pub fn keep(text: [u8], output: Output, is_terminal: Bool, edit kept: List<u8>) -> Size {
  var at: Size = 0, copied: Size = 0
  loop {
    start = at + text[at..].find_or_end('\t')
    at = text.skip(start, "\t")
    if at == text.size or is_terminal and text[at] == escape {
      kept.extend(text[copied..start])
      return start
    }

    if is_line_ending(text[at]) {
      kept.extend(text[copied..start])
      blank_out(at - start, output, edit kept)
      copied = at
    }
  }
}

// For a report, a trailing tab leaves a NUL, which takes no columns. Otherwise a line of nothing
// but tabs would be lost if it came last, or between a CR and an LF.
inline fn blank_out(tabs: Size, output: Output, edit kept: List<u8>) {
  if output is :final_columns { kept.grow_by(tabs, 0) }
}

// Tabs that wait until it's known whether they're trailing. In a capture, so do the color codes
// after them, since a color code mustn't change what a tab becomes. Repeated bytes are only
// counted, so a run of tabs takes no more memory than one.
pub type Held {
  runs: List<Run> = [],
  runs_released: Size = 0,
  sequence: Sequence = :outside,
  are_trailing: Bool? = none,
}

data Run { byte: u8, count: Int }

pub fn Held.new() -> Held { Held {} }

pub fn Held.is_empty(self) -> Bool { @runs.is_empty() }

pub fn Held.is_decided(self) -> Bool { @are_trailing is not none }

// Holds bytes from the text's start until one decides the matter, and returns how many it took.
pub fn Held.read(edit self, text: [u8], is_terminal: Bool) -> Size {
  var at: Size = 0
  while at < text.size {
    byte = text[at]
    if not can_wait(@sequence, byte, is_terminal) {
      @are_trailing = @sequence is :outside and is_line_ending(byte)
      break
    }

    count = if byte == '\t' { text.skip(at, "\t") - at } else { 1 }
    if edit @runs.last() is some(run) and run.byte == byte {
      run.count += count
    } else {
      @runs.push(Run { byte, count })
    }

    @sequence = @sequence.after(byte)
    at += count
  }

  at
}

// Whether the byte is another tab, or may be part of a color code.
table can_wait(sequence: Sequence, byte: u8, is_terminal: Bool) -> Bool {
  :outside                    | '\t'               | _    => true
  :outside                    | 0x1b               | true => true
  :started                    | '['                | _    => true
  :counting(_) or :parameters | 0x20..=0x3f or 'm' | _    => true
  _                           | _                  | _    => false
}

// A color code that ends the input isn't between two characters, so it counts as any text would.
pub fn Held.end_input(edit self) { @are_trailing = @runs.last()?.byte == '\t' }

// Appends what's kept of the next bytes, up to a size of `max_bytes`.
pub fn Held.release(edit self, max_bytes: Size, output: Output, edit kept: List<u8>) {
  var room = max_bytes
  while @runs_released < @runs.size and room > 0 {
    edit run = @runs[@runs_released]
    count = min(run.count, room)
    if run.byte == '\t' and @are_trailing == true {
      blank_out(count, output, edit kept)
    } else {
      kept.grow_by(count, run.byte)
    }

    run.count -= count
    room -= count
    if run.count == 0 { @runs_released += 1 }
  }

  if @runs_released == @runs.size {
    @runs.clear()
    (@runs_released, @sequence, @are_trailing) = (0, :outside, none)
  }
}
