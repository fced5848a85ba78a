// What a sequence is and where a move leads, said of all its bytes at once. This is the check on
// src/escapes.stet, which the code and src/captures.stet both go by. None of this is built.
part proofs/escape_rules

import ./captures { Capture }
import ./escapes { Sequence }
import ./columns

spec fn opens_string(byte: u8) -> Bool { byte is ']' | 'P' | 'X' | '^' | '_' | 'k' }

// Whether these bytes are an ESC and the start of a sequence, without its last byte.
pub spec fn is_unfinished(text: [u8], from: Int, to: Int) -> Bool {
  0 <= from < to <= text.size
    and text[from] == 0x1b
    and if to == from + 1 {
      true
    } else if text[from + 1] == '[' {
      every at in from + 2..to { text[at] is 0x20..=0x3f }
    } else if opens_string(text[from + 1]) {
      every at in from + 2..to { text[at] is not 0x07 | 0x1b | '\t' | '\r' | '\n' }
    } else {
      every at in from + 1..to { text[at] is 0x20..=0x2f }
    }
}

// Whether the byte at `last` finishes the sequence that starts at `from`.
pub spec fn finishes(text: [u8], from: Int, last: Int) -> Bool {
  require 0 <= from < last < text.size

  if text[from + 1] == '[' {
    last > from + 1 and text[last] is 0x40..=0x7e
  } else if opens_string(text[from + 1]) {
    text[last] == 0x07
  } else {
    text[last] is 0x30..=0x7e
  }
}

// Whether these bytes of an unfinished sequence are ESC [ and then digits alone, if anything.
pub spec fn is_count(text: [u8], from: Int, to: Int) -> Bool {
  0 <= from
    and from + 2 <= to <= text.size
    and text[from + 1] == '['
    and every at in from + 2..to { text[at] is '0'..='9' }
}

// Whether they're ESC [, any digits, a semicolon at `middle`, and any more digits.
pub spec fn is_position(text: [u8], from: Int, middle: Int, to: Int) -> Bool {
  is_count(text, from, middle)
    and middle < to <= text.size
    and text[middle] == ';'
    and every at in middle + 1..to { text[at] is '0'..='9' }
}

// Where the digits that end at `to` start.
pub spec fn digits_start(text: [u8], to: Int) -> Int {
  claim result <= to
  decreases to

  if to > 0 and columns.byte_at(text, to - 1) is '0'..='9' {
    digits_start(text, to - 1)
  } else {
    to
  }
}

// The number that these digits spell, however large, or 0 if there are none.
pub spec fn number(text: [u8], from: Int, to: Int) -> Int {
  decreases to - from

  if to <= from {
    0
  } else {
    10 * number(text, from, to - 1) + columns.byte_at(text, to - 1) - 48
  }
}

// Whatever came before its ESC, a sequence moves nothing until it's finished.
pub proof fn unfinished_sequence_moves_nothing(capture: Capture, from: Int, to: Int) {
  require is_unfinished(capture.text, from, to)
  claim every at in from..=to { capture.column(at) == capture.column(from) }

  prove every at in from + 1..=to { capture.column(at) == capture.column(from) } by {
    reads_sequence(capture, from, at)
  }
}

// A finished sequence takes no columns, unless it's a move, and what follows it counts as usual.
pub proof fn only_moves_move(capture: Capture, from: Int, last: Int) {
  spec text = capture.text
  spec before = capture.column(from)
  spec digits = digits_start(text, last)
  spec count = min(max(number(text, digits, last), 1), 9999)

  require is_unfinished(text, from, last), last < text.size, finishes(text, from, last)

  claim capture.sequence(last + 1) is :outside
  claim capture.column(last + 1) == match text[last] {
    'C' | 'b' if is_count(text, from, last) => before + count
    'D' if is_count(text, from, last) => max(before - count, 0)
    'G' if is_count(text, from, last) => count - 1
    'E' | 'F' | 'H' | 'f' if is_count(text, from, last) => 0
    'H' | 'f' if is_position(text, from, digits - 1, last) => count - 1
    else => before
  }

  reads_sequence(capture, from, last)
}

// A byte that doesn't fit cuts the sequence short, and counts just as it would outside one.
pub proof fn other_byte_cuts_short(capture: Capture, from: Int, at: Int) {
  require is_unfinished(capture.text, from, at), at < capture.text.size
  require not is_unfinished(capture.text, from, at + 1), not finishes(capture.text, from, at)

  claim not capture.sequence(at).takes(capture.text[at])
  claim capture.sequence(at + 1) == Sequence.outside.after(capture.text[at])

  reads_sequence(capture, from, at)
}

// Only an ESC starts a sequence.
pub proof fn text_stays_outside(byte: u8) {
  claim not Sequence.outside.takes(byte)
  claim (Sequence.outside.after(byte) is :outside) == (byte != 0x1b)
}
