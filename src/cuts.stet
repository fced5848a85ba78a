// Where an input can be cut, so that its parts can be expanded one after another.
import ./columns { size_at }
import ./meaning { Input, is_inside, takes_column }

// Returns the size of the text without any start of a character that's cut off at its end.
pub fn whole_size(text: [u8]) -> Size {
  claim is_whole_part(text, result)

  for at in max(text.size - 3, 0)..text.size {
    if is_incomplete(text[at], text.get(at + 1), text.get(at + 2)) { return at }
  }

  text.size
}

// Whether more bytes could make these into one character.
fn is_incomplete(lead: u8, second: u8?, third: u8?) -> Bool {
  lowest = if lead == 0xe0 { 0xa0 } else if lead == 0xf0 { 0x90 } else { 0x80 }
  highest = if lead == 0xed { 0x9f } else if lead == 0xf4 { 0x8f } else { 0xbf }
  0xc2 <= lead <= 0xf4
    and (if second is some(byte) { lead >= 0xe0 and lowest <= byte <= highest } else { true })
    and (if third is some(byte) { lead >= 0xf0 and 0x80 <= byte <= 0xbf } else { true })
}

spec fn is_cut_off(text: [u8], at: Int) -> Bool {
  max(text.size - 3, 0) <= at < text.size
    and is_incomplete(text[at], text.get(at + 1), text.get(at + 2))
}

// Whether the text can be cut after `size` bytes, whatever comes after it, and leave at most three.
pub spec fn is_whole_part(text: [u8], size: Int) -> Bool {
  if size == text.size {
    every at in text.size - 3..text.size { not is_cut_off(text, at) }
  } else {
    is_cut_off(text, size)
  }
}

// The part of an input between two cuts, which starts with the cursor that it has there.
pub spec fn part_of(input: Input, from: Int, to: Int) -> Input {
  require 0 <= from <= to <= input.text.size

  Input {
    ..input,
    text: input.text[from..to],
    start: input.column(from),
    last_byte: input.byte_before(from),
  }
}

pub proof fn cut_is_between_characters(text: [u8], from: Int, to: Int, size: Int) {
  require 0 <= from <= to <= text.size, not is_inside(text, from)
  require is_whole_part(text[from..to], size)
  claim from <= from + size <= to and not is_inside(text, from + size)
}

pub proof fn part_has_same_column(text: [u8], from: Int, to: Int, at: Int) {
  require 0 <= from <= at < to <= text.size, not is_inside(text, from), not is_inside(text, to)
  claim takes_column(text[from..to], at - from) == takes_column(text, at)
}

// A part that's cut between characters expands by itself just as it does in the whole input.
pub proof fn part_expands_alike(input: Input, from: Int, to: Int, size: Int) {
  spec part = part_of(input, from, to)

  require 0 <= from <= from + size <= to <= input.text.size
  require not is_inside(input.text, from), not is_inside(input.text, to)

  claim part.column(size) == input.column(from + size)
  claim part.byte_before(size) == input.byte_before(from + size)
  claim input.printed(from + size) == input.printed(from) + part.printed(size)

  decreases size

  if size > 0 {
    part_expands_alike(input, from, to, size - 1)
    part_has_same_column(input.text, from, to, from + size - 1)
  }
}

pub proof fn whole_part_of_longer(text: [u8], from: Int, size: Int) {
  require 0 < from <= text.size, text[from - 1] < 0x80, is_whole_part(text[from..], size)
  claim is_whole_part(text, from + size)
}
