// Measures 64 bytes of text at once. The result is a mask with one bit for each column that the
// text takes, so that the width of any run is a count of bits.
import masks
import ./columns { Character, character_at }

pub const block = 64

// A character that starts in a block may end this far beyond it.
pub const overhang = 3

// The bytes at the start of a block that belong to a character in the block before it, and which of
// them stands for a wide character's second column.
pub data Spill { bytes: u64 = 0, columns: u64 = 0 }

// Returns a mask of the block's printable ASCII, which is all that takes columns in ASCII text.
pub inline fn printable(text: [u8]) -> u64 {
  require text.size >= block

  masks.bitmask_x64(k => text[k] is ' '..='~')
}

// Returns a mask with a bit for a narrow character's first byte and a wide one's first two.
pub inline fn column_bits(text: [u8], edit spill: Spill) -> u64 {
  require text.size >= block + overhang

  beyond_ascii = masks.bitmask_x64(k => text[k] >= 0x80)
  starts = masks.bitmask_x64(k => text[k] >= 0xc0)
  is_long = masks.bitmask_x64(k => text[k] >= 0xe0)
  has_second = masks.bitmask_x64(k => text[k + 1] & 0xc0 == 0x80)
  has_third = masks.bitmask_x64(k => text[k + 2] & 0xc0 == 0x80)
  whole = starts & has_second & (has_third | ~is_long)

  var empty = whole & empty_families.members(text), wide = whole & wide_families.members(text)
  var two_or_more = empty | wide | whole & narrow_families.members(text)
  var three_or_more = two_or_more & is_long, four: u64 = 0

  // Whatever isn't in a family is decoded by itself.
  var others = starts & ~two_or_more
  while others != 0 {
    at = masks.first_set_bit(others)
    character = character_at(text, at)
    empty |= u64(character.width == 0) << at
    wide |= u64(character.width == 2) << at
    two_or_more |= u64(character.size >= 2) << at
    three_or_more |= u64(character.size >= 3) << at
    four |= u64(character.size == 4) << at
    others = masks.clear_first_set_bit(others)
  }

  later_bytes = spill.bytes | two_or_more <<% 1 | three_or_more <<% 2 | four <<% 3
  second_columns = spill.columns | wide <<% 1
  spill = Spill { bytes: two_or_more >> 63 | three_or_more >> 62 | four >> 61, columns: wide >> 63 }
  printable(text) | beyond_ascii & ~later_bytes & ~empty | second_columns
}

// A family is a set of first bytes, a set of second bytes and a set of third bytes, of which every
// combination is a character of the same width. Each of up to eight families has one bit in these
// tables, which are indexed by a byte's low six bits.
type Families { first: [u8; 64], second: [u8; 64], third: [u8; 64] }

// The examples only choose which characters are quick to measure. Widths come from `character_at`.
const empty_families = Families.around("\u{301}\u{340}\u{64e}\u{200d}\u{3099}\u{fe0f}", 0)
const narrow_families = Families.around("é±ế\u{627}—─ｶﾅ", 1)
const wide_families = Families.around("漢、あア가힣Ａ［", 2)

// Returns a mask of the places where the bytes' low bits spell a member of some family.
inline fn Families.members(self, text: [u8]) -> u64 {
  require text.size >= block + overhang

  masks.bitmask_x64(k => {
    @first[Int(text[k] & 63)] & @second[Int(text[k + 1] & 63)] & @third[Int(text[k + 2] & 63)] != 0
  })
}

// Grows a family from each example, by taking all the third bytes that keep its width, then all the
// second bytes, and then all the first ones. A character of two bytes allows any third.
fn Families.around(examples: Str, width: Int) -> Families {
  var families = Families { first: [0; 64], second: [0; 64], third: [0; 64] }
  for number, example in examples.char_list() {
    bytes = "{example}".into_bytes()
    endings = List.filled_by(64, low => u8(0x80 + low))
    like = Character { size: bytes.size, width }
    thirds = endings.filter(third => are_all(like, [bytes[0]], [bytes[1]], [third]))
    seconds = endings.filter(second => are_all(like, [bytes[0]], [second], thirds))
    firsts = endings.map(low => low | 0xc0).filter(first => are_all(like, [first], seconds, thirds))
    for byte in firsts { families.first[Int(byte & 63)] |= u8(1) << number }
    for byte in seconds { families.second[Int(byte & 63)] |= u8(1) << number }
    for byte in thirds { families.third[Int(byte & 63)] |= u8(1) << number }
  }

  families
}

// Whether every combination of these bytes starts with a character of that size and width.
fn are_all(like: Character, firsts: [u8], seconds: [u8], thirds: [u8]) -> Bool {
  firsts.all(first => seconds.all(second => {
    thirds.all(third => character_at([first, second, third], 0) == like)
  }))
}
