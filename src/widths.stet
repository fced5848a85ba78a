// Measures 64 bytes of text at once. The result is a mask with one bit for each column that the
// text takes, so that the width of any run is a count of bits.
import masks
import ./columns { Character, character_at }

pub const block = 64

// A character that starts in a block may end this far beyond it.
pub const overhang = 3

// The bytes at the start of a block that belong to a character in the block before it, and which of
// them stands for a wide character's second column.
pub data Spill { bytes: u64 = 0, columns: u64 = 0 }

// Returns a mask of the block's printable ASCII, which is all that takes columns in ASCII text.
pub inline fn printable(text: [u8]) -> u64 {
  require text.size >= block

  masks.bitmask_x64(k => text[k] is ' '..='~')
}

// Returns a mask with a bit for a narrow character's first byte and a wide one's first two. An
// uncommon character is only measured if it starts in the mask that `wanted` returns, and otherwise
// gets a bit for each byte.
pub inline fn column_bits(text: [u8], edit spill: Spill, wanted: fn() -> u64) -> u64 {
  require text.size >= block + overhang

  var bytes = [[u8(0); block]; 3]
  for offset in 0..3 {
    for k in 0..block { bytes[offset][k] = text[offset + k] }
  }

  beyond_ascii = masks.bitmask_x64(k => bytes[0][k] >= 0x80)
  starts = masks.bitmask_x64(k => bytes[0][k] >= 0xc0)
  is_long = masks.bitmask_x64(k => bytes[0][k] >= 0xe0)
  has_third = masks.bitmask_x64(k => i8.wrap(bytes[2][k]) < i8.wrap(0xc0))
  has_second = (beyond_ascii & ~starts) >> 1 | has_third <<% 1
  whole = starts & has_second & (has_third | ~is_long)

  empty = whole & empty_families.members(bytes)
  wide = whole & wide_families.members(bytes)
  known = empty | wide | whole & narrow_families.members(bytes)
  var found = Found { empty, wide, two_or_more: known, three_or_more: known & is_long, four: 0 }
  if starts & has_second & ~known != 0 {
    found = found.with_decoded(text, starts & has_second & ~known & wanted())
  }

  later_bytes = spill.bytes | found.two_or_more <<% 1 | found.three_or_more <<% 2 | found.four <<% 3
  second_columns = spill.columns | found.wide <<% 1
  spill = Spill {
    bytes: found.two_or_more >> 63 | found.three_or_more >> 62 | found.four >> 61,
    columns: found.wide >> 63,
  }

  printable(bytes[0]) | beyond_ascii & ~later_bytes & ~found.empty | second_columns
}

// Masks of where characters start, by their widths and by their sizes in bytes.
data Found { empty: u64, wide: u64, two_or_more: u64, three_or_more: u64, four: u64 }

// Adds the characters at these starts, one at a time.
simd fn Found.with_decoded(self, text: [u8], starts: u64) -> Found {
  var sizes = [u8(0); block], widths = [u8(1); block], left = starts
  while left != 0 {
    at = masks.first_set_bit(left)
    character = character_at(text, at)
    (sizes[at], widths[at]) = (u8(character.size), u8(character.width))
    left = masks.clear_first_set_bit(left)
  }

  Found {
    empty: @empty | masks.bitmask_x64(k => widths[k] == 0),
    wide: @wide | masks.bitmask_x64(k => widths[k] == 2),
    two_or_more: @two_or_more | masks.bitmask_x64(k => sizes[k] >= 2),
    three_or_more: @three_or_more | masks.bitmask_x64(k => sizes[k] >= 3),
    four: @four | masks.bitmask_x64(k => sizes[k] == 4),
  }
}

// A family is a set of first bytes, a set of second bytes and a set of third bytes, of which every
// combination is a character of the same width. Each of up to eight families has one bit in these
// tables, which are indexed by a byte's low six bits.
type Families { first: [u8; 64], second: [u8; 64], third: [u8; 64] }

// The examples only choose which characters are quick to measure. Widths come from `character_at`.
const empty_families = Families.around("\u{301}\u{340}\u{64e}\u{200d}\u{3099}\u{fe0f}", 0)
const narrow_families = Families.around("é±ế\u{627}—─ｶﾅ", 1)
const wide_families = Families.around("漢、あア가힣Ａ［", 2)

// Returns a mask of the lanes where the three rows' low bits spell a member of some family.
inline fn Families.members(self, bytes: [[u8; block]; 3]) -> u64 {
  var common = [u8(0); block]
  for k in 0..block {
    common[k] =
      @first[Int(bytes[0][k] & 63)] & @second[Int(bytes[1][k] & 63)] & @third[Int(bytes[2][k] & 63)]
  }

  masks.bitmask_x64(k => common[k] != 0)
}

// Grows a family from each example, by taking all the third bytes that keep its width, then all the
// second bytes, and then all the first ones. A character of two bytes allows any third.
fn Families.around(examples: Str, width: Int) -> Families {
  var families = Families { first: [0; 64], second: [0; 64], third: [0; 64] }
  for number, example in examples.char_list() {
    bytes = "{example}".into_bytes()
    endings = List.filled_by(64, low => u8(0x80 + low))
    like = Character { size: bytes.size, width }
    thirds = endings.filter(third => are_all(like, [bytes[0]], [bytes[1]], [third]))
    seconds = endings.filter(second => are_all(like, [bytes[0]], [second], thirds))
    firsts = endings.map(low => low | 0xc0).filter(first => are_all(like, [first], seconds, thirds))
    for byte in firsts { families.first[Int(byte & 63)] |= u8(1) << number }
    for byte in seconds { families.second[Int(byte & 63)] |= u8(1) << number }
    for byte in thirds { families.third[Int(byte & 63)] |= u8(1) << number }
  }

  families
}

// Whether every combination of these bytes starts with a character of that size and width.
fn are_all(like: Character, firsts: [u8], seconds: [u8], thirds: [u8]) -> Bool {
  firsts.all(first => seconds.all(second => {
    thirds.all(third => character_at([first, second, third], 0) == like)
  }))
}
