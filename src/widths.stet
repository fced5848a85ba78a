// Measures 64 bytes of text at once. The result is a mask with one bit for each column that the
// text takes, so that the width of any run is a count of bits.
part proofs/widths

import masks
import ./columns { Character, byte_at, character_at, size_at, width_at }
import ./meaning { is_inside, takes_column }
import ./views { Scope, View }

pub const block = 64

// A character that starts in a block may end this far beyond it.
pub const overhang = 3

// The bytes at the start of a block that belong to a character in the block before it, and which of
// them stands for a wide character's second column.
pub data Spill { bytes: u64 = 0, columns: u64 = 0 }

pub spec fn Spill.is_right(self, view: View) -> Bool {
  (text, at) = (view.input.text, view.at)
  over = max(size_at(text, at - 1) - 1, max(size_at(text, at - 2) - 2, size_at(text, at - 3) - 3))
  @bytes == (if over == 3 { 7 } else if over == 2 { 3 } else { over })
    and @columns == Int(width_at(text, at - 1) == 2)
}

// A character whose width makes no difference may have been left out.
pub spec fn Spill.will_do(self, scope: Scope) -> Bool {
  @is_right(scope.view)
    or self == Spill {} and is_inside(scope.view.input.text, scope.view.at) and scope.is_moot(0)
}

// Returns a mask of the block's printable ASCII, which is all that takes columns in ASCII text.
pub inline fn printable(text: [u8]) -> u64 {
  require text.size >= block
  claim every k in 0..block { has_bit(result, k) == (text[k] is ' '..='~') }

  masks.bitmask_x64(k => text[k] is ' '..='~')
}

// Returns a mask with a bit for a narrow character's first byte and a wide one's first two. An
// uncommon character is only measured if it starts in the mask that `wanted` returns, and otherwise
// gets a bit for each byte.
pub inline fn column_bits(
  text: [u8],
  edit spill: Spill,
  scope: ProofOnly<Scope>,
  wanted: fn() -> u64,
) -> u64 {
  require text.size >= block + overhang
  proved require scope.view.shows(text) and spill.will_do(scope)
  proved require every k in 0..block { has_bit(wanted(), k) or scope.is_moot(k) }
  claim scope.has_columns(result)
  claim spill.will_do(Scope { ..scope, view: scope.view.after(block) })

  var bytes = [[u8(0); block]; 3]
  for offset in 0..3 {
    for k in 0..block { bytes[offset][k] = text[offset + k] }
  }

  (known, undecided) = Found.common(bytes, scope)
  var found = known
  if undecided != 0 {
    found = found.with_decoded(text, undecided & wanted(), scope)
  }

  prove found.covers(scope)
  found.column_bits(bytes[0], edit spill, scope)
}

// Masks of where characters start, by their widths and by their sizes in bytes.
data Found { empty: u64, wide: u64, two_or_more: u64, three_or_more: u64, four: u64 }

// Finds the characters that are in some family, and returns a mask of where others may start.
inline fn Found.common(bytes: [[u8; block]; 3], scope: ProofOnly<Scope>) -> (Found, u64) {
  spec whole_text = scope.view.input.text
  spec at = scope.view.at
  proved require every k in 0..block {
    bytes[0][k] == byte_at(whole_text, at + k)
      and bytes[1][k] == byte_at(whole_text, at + k + 1)
      and bytes[2][k] == byte_at(whole_text, at + k + 2)
  }

  claim every k in 0..block {
    if has_bit(result.1, k) {
      result.0.lacks(k) and bytes[0][k] >= 0x80
    } else {
      result.0.has(k, whole_text, at + k)
    }
  }

  beyond_ascii = masks.bitmask_x64(k => bytes[0][k] >= 0x80)
  starts = masks.bitmask_x64(k => bytes[0][k] >= 0xc0)
  is_long = masks.bitmask_x64(k => bytes[0][k] >= 0xe0)
  has_third = masks.bitmask_x64(k => i8.wrap(bytes[2][k]) < i8.wrap(0xc0))
  has_second = (beyond_ascii & ~starts) >> 1 | has_third <<% 1
  whole = starts & has_second & (has_third | ~is_long)

  empty = whole & empty_families.members(bytes)
  wide = whole & wide_families.members(bytes)
  known = empty | wide | whole & narrow_families.members(bytes)
  found = Found { empty, wide, two_or_more: known, three_or_more: known & is_long, four: 0 }

  prove every k in 0..block { has_bit(has_second, k) == (0x80 <= bytes[1][k] < 0xc0) }
  prove every k in 0..block {
    has_bit(whole, k) == look_whole(bytes[0][k], bytes[1][k], bytes[2][k])
  }

  prove every k in 0..block { found.is_common(k, bytes[0][k], bytes[1][k], bytes[2][k]) }

  prove every k in 0..block {
    if has_bit(starts & has_second & ~known, k) {
      found.lacks(k) and bytes[0][k] >= 0x80
    } else {
      found.has(k, whole_text, at + k)
    }
  } by {
    common_is_right(found, k, whole_text, at + k, bytes[0][k], bytes[1][k], bytes[2][k])
  }

  (found, starts & has_second & ~known)
}

// Returns the block's mask of columns, and moves the spill on to the next block.
inline fn Found.column_bits(
  self,
  bytes: [u8; block],
  edit spill: Spill,
  scope: ProofOnly<Scope>,
) -> u64 {
  proved require scope.view.shows(bytes) and spill.will_do(scope) and @covers(scope)
  claim scope.has_columns(result)
  claim spill.will_do(Scope { ..scope, view: scope.view.after(block) })

  beyond_ascii = masks.bitmask_x64(k => bytes[k] >= 0x80)
  later_bytes = spill.bytes | @two_or_more <<% 1 | @three_or_more <<% 2 | @four <<% 3
  second_columns = spill.columns | @wide <<% 1
  prove every k in 0..block {
    has_bit(later_bytes, k) == @is_later(spill, k)
      and has_bit(second_columns, k) == @is_second(spill, k)
  }

  prove every k in 0..block { @explains(spill, scope, k) } by {
    explains_byte(self, spill, scope, k)
  }

  proof spills_over(self, scope)

  spill = Spill {
    bytes: @two_or_more >> 63 | @three_or_more >> 62 | @four >> 61,
    columns: @wide >> 63,
  }

  printable(bytes) | beyond_ascii & ~later_bytes & ~@empty | second_columns
}

// Adds the characters at these starts, one at a time.
simd fn Found.with_decoded(self, text: [u8], starts: u64, scope: ProofOnly<Scope>) -> Found {
  spec whole_text = scope.view.input.text
  proved require text.size >= block + overhang and scope.view.shows(text)
  claim every k in 0..block {
    if has_bit(starts, k) and @lacks(k) and text[k] >= 0x80 {
      result.has(k, whole_text, scope.view.at + k)
    }
  }

  claim every k in 0..block {
    if not has_bit(starts, k) { result.is_like(self, k) }
  }

  var sizes = [u8(0); block], widths = [u8(1); block], left = starts
  while left != 0 {
    invariant every k in 0..block {
      if has_bit(left, k) { has_bit(starts, k) }
    }

    invariant every k in 0..block {
      if has_bit(starts, k) and not has_bit(left, k) {
        sizes[k] == size_at(whole_text, scope.view.at + k)
          and widths[k] == width_at(whole_text, scope.view.at + k)
      } else {
        sizes[k] == 0 and widths[k] == 1
      }
    }

    at = masks.first_set_bit(left)
    character = character_at(text, at)
    proof columns.same_bytes_same_character(text, at, whole_text, scope.view.at + at)
    (sizes[at], widths[at]) = (u8(character.size), u8(character.width))
    left = masks.clear_first_set_bit(left)
  }

  Found {
    empty: @empty | masks.bitmask_x64(k => widths[k] == 0),
    wide: @wide | masks.bitmask_x64(k => widths[k] == 2),
    two_or_more: @two_or_more | masks.bitmask_x64(k => sizes[k] >= 2),
    three_or_more: @three_or_more | masks.bitmask_x64(k => sizes[k] >= 3),
    four: @four | masks.bitmask_x64(k => sizes[k] == 4),
  }
}

// A family is a set of first bytes, a set of second bytes and a set of third bytes, of which every
// combination is a character of the same width. Each of up to eight families has one bit in these
// tables, which are indexed by a byte's low six bits.
type Tables { first: [u8; 64], second: [u8; 64], third: [u8; 64] }

type Families { tables: Tables, width: Int }
  claim @tables.are_right(@width)

// The examples only choose which characters are quick to measure. Widths come from `character_at`.
const empty_families = Families.around("\u{301}\u{340}\u{64e}\u{200d}\u{3099}\u{fe0f}", 0)
const narrow_families = Families.around("é±ế\u{627}—─ｶﾅ", 1)
const wide_families = Families.around("漢、あア가힣Ａ［", 2)

// Returns the bits of the families that have a member with these bytes' low bits.
inline fn Tables.spelled_by(self, first: u8, second: u8, third: u8) -> u8 {
  @first[Int(first & 63)] & @second[Int(second & 63)] & @third[Int(third & 63)]
}

// Returns a mask of the lanes where the three rows' low bits spell a member of some family.
inline fn Families.members(self, bytes: [[u8; block]; 3]) -> u64 {
  claim every k in 0..block {
    has_bit(result, k) == @has(bytes[0][k], bytes[1][k], bytes[2][k])
  }

  var common = [u8(0); block]
  for k in 0..block {
    common[k] = @tables.spelled_by(bytes[0][k], bytes[1][k], bytes[2][k])
  }

  masks.bitmask_x64(k => common[k] != 0)
}

// Grows a family from each example, by taking all the third bytes that keep its width, then all the
// second bytes, and then all the first ones. A character of two bytes allows any third.
fn Families.around(examples: Str, width: Int) -> Families {
  var tables = Tables { first: [0; 64], second: [0; 64], third: [0; 64] }
  for number, example in examples.char_list() {
    invariant tables.are_right(width) and tables.have_only(number)

    bytes = "{example}".into_bytes()
    endings = List.filled_by(64, low => u8(0x80 + low))
    like = Character { size: bytes.size, width }
    thirds = endings.filter(third => are_all(like, [bytes[0]], [bytes[1]], [third]))
    seconds = endings.filter(second => are_all(like, [bytes[0]], [second], thirds))
    firsts = endings.map(low => low | 0xc0).filter(first => are_all(like, [first], seconds, thirds))
    spec before = tables
    add_family(edit tables.first, firsts, number)
    add_family(edit tables.second, seconds, number)
    add_family(edit tables.third, thirds, number)
    prove every first in firsts { first >= 0xc0 and all_spell(like, first, seconds, thirds) }
    proof family_added(before, tables, number, like, firsts, seconds, thirds)
  }

  Families { tables, width }
}

fn add_family(edit table: [u8; 64], bytes: [u8], number: Int) {
  require 0 <= number < 8
  claim is_added(old table, table, bytes, number)

  for byte in bytes { table[Int(byte & 63)] |= u8(1) << number }
}

// Whether every combination of these bytes starts with a character of that size and width.
fn are_all(like: Character, firsts: [u8], seconds: [u8], thirds: [u8]) -> Bool {
  claim if result {
    every first in firsts { all_spell(like, first, seconds, thirds) }
  }

  firsts.all(first => seconds.all(second => {
    thirds.all(third => character_at([first, second, third], 0) == like)
  }))
}
