// Why a block's mask has a bit for each column.
part of widths

// Bit `k` of each mask is right about the character at `at`.
spec fn Found.has(self, k: Int, text: [u8], at: Int) -> Bool {
  has_bit(@two_or_more, k) == (size_at(text, at) >= 2)
    and has_bit(@three_or_more, k) == (size_at(text, at) >= 3)
    and has_bit(@four, k) == (size_at(text, at) == 4)
    and has_bit(@empty, k) == (size_at(text, at) >= 2 and width_at(text, at) == 0)
    and has_bit(@wide, k) == (width_at(text, at) == 2)
}

spec fn Found.lacks(self, k: Int) -> Bool {
  not has_bit(@two_or_more, k)
    and not has_bit(@three_or_more, k)
    and not has_bit(@four, k)
    and not has_bit(@empty, k)
    and not has_bit(@wide, k)
}

// Each of the block's characters has been found, unless its width makes no difference.
spec fn Found.covers(self, scope: Scope) -> Bool {
  every k in 0..block {
    @has(k, scope.view.input.text, scope.view.at + k) or @lacks(k) and scope.is_moot(k)
  }
}

// Three bytes that look like a whole character, if the first isn't that of a longer one.
spec fn look_whole(first: u8, second: u8, third: u8) -> Bool {
  first >= 0xc0 and 0x80 <= second < 0xc0 and (first < 0xe0 or 0x80 <= third < 0xc0)
}

proof fn member_is_known(
  families: Families,
  width: Int,
  text: [u8],
  at: Int,
  first: u8,
  second: u8,
  third: u8,
) {
  require families.width == width
  require first == byte_at(text, at), second == byte_at(text, at + 1)
  require third == byte_at(text, at + 2)
  claim if look_whole(first, second, third) and families.has(first, second, third) {
    size_at(text, at) == (if first >= 0xe0 { 3 } else { 2 }) and width_at(text, at) == width
  }

  if look_whole(first, second, third) and families.has(first, second, third) {
    // A character of two bytes may be followed by anything, which has the low bits of some third.
    ending = third & 63 | 0x80
    prove families.has(first, second, ending)
  }
}

spec fn Found.is_like(self, other: Found, k: Int) -> Bool {
  has_bit(@two_or_more, k) == has_bit(other.two_or_more, k)
    and has_bit(@three_or_more, k) == has_bit(other.three_or_more, k)
    and has_bit(@four, k) == has_bit(other.four, k)
    and has_bit(@empty, k) == has_bit(other.empty, k)
    and has_bit(@wide, k) == has_bit(other.wide, k)
}

spec fn Families.has(self, first: u8, second: u8, third: u8) -> Bool {
  @tables.spelled_by(first, second, third) != 0
}

// Bit `k` of each mask says what the families know of a character that starts with these bytes.
spec fn Found.is_common(self, k: Int, first: u8, second: u8, third: u8) -> Bool {
  is_whole = look_whole(first, second, third)
  has_bit(@empty, k) == (is_whole and empty_families.has(first, second, third))
    and has_bit(@wide, k) == (is_whole and wide_families.has(first, second, third))
    and has_bit(@two_or_more, k)
      == (has_bit(@empty, k)
        or has_bit(@wide, k)
        or is_whole and narrow_families.has(first, second, third))
    and has_bit(@three_or_more, k) == (has_bit(@two_or_more, k) and first >= 0xe0)
    and not has_bit(@four, k)
}

proof fn common_is_right(
  found: Found,
  k: Int,
  text: [u8],
  at: Int,
  first: u8,
  second: u8,
  third: u8,
) {
  require found.is_common(k, first, second, third)
  require first == byte_at(text, at), second == byte_at(text, at + 1)
  require third == byte_at(text, at + 2)
  claim if first >= 0xc0 and 0x80 <= second < 0xc0 and not has_bit(found.two_or_more, k) {
    found.lacks(k)
  } else {
    found.has(k, text, at)
  }

  member_is_known(empty_families, 0, text, at, first, second, third)
  member_is_known(narrow_families, 1, text, at, first, second, third)
  member_is_known(wide_families, 2, text, at, first, second, third)
}

spec fn Found.is_later(self, spill: Spill, k: Int) -> Bool {
  has_bit(spill.bytes, k)
    or has_bit(@two_or_more, k - 1)
    or has_bit(@three_or_more, k - 2)
    or has_bit(@four, k - 3)
}

spec fn Found.is_second(self, spill: Spill, k: Int) -> Bool {
  has_bit(spill.columns, k) or has_bit(@wide, k - 1)
}

// The masks say whether byte `k` takes a column, unless that makes no difference.
spec fn Found.explains(self, spill: Spill, scope: Scope, k: Int) -> Bool {
  byte = scope.view.input.byte(scope.view.at + k)
  takes_column(scope.view.input.text, scope.view.at + k)
      == (byte is ' '..='~'
        or byte >= 0x80 and not @is_later(spill, k) and not has_bit(@empty, k)
        or @is_second(spill, k))
    or byte >= 0x80 and scope.is_moot(k)
}

// If a character's width makes no difference at one of its bytes, it makes none at the later ones.
proof fn stays_moot(scope: Scope, k: Int) {
  spec at = scope.view.at + k
  claim if scope.is_moot(k) and scope.view.input.byte(at) >= 0x80 { scope.is_moot(k + 1) }
}

proof fn explains_byte(found: Found, spill: Spill, scope: Scope, k: Int) {
  require 0 <= k < block, found.covers(scope), spill.will_do(scope)
  claim found.explains(spill, scope, k)

  stays_moot(scope, k - 3)
  stays_moot(scope, k - 1)
}

proof fn spills_over(found: Found, scope: Scope) {
  require found.covers(scope)
  claim Spill {
    bytes: found.two_or_more >> 63 | found.three_or_more >> 62 | found.four >> 61,
    columns: found.wide >> 63,
  }.will_do(Scope { ..scope, view: scope.view.after(block) })

  bytes = found.two_or_more >> 63 | found.three_or_more >> 62 | found.four >> 61
  prove bytes
    == Int(
      has_bit(found.two_or_more, 63) or has_bit(found.three_or_more, 62) or has_bit(found.four, 61)
    )
      + 2 * Int(has_bit(found.three_or_more, 63) or has_bit(found.four, 62))
      + 4 * Int(has_bit(found.four, 63)) by bits
}

// Every member is a character of more than one byte that has this width.
spec fn Tables.are_right(self, width: Int) -> Bool {
  opaque

  every first: u8 {
    every second: u8 {
      every third: u8 { @are_right_about(first, second, third, width) }
    }
  }
}

spec fn Tables.are_right_about(self, first: u8, second: u8, third: u8, width: Int) -> Bool {
  not (first >= 0xc0 and 0x80 <= second < 0xc0 and 0x80 <= third < 0xc0)
    or @spelled_by(first, second, third) == 0
    or size_at([first, second, third], 0) > 1 and width_at([first, second, third], 0) == width
}

// Only the first `count` families have any bytes.
spec fn Tables.have_only(self, count: Int) -> Bool {
  every low in 0..64 {
    count >= 8
      or count >= 0
        and @first[low] >> count == 0
        and @second[low] >> count == 0
        and @third[low] >> count == 0
  }
}

spec fn is_added(before: [u8; 64], after: [u8; 64], bytes: [u8], number: Int) -> Bool {
  0 <= number < 8 and every low in 0..64 {
    after[low] == before[low]
      or after[low] == before[low] | u8(1) << number and any byte in bytes { byte & 63 == low }
  }
}

spec fn all_spell(like: Character, first: u8, seconds: [u8], thirds: [u8]) -> Bool {
  every second in seconds {
    every third in thirds {
      size_at([first, second, third], 0) == like.size
        and width_at([first, second, third], 0) == like.width
    }
  }
}

proof fn family_added(
  before: Tables,
  after: Tables,
  number: Int,
  like: Character,
  firsts: [u8],
  seconds: [u8],
  thirds: [u8],
) {
  require before.are_right(like.width),
    before.have_only(number),
    like.size > 1 or firsts.size == 0 or seconds.size == 0 or thirds.size == 0
  require is_added(before.first, after.first, firsts, number)
  require is_added(before.second, after.second, seconds, number)
  require is_added(before.third, after.third, thirds, number)
  require every first in firsts { first >= 0xc0 and all_spell(like, first, seconds, thirds) }
  require every second in seconds { 0x80 <= second < 0xc0 }
  require every third in thirds { 0x80 <= third < 0xc0 }
  claim after.are_right(like.width) and after.have_only(number + 1)

  prove every first: u8 {
    every second: u8 {
      every third: u8 { after.are_right_about(first, second, third, like.width) }
    }
  } by {
    (a, b, c) = (Int(first & 63), Int(second & 63), Int(third & 63))
    if after.spelled_by(first, second, third) != before.spelled_by(first, second, third) {
      new_bit_is_in_all(
        [before.first[a], before.second[b], before.third[c]],
        [after.first[a], after.second[b], after.third[c]],
        number,
      )
    }
  }
}

spec fn may_gain_bit(before: u8, after: u8, number: Int) -> Bool {
  0 <= number < 8
    and before >> number == 0
    and (after == before or after == before | u8(1) << number)
}

proof fn new_bit_is_in_all(before: [u8; 3], after: [u8; 3], number: Int) {
  require may_gain_bit(before[0], after[0], number), may_gain_bit(before[1], after[1], number)
  require may_gain_bit(before[2], after[2], number)
  require before[0] & before[1] & before[2] != after[0] & after[1] & after[2]
  claim before[0] != after[0] and before[1] != after[1] and before[2] != after[2]
}
