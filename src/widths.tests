import ./model

// Takes one character at a time, and says for each byte whether it stands for a column.
fn plain_bits(text: [u8]) -> List<Bool> {
  var bits = List<Bool>()
  while bits.size < text.size {
    character = character_at(text, bits.size)
    for offset in 0..character.size { bits.push(offset < character.width) }
  }

  bits
}

spec fn scope_at(text: [u8], at: Int) -> Scope {
  Scope { view: model.view_at(text, at), end: text.size }
}

fn fast_bits(text: [u8]) -> List<Bool> {
  var padded = copy text, bits = List<Bool>(), spill = Spill {}
  padded.grow_by(block + overhang, 0)
  for at in 0..text.size by block {
    mask =
      column_bits(padded[at..], edit spill, proof_only(scope_at(text, at)), () => u64.max_value())
    for k in 0..block { bits.push((mask >> k) & 1 == 1) }
  }

  bits.truncate(text.size)
  bits
}

test "any bytes are measured as they are one character at a time" (text: List<u8>) {
  expect fast_bits(text) == plain_bits(text)
}

test "a character may cross into the next block" {
  character = each("é", "\u{301}", "漢", "ｶ", "\u{3099}", "क", "😀", "\u{1d400}", "\u{e0100}").bytes
  for before in block - 4..=block {
    for size in 1..=character.size {
      text = concat(["x".repeat(before), character[..size], "y"])
      expect fast_bits(text) == plain_bits(text)
    }
  }
}

test "every character of up to three bytes, and every near miss, has its width" {
  set_time_limit(120s)
  for first in 0xc0..=0xf0 {
    var text = List<u8>()
    for second in 0x7f..=0xc0 {
      // Nothing after a character of two bytes should matter.
      for third in 0x7f..=0xc0 by if first < 0xe0 { 13 } else { 1 } {
        text.extend([u8(first), u8(second), u8(third)])
      }
    }

    expect fast_bits(text) == plain_bits(text)
  }
}

test "common characters needn't be decoded one at a time" {
  for character in "±éñŁơαЖя“…│ｱｶﾅ一龍。「ぁんァー가한（Ａ\u{308}\u{309a}".char_list() {
    var bytes = [[u8(0); block]; 3]
    for offset, byte in "{character}".bytes { bytes[offset][0] = byte }
    all = [empty_families, narrow_families, wide_families]
    expect all.any(families => families.members(bytes) & 1 == 1)
  }
}
