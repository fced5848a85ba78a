import ./columns { character_at, ends_a_line }
import ./model { Piece }

data Mark { place: u8, width: Int }

// Takes one byte at a time.
fn plain_marks(text: [u8]) -> List<Mark> {
  var found = List<Mark>(), width = 0, next_character = 0, columns_left = 0
  for at, byte in text {
    if at == next_character {
      character = character_at(text, at)
      (next_character, columns_left) = (at + character.size, character.width)
    }

    if columns_left > 0 { (width, columns_left) = (width + 1, columns_left - 1) }
    if byte == '\t' or ends_a_line(byte, text.get(at - 1) else '\n') {
      found.push(Mark { place: u8(at % block) + if byte == '\t' { tab } else { 0 }, width })
      width = 0
    }

    if at % block == block - 1 {
      found.push(Mark { place: block_end, width })
      width = 0
    }
  }

  found
}

fn expect_plain_marks(take text: List<u8>) {
  text.grow_to(text.size.round_up(group), 0)
  expected = plain_marks(text)
  text.grow_by(widths.overhang, 0)
  var found = List<Mark>(), marks = Marks {}, edge = Edge { is_after_cr: false }, at = 0
  while at + group < text.size {
    at += marks.find(text[at..], :final_columns, edit edge, proof_only(model.view_at(text, at)))
    for index in row..row + marks.count {
      found.push(Mark { place: marks.places[index], width: marks.widths[index] })
    }
  }

  expect found == expected
}

test "the marks are those found a byte at a time" (pieces: List<Piece>, copies: u8) {
  expect_plain_marks(model.joined(pieces).repeat(1 + copies % 20))
}

test "a block may have any number of marks, beside blocks that have few" {
  for tabs in 0..=block {
    crowded = "\t".repeat(tabs).pad_end(block, 'x')
    expect_plain_marks(concat([crowded, "a\n".pad_end(block, 'y'), "z".repeat(block), crowded]))
  }
}

test "batches may be full, and may end inside a character or a CR LF" {
  expect_plain_marks(
    each("\t", "\r\n\t", "漢\t\t", "😀x", "\t漢字かな\u{301} and text").bytes.repeat(1500)
  )
}
