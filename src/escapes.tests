// Shows each byte that's part of a sequence as a #.
fn masked(text: Str) -> Text {
  var sequence = Sequence.outside, shown = List<u8>()
  for byte in text.bytes {
    shown.push(if byte == escape or sequence.takes(byte) { '#' } else { byte })
    sequence = sequence.after(byte)
  }

  shown.into_text() else panic("a sequence took only part of a character")
}

// Returns where ESC and then these bytes lead from column 20.
fn column_after_escape(rest: Str) -> Int {
  var sequence = Sequence.started, column = 20
  for byte in rest.bytes {
    column = sequence.column_after(byte, column)
    sequence = sequence.after(byte)
  }

  column
}

test "ESC [ runs up to a byte from 0x40 to 0x7E" {
  expect masked("a\u{1b}[38;5;196mb") == "a###########b"
  expect masked("\u{1b}[@a\u{1b}[ ?1~b") == "###a######b"
}

test "a string runs up to a BEL or the next ESC" {
  opener = each("]", "P", "X", "^", "_", "k")
  expect masked("\u{1b}{opener}漢\u{8}\u{9c}m\u{7}a") == "##########a"
  expect masked("\u{1b}{opener}m\u{1b}\\a") == "#####a"
}

test "a sequence that isn't ESC [ or a string runs up to a byte from 0x30 to 0x7E" {
  expect masked("\u{1b}(Ba\u{1b}0b\u{1b}~c\u{1b} /0d") == "###a##b##c####d"
  expect masked("\u{1b}([a\u{1b}(]b") == "###a###b"
}

test "a tab, CR, LF or ESC cuts any sequence short" {
  start = "\u{1b}" + each("", "[", "[3", "[3;", "]0;t", "(")
  cut = each("\t", "\r", "\n")
  expect masked("{start}{cut}m") == "#".repeat(start.size) + "{cut}m"
  expect masked("{start}\u{1b}[0mm") == "#".repeat(start.size) + "####m"
}

test "a byte that doesn't fit a sequence's form cuts it short" {
  start = "\u{1b}" + each("", "[", "[3", "[3;", "(")
  cut = each("\u{0}", "\u{7}", "\u{8}", "\u{1f}", "\u{7f}", "漢")
  expect masked("{start}{cut}m") == "#".repeat(start.size) + "{cut}m"
}

test "C goes right, D goes left as far as column 0, and G counts from 1" {
  expect ["[12C", "[12D", "[21D", "[12G"].map(move => column_after_escape(move)) == [32, 8, 0, 11]
}

test "b goes right, E and F go to column 0, and H and f go to the column after a semicolon" {
  expect ["[3b", "[b", "[5E", "[F", "[5H", "[f"].map(move => column_after_escape(move))
    == [23, 21, 0, 0, 0, 0]
  expect ["[5;12H", "[;12f", "[5;H", "[5;0f", "[5;10000H"].map(move => column_after_escape(move))
    == [11, 11, 0, 0, 9998]
}

test "a count is from 1 to 9999" {
  expect ["[C", "[0C", "[00D", "[G", "[0G"].map(move => column_after_escape(move))
    == [21, 21, 19, 0, 0]
  expect ["[9998G", "[9999G", "[10000G"].map(move => column_after_escape(move))
    == [9997, 9998, 9998]
  expect column_after_escape("[{"9".repeat(50)}C") == 10_019
  expect column_after_escape("[{"0".repeat(50)}3C") == 23
}

test "a sequence that only looks like a move within the row moves nothing" {
  rest = each("[1;5C", "[?5C", "[5 C", "[5:D", "[+5G", "[5A", "[5c", "C", "D", "(G", "]5C")
  expect column_after_escape(rest) == 20
}

test "a repeat or a move to another row moves nothing if it has the wrong form" {
  rest = each("[1;5b", "[1;5E", "[;F", "[1;5;H", "[;;f", "[1:5H", "[?5H", "[1;5 H", "E", "H", "b")
  expect column_after_escape(rest) == 20
}
