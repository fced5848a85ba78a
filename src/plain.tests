import ./columns { Column }
import ./expanders { Expander }
import ./helpers { stops_of }

fn run(text: [u8], listed: [Int], interval: Int) -> (List<u8>, List<Column>) {
  stops = stops_of(listed, interval)
  var text_cursor = Cursor {}, cursor = Cursor {}, out = List<u8>(), report = List<u8>()
  write(text, stops, :text, edit text_cursor, edit out)
  write(text, stops, :final_columns, edit cursor, edit report)
  Expander.fast(cursor).finish(:final_columns, edit report)
  (out, report.words().map(word => word.to_int() else panic("a report has only numbers")))
}

fn expanded(text: Str, listed: [Int] = [], interval: Int = 4) -> Text {
  run(text, listed, interval).0.into_text() else panic("the output isn't UTF-8")
}

fn columns_of(text: [u8]) -> List<Column> { run(text, [], 4).1 }

test "a tab goes to the first stop strictly beyond the column" {
  expect expanded("\ta") == "    a"
  expect expanded("abc\td") == "abc d"
  expect expanded("abcd\te") == "abcd    e"
  expect expanded("a\tb\tc\td", [2, 7], 3) == "a b    c  d"
}

test "wide characters take two columns, and combining marks none" {
  expect expanded("漢\t|") == "漢  |"
  expect expanded("e\u{301}\t|") == "e\u{301}   |"
  expect expanded("abc漢\t|") == "abc漢   |"  // This one straddles a stop.
  expect columns_of("Ａ\nｱ\n한\n😀\n𠀀") == [2, 1, 2, 2, 2]
  expect columns_of("か\u{3099}\n\u{301}\na\u{20dd}") == [2, 0, 1]  // U+3099 is a wide mark.
}

test "the widths that the spec leaves open" {
  expect columns_of("\u{feff}a\n\u{8}\u{0}\u{7f}\n\u{1b}[0m\n±\nका") == [1, 0, 3, 1, 2]
  expect columns_of("👩\u{200d}🚀") == [4]
  expect columns_of("a\u{c}\u{b}\u{85}b").size == 1
  expect columns_of("a\u{2028}\u{2029}b").size == 1
}

test "LF, CR LF and CR each end one line" {
  expect expanded("a\n\tb\r\n\tc\r\td") == "a\n    b\r\n    c\r    d"
  expect columns_of("a\nbb\r\nccc\r\r\n\n\t") == [1, 2, 3, 0, 0, 4]
  expect columns_of("").is_empty()
  expect columns_of("\n") == [0]
}

test "each byte that isn't UTF-8 passes through, and takes a column" {
  expect run([0xe9, '\t', 0xe6, 0xbc, '\t'], [], 4).0 == [0xe9, ' ', ' ', ' ', 0xe6, 0xbc, ' ', ' ']
  expect columns_of([0xc0, 0x89, '\n', 0xed, 0xa0, 0x80, '\n', 0xf0, 0x9f]) == [2, 3, 2]
}
