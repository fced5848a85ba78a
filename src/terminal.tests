import ./capture_model { Fragment }
import ./helpers { printed, stops_of }
import ./model { Piece }

fn with_stops_of_four(text: [u8], output: Output) -> List<u8> {
  printed([copy text], stops_of([], 4), output, is_terminal: true)
}

fn expanded(text: Str) -> List<u8> { with_stops_of_four(text, :text) }

fn report(text: Str) -> List<u8> { with_stops_of_four(text, :final_columns) }

test "a backspace goes one column left, and stops at column 0" {
  expect expanded("漢\u{8}\t|") == "漢\u{8}   |".bytes
  expect expanded("a\u{8}\u{8}b\t|") == "a\u{8}\u{8}b   |".bytes
}

test "a backspace cuts a color short and moves, but is part of a title" {
  expect expanded("ab\u{1b}[3\u{8}\t|") == "ab\u{1b}[3\u{8}   |".bytes
  expect expanded("ab\u{1b}]0;\u{8}\u{7}\t|") == "ab\u{1b}]0;\u{8}\u{7}  |".bytes
}

test "a move that's cut short moves nothing" {
  expect report("\u{1b}[9\tC\n\u{1b}[9\rC\n\u{1b}[9\nC\n\u{1b}[9") == "5\n1\n0\n1\n0\n".bytes
}

test "a line's furthest column may be reached by text, a tab or a move" {
  expect report("abc\ra\n\t\u{8}\n\u{1b}[7C\u{1b}[G\n") == "3\n4\n7\n".bytes
}

test "a last line is reported if it has any bytes" {
  expect report("").is_empty()
  expect report("a\n") == "1\n".bytes
  expect report("a\n" + each("\r", "\u{8}", "\u{1b}", "\u{1b}]0;t")) == "1\n0\n".bytes
}

test "every byte matches the model, in every part of a sequence" {
  starts = ["", "[", "[2", "[;", "[2;", "[2;7", "[2;7;", "[?2;7", "]", "k", "("]
  start = each([""] + starts.map(rest => "\u{1b}{rest}"))
  output = each(Output.all)
  for byte in 0..=0xff {
    for end in ["Cd\t|", "md\t|", "Hd\t|"] {
      text = concat(["abc", start, [u8(byte)], end])
      expect with_stops_of_four(text, output) == capture_model.printed(text, [], 4, output)
    }
  }
}

test "matches the model, wherever the text is cut in two" (
  first: List<Fragment>,
  second: List<Fragment>,
  gaps: List<u8>,
  extra_interval: u8,
  output: Output,
) {
  listed = model.rising(gaps)
  interval = 1 + Int(extra_interval)
  texts = [capture_model.joined(first), capture_model.joined(second)]
  expect printed(texts, stops_of(listed, interval), output, is_terminal: true)
    == capture_model.printed(capture_model.joined(first + second), listed, interval, output)
}

test "ordinary text is expanded as it is without --terminal" (
  any_pieces: List<Piece>,
  output: Output,
) {
  var pieces = List<Piece>()
  for piece in any_pieces {
    if piece is not :escape { pieces.push(piece) }
    if piece is :cr { pieces.push(:lf) }
  }

  expect with_stops_of_four(model.joined(pieces), output)
    == model.expansion(pieces, [], 4).printed(output)
}
