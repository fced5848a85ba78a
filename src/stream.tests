import system { FakeStdin, FakeStdout }
import ./capture_model { Fragment }
import ./columns { Output }
import ./helpers { in_reads, stops_of, trickle }
import ./model { Piece }

with Stdout = FakeStdout.new()

// Expands standard input, and returns each write. A trimmed piece may be empty, so with `trims` it
// leaves out the writes that had no bytes.
fn written(
  output: Output,
  interval: Int = 4,
  listed: [Int] = [],
  is_terminal: Bool = false,
  trims: Bool = false,
) -> List<List<u8>> {
  expand(io.stdin(), Settings { stops: stops_of(listed, interval), output, is_terminal, trims })
  writes = Stdout.write_unbuffered.calls.map(call => copy call.args.data)
  writes.filter(bytes => bytes.size > 0 or not trims)
}

// Takes a tab for each true and an item for each false, since runs of tabs would otherwise be rare.
fn with_more_tabs<T: Copy>(items: [T], tab: T, are_tabs: [Bool]) -> List<T> {
  var result = List<T>(), at = 0
  for is_tab in are_tabs {
    if is_tab {
      result.push(copy tab)
    } else if at < items.size {
      result.push(copy items[at])
      at += 1
    }
  }

  result + items[at..]
}

// What's printed, however the input arrives

test "matches the model, however the input arrives" (
  pieces: List<Piece>,
  read_sizes: List<u8>,
  output: Output,
) with Stdin = in_reads(model.joined(pieces), read_sizes) {
  expect written(output).join([]) == model.expansion(pieces, [], 4).printed(output)
}

test "a capture matches the model, however it arrives" (
  fragments: List<Fragment>,
  read_sizes: List<u8>,
  output: Output,
) with Stdin = in_reads(capture_model.joined(fragments), read_sizes) {
  text = capture_model.joined(fragments)
  expect written(output, is_terminal: true).join([]) == capture_model.printed(text, [], 4, output)
}

test "trimmed text matches the model, however it arrives" (
  others: List<Piece>,
  are_tabs: List<Bool>,
  read_sizes: List<u8>,
  output: Output,
) with Stdin = in_reads(model.joined(with_more_tabs(others, Piece.tab, are_tabs)), read_sizes) {
  pieces = with_more_tabs(others, Piece.tab, are_tabs)
  expect written(output, trims: true).join([])
    == model.expansion(pieces, [], 4, trims: true).printed(output)
}

test "a trimmed capture matches the model, however it arrives" (
  others: List<Fragment>,
  are_tabs: List<Bool>,
  read_sizes: List<u8>,
  output: Output,
)
    with Stdin =
      in_reads(capture_model.joined(with_more_tabs(others, Fragment.tab, are_tabs)), read_sizes) {
  text = capture_model.joined(with_more_tabs(others, Fragment.tab, are_tabs))
  expect written(output, is_terminal: true, trims: true).join([])
    == capture_model.printed(text, [], 4, output, trims: true)
}

test "every short mix of tabs, sequences and endings matches the model"
    with Stdin = FakeStdin.new("") {
  parts = ["\t", "\u{1b}[1m", "\u{1b}[K", "\u{1b}(B", "\u{1b}[", "0", "K", "\n", "m", ""]
  text = "a\t" + each(parts) + each(parts) + each(parts)
  Stdin.input = copy text.bytes
  output = each(Output.all)
  expect written(output, is_terminal: true, trims: true).join([])
    == capture_model.printed(text, [], 4, output, trims: true)
}

test "a tab is trailing or not as the model says, whatever byte comes in a sequence after it"
    with Stdin = FakeStdin.new("") {
  start = each("", "[", "[0", "[00", "[1", "[0;", "(", "((")
  end = each("", "K", "B", "m")
  var text = List<u8>()
  for byte in 0..=0xff {
    text.append(concat(["a\t\u{1b}", start, [u8(byte)], end, "\n"]))
  }

  Stdin.input = text
  expect written(:text, is_terminal: true, trims: true).join([])
    == capture_model.printed(text, [], 4, :text, trims: true)
}

test "CR LF may be split between reads" with Stdin = trickle("a\r\n漢") {
  expect written(:final_columns).join([]) == "1\n2\n".bytes
}

test "the input may end inside a character" with Stdin = trickle(['a', 0xf0, 0x9f, 0x98]) {
  expect written(:final_columns).join([]) == "4\n".bytes
}

test "the smallest pieces keep characters whole" with Stdin = FakeStdin.new("a😀\t漢é\t漢é漢\t|") {
  expect written(:text, 1 << 40, [4, 8, 16]).join([]) == "a😀 漢é 漢é漢   |".bytes
}

// How long output waits

test "characters may be split between reads" with Stdin = trickle("é漢😀\t|") {
  expect written(:text) == ["é", "漢", "😀", "   ", "|"].map(piece => copy piece.bytes)
}

test "no output waits for the rest of a character, however small the pieces are"
    with Stdin = FakeStdin.new("") {
  arrived = each(0..4)
  Stdin.input = concat(["a\tb\tc\t", "😀".bytes[..arrived]])
  Stdin.after(1s, "😀".bytes[arrived..])
  writes = written(:text, 1 << 40, [2, 4, 6])
  expect writes.join([]) == "a b c 😀".bytes and writes.last() == "😀".bytes
}

test "a capture's output keeps up, even within a sequence"
    with Stdin = trickle("\u{1b}[2C\u{1b}]漢\t") {
  expect written(:text, is_terminal: true)
    == ["\u{1b}", "[", "2", "C", "\u{1b}", "]", "漢", "  "].map(piece => copy piece.bytes)
}

test "trimmed output waits at a tab, but only for the first byte after its run"
    with Stdin = trickle("a\t\t漢\t\rb\t") {
  expect written(:text, is_terminal: each(false, true), trims: true)
    == ["a", "       ", "漢", "\r", "b"].map(piece => copy piece.bytes)
}

test "what comes before a waiting tab is printed at once" with Stdin = FakeStdin.new("") {
  Stdin.input = concat(["a\tb", "\t".repeat(each(1..10))])
  Stdin.after(1s, "\n")
  expect written(:text, each(4, 1 << 40), [4], is_terminal: each(false, true), trims: true)
    == ["a   b", "\n"].map(piece => copy piece.bytes)
}

test "a color code after a tab waits with it, and no other sequence waits longer than it has to"
    with Stdin = trickle("\t\u{1b}[m\n\t\u{1b}[2K") {
  expect written(:text, is_terminal: true, trims: true)
    == ["\u{1b}[m", "\n", "    \u{1b}[2", "K"].map(piece => copy piece.bytes)
}

// How many writes it takes

test "wide tabs are written a few at a time" with Stdin = FakeStdin.new("\t".repeat(70)) {
  expect written(:text, 1 << 16).map(piece => piece.size) == [64 << 16, 6 << 16]
}

test "a capture's wide tabs are written a few at a time"
    with Stdin = FakeStdin.new("\t".repeat(70)) {
  expect written(:text, 1 << 16, is_terminal: true).map(piece => piece.size) == [64 << 16, 6 << 16]
}

test "wide tabs that have waited are written a few at a time"
    with Stdin = trickle("\t".repeat(70) + "|") {
  expect written(:text, 1 << 16, is_terminal: each(false, true), trims: true)
      .map(piece => piece.size)
    == [64 << 16, 6 << 16, 1]
}

test "tabs that are wider than a piece's output are written four at a time"
    with Stdin = FakeStdin.new("\t".repeat(6)) {
  expect written(:text, 1 << 21).map(piece => piece.size) == [4 << 21, 2 << 21]
}

test "a far stop that no tab reaches takes no more writes"
    with Stdin = FakeStdin.new("label\ttext\n".repeat(100)) {
  expect written(:text, listed: [8, 999_999]).map(piece => piece.size) == [1300]
}

test "a far stop doesn't multiply the writes for tabs that have waited"
    with Stdin = trickle("\t".repeat(70) + "|") {
  near = List.filled_by(70, at => at + 1)
  writes = written(:text, 1 << 40, near, is_terminal: each(false, true), trims: true)
  expect writes.map(piece => piece.size) == [70, 1]
}

test "the number of writes depends on the sizes of the input and output, and not on the stops" (
  line: List<Piece>,
  copies: u8,
  far_bits: u8,
  output: Output,
) with Stdin = FakeStdin.new("") {
  pieces = (line.first_items(20) + [Piece.lf]).repeat(copies)
  text = model.joined(pieces)
  Stdin.input = text

  // The lines end before the near stops do, and the widest gap is from 1 to nearly 2^56.
  near = List.filled_by(100, at => 8 * (at + 1))
  gap = min(1 << (far_bits % 57), (1 << 56) - 800)
  writes = if each(false, true) {
    written(output, gap, near)
  } else {
    written(output, 8, near + [800 + gap])
  }

  printed = writes.join([])
  expect printed == model.expansion(pieces, near, 8).printed(output)
  expect writes.size <= 4 + (text.size + printed.size) / 1000
}

// Stopping early

test "expand_start can stop early, but not inside a character" with Stdin = trickle("a漢b") {
  settings = Settings { stops: stops_of([], 4), output: :text }
  var input = io.stdin()
  expect expand_start(edit input, 2, settings) == Cursor { column: 3, last_byte: 0xa2 }
  expect expand_start(edit input, 9, settings) is none
}
