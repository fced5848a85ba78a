import random
import sim
import tasks
import ./helpers { printed, stops_of }
import ./model { Piece }

test "matches the model, wherever the text is cut in two" (
  first: List<Piece>,
  second: List<Piece>,
  gaps: List<u8>,
  extra_interval: u8,
  output: Output,
) {
  listed = model.rising(gaps)
  interval = 1 + Int(extra_interval)
  stops = stops_of(listed, interval)
  expect printed([model.joined(first), model.joined(second)], stops, output)
    == model.expansion(first + second, listed, interval).printed(output)
}

test "a report of columns takes little memory, however wide the tabs are" (
  line: List<Piece>,
  copies: u8,
  stop_bits: u8,
  interval_bits: u8,
) {
  pieces = line.first_items(50).repeat(1 + copies % 20)
  (stop, interval) = (1 << (stop_bits % 53), 1 << (interval_bits % 53))
  stops = stops_of([stop], interval)
  report = tasks.isolated(limits: tasks.Limits { memory: 1 << 20 }, () => {
    printed([model.joined(pieces)], stops, :final_columns)
  })

  expect report == model.report(pieces, stop, interval)
}

test "runs of every size around a block's, with any piece at either end" {
  stops = stops_of([40], 7)
  output = each(Output.all)
  odd_one = each(Piece.all)
  for size in 0..block + 4 {
    filler = List.filled(size, Piece.tilde)
    for run in [[odd_one] + filler, filler + [odd_one]] {
      pieces = [Piece.tab] + run + [Piece.tab] + List.filled(4, Piece.long_run) + [Piece.lf]
      expect printed([model.joined(pieces)], stops, output)
        == model.expansion(pieces, [40], 7).printed(output)
    }
  }
}

fn expect_plain_results(text: [u8], stops: Stops, output: Output, start: Cursor = Cursor {}) {
  var cursor = start, out = copy "before".bytes
  var plain_cursor = start, plain_out = copy "before".bytes
  write(text, stops, output, edit cursor, edit out)
  plain.write(text, stops, output, edit plain_cursor, edit plain_out)
  expect out == plain_out and cursor == plain_cursor
}

// Returns stretches of text that differ in how common tabs and line endings are.
fn any_text() -> List<u8> {
  var text = List<u8>()
  for _ in 0..=Sim.below(4) {
    tab_odds = sim.one_of([1, 2, 5, 30, 1000])
    ending_odds = sim.one_of([2, 6, 20, 1000])
    fillers = sim.one_of([[Piece.tilde], [Piece.word, Piece.wide], copy Piece.all[3..]])
    var rng = random.new(Sim.below(1 << 30))
    for _ in 0..Sim.below(1500) {
      if rng.below(ending_odds) == 0 {
        text.extend(["\n", "\n", "\r\n", "\r"][rng.below(4)])
      } else if rng.below(tab_odds) == 0 {
        text.push('\t')
      } else {
        text.extend(fillers[rng.below(fillers.size)].bytes)
      }
    }
  }

  text
}

test "long texts give the plain expander's results" (gaps: List<u8>, output: Output) {
  interval = sim.one_of([1, 4, 8, 10, 100, 250, 300])
  stops = stops_of(model.rising(gaps), interval)
  start = Cursor {
    column: sim.one_of([0, 3, 254, 255, 1 << 40]),
    last_byte: sim.one_of(['x', '\r']),
  }

  expect_plain_results(any_text(), stops, output, start)
}

test "the text may end anywhere in a group" {
  stops = stops_of([], 8)
  output = each(Output.all)
  text = each("漢\t😀x\r\n", "no tabs\n", "\n\t").bytes.repeat(600)
  for size in shortest_text - 1..shortest_text + 2 * group by 7 {
    expect_plain_results(text[..size], stops, output)
  }
}

test "a text that starts with the LF of a CR LF starts from column 0" {
  stops = stops_of([], 8)
  text = "\n" + "a\t".repeat(shortest_text)
  expect_plain_results(text, stops, each(Output.all), Cursor { column: 3, last_byte: '\r' })
}

test "lines may end, and tabs may start or stop, on either side of the furthest near column" {
  stops = stops_of([], each(1, 2, 127, 191, 192, 254, 255))
  output = each(Output.all)
  for width in 252..=257 {
    for line in [
      "x".repeat(width),
      "x".repeat(width) + "\t",
      "\t" + "x".repeat(width - 191),
      "\u{301}".repeat(31) + "\t\t",
    ] {
      expect_plain_results("{line}\n".repeat(3), stops, output)
    }
  }
}

test "a line may have more tabs than there are passes to settle them" {
  stops = stops_of([], 1)
  output = each(Output.all)
  for tabs in 30..50 {
    expect_plain_results(("\t".repeat(tabs) + "\n").repeat(5), stops, output)
  }
}

test "an uncommon character counts if a tab follows it, however many blocks later" {
  stops = stops_of([], 7)
  output = each(Output.all)
  for gap in [0, 1, 50, 64, 130, 600, 9000] {
    line = "क😀\u{94d}" + "x".repeat(gap)
    expect_plain_results("\t{line}\n{line}\t{line}\r{line}\t\n{line}".repeat(3), stops, output)
  }
}

test "a tab after many lines without one, with any piece on its line" {
  stops = stops_of([], 7)
  odd_one = each(Piece.all).bytes
  copies = each(1, 12)
  for lines in 10..16 {
    run = "some text\n".repeat(lines)
    text = concat([run, "ab\t", odd_one, "\t", run, odd_one, "c\t", run, "d\t"])
    expect_plain_results(text.repeat(copies), stops, :text)
  }
}

test "a column may come as near to overflowing as it does in the plain expander" {
  stops = stops_of([], 8)
  text = "😀\r" + "a\r".repeat(shortest_text)  // The emoji is left unmeasured, as four columns.
  expect_plain_results(text, stops, each(Output.all), Cursor { column: Int.max_value() - 2 })
}
