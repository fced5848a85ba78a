// What the tests of several modules share.
import system { FakeStdin }
import ./columns { Output }
import ./expanders { Expander }
import ./stops { Stops }

pub fn stops_of(listed: [Int], interval: Int) -> Stops {
  Stops.of(listed.map(stop => stop), interval) else panic("the test's stops don't rise")
}

// Expands the texts one after another, and returns all that the command would print.
pub fn printed(
  texts: [List<u8>],
  stops: Stops,
  output: Output,
  is_terminal: Bool = false,
) -> List<u8> {
  var expander = Expander.new(is_terminal), out = List<u8>()
  for text in texts { expander.write(text, stops, output, edit out) }
  expander.finish(output, edit out)
  out
}

// Each byte arrives a second after the one before it.
pub fn trickle(text: [u8]) -> FakeStdin {
  var stdin = FakeStdin.new("")
  for at, byte in text { stdin.after(1s * (at + 1), [byte]) }
  stdin
}

// The text arrives in reads of up to eight bytes, and then whatever is left.
pub fn in_reads(text: [u8], read_sizes: [u8]) -> FakeStdin {
  var stdin = FakeStdin.new(""), at = 0, time = 1s
  for size in read_sizes.map(size => 1 + Int(size % 8)) + [text.size] {
    end = min(at + size, text.size)
    if end > at { stdin.after(time, text[at..end]) }
    (at, time) = (end, time + 1s)
  }

  stdin
}
