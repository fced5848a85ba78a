// Why going a byte at a time finds the sequences that the rules describe.
part of escape_rules

proof fn reads_sequence(capture: Capture, from: Int, to: Int) {
  spec text = capture.text
  spec digits = digits_start(text, to)

  require is_unfinished(text, from, to)

  claim capture.column(to) == capture.column(from)
  claim if to == from + 1 {
    capture.sequence(to) is :started
  } else if is_count(text, from, to) {
    capture.sequence(to) is :counting(count)
      and count == min(number(text, from + 2, to), 9999)
      and digits == from + 2
  } else if is_position(text, from, digits - 1, to) {
    capture.sequence(to) is :placing(count) and count == min(number(text, digits, to), 9999)
  } else if text[from + 1] == '[' {
    capture.sequence(to) is :parameters
  } else if opens_string(text[from + 1]) {
    capture.sequence(to) is :string
  } else {
    capture.sequence(to) is :intermediates
  }

  decreases to

  if to > from + 1 { reads_sequence(capture, from, to - 1) }
}
