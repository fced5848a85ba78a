// Fragments of terminal captures for generated inputs, and a model of `--terminal` that calls none
// of the program. Unlike the program, it reads each sequence whole, by looking ahead.
import ./columns { Output }
import ./model { Piece }

// Side by side, these make sequences of every form, whole and damaged.
pub table Fragment | bytes: [u8] {
  tab              | "\t"
  lf               | "\n"
  cr               | "\r"
  backspace        | "\u{8}"
  bell             | "\u{7}"
  delete           | "\u{7f}"
  escape           | "\u{1b}"
  control          | "\u{1b}["
  title            | "\u{1b}]"
  screen_title     | "\u{1b}k"
  color            | "\u{1b}[1;31m"
  erase            | "\u{1b}[K"
  erase_with_zero  | "\u{1b}[0K"
  usual_characters | "\u{1b}(B"
  go_right         | "\u{1b}[5C"
  go_left          | "\u{1b}[3D"
  go_to            | "\u{1b}[12G"
  go_to_row        | "\u{1b}[3;14H"
  next_row         | "\u{1b}[2E"
  repeat           | "\u{1b}[4b"
  row              | "\u{1b}[7;"
  zero             | "0"
  digits           | "27"
  semicolon        | ";"
  parenthesis      | "("
  backslash        | "\\"
  right            | "C"
  left             | "D"
  absolute         | "G"
  position         | "H"
  other_position   | "f"
  previous_row     | "F"
  end_of_color     | "m"
  end_of_erase     | "K"
  device           | "P"
  words            | "some plain words"
  wide             | "漢"
  emoji            | "😀"
  combining_mark   | "\u{301}"
  latin_1          | [0xff]
  cut_off          | [0xf0, 0x9f]
}

pub fn joined(fragments: [Fragment]) -> List<u8> {
  fragments.flat_map(fragment => copy fragment.bytes)
}

// Returns what the command should print.
pub fn printed(
  text: [u8],
  listed: [Int],
  interval: Int,
  output: Output,
  trims: Bool = false,
) -> List<u8> {
  var expanded = List<u8>(), report = "", at = 0, column = 0, furthest = 0
  while at < text.size {
    is_trimmed = trims and text[at] == '\t' and is_trailing(text[at + 1..])
    (size, next) = if is_trimmed {
      (1, column)
    } else {
      first_step(text[at..], column, listed, interval)
    }

    if text[at] == '\t' {
      expanded.grow_by(next - column, ' ')
    } else {
      expanded.extend(text[at..at + size])
    }

    (at, column, furthest) = (at + size, next, max(furthest, next))
    if text[at - 1] == '\n' or at == text.size {
      report.add("{furthest}\n")
      furthest = 0
    }
  }

  if output is :text { expanded } else { report.into_bytes() }
}

// Whether a tab with this after it is trailing.
fn is_trailing(rest: [u8]) -> Bool {
  var at = 0
  while rest.get(at) is some('\t' | 0x1b) {
    step = rest[at..][..if rest[at] == '\t' { 1 } else { sequence_size(rest[at..]) }]
    is_color = step.starts_with("\u{1b}[") and step.ends_with("m")
    is_listed = ["\t", "\u{1b}[K", "\u{1b}[0K", "\u{1b}(B"].any(text => step == text.bytes)
    if not is_color and not is_listed { return false }
    at += step.size
  }

  rest.get(at) is none | some('\n' | '\r')
}

// Returns the size of the first character or sequence, and the column that it leads to.
fn first_step(text: [u8], column: Int, listed: [Int], interval: Int) -> (Int, Int) {
  match text[0] {
    '\t' => {
      var stop = listed.first_where(stop => stop > column) else (listed.last() else 0)
      while stop <= column { stop += interval }
      (1, stop)
    }
    '\n' | '\r' => (1, 0)
    0x08 => (1, max(column - 1, 0))
    0x1b => (sequence_size(text), moved(text[..sequence_size(text)], column))
    0x00..=0x1f | 0x7f => (1, column)
    else => {
      for piece in [Piece.accented, :wide, :emoji, :combining_mark] {
        if text.starts_with(piece.bytes) { return (piece.bytes.size, column + piece.width) }
      }

      (1, column + 1)
    }
  }
}

fn sequence_size(text: [u8]) -> Int {
  if text.get(1) is some(']' | 'P' | 'X' | '^' | '_' | 'k') {
    end = 2
      + (text[2..].find_where(byte => "\u{7}\u{1b}\t\r\n".bytes.has(byte)) else return text.size)
    return end + Int(text[end] == 0x07)
  }

  (start, lowest_last) = if text.get(1) == '[' { (2, 0x40) } else { (1, 0x30) }
  end = start
    + (text[start..].find_where(byte => not (0x20 <= byte < lowest_last)) else return text.size)
  end + Int(lowest_last <= text[end] <= 0x7e)
}

fn moved(sequence: [u8], column: Int) -> Int {
  [0x1b, '[', _, ..] = sequence else return column
  fields = sequence[2..sequence.size - 1].split(';').list()
  if not fields.all(field => field.all(byte => byte.is_digit())) { return column }
  match (sequence[sequence.size - 1], fields.map(field => count_of(field))) {
    ('C' | 'b', [count]) => column + count
    ('D', [count]) => max(column - count, 0)
    ('G', [count]) | ('H' | 'f', [_, count]) => count - 1
    ('E' | 'F' | 'H' | 'f', [_]) => 0
    else => column
  }
}

fn count_of(digits: [u8]) -> Int {
  significant = digits[digits.skip(0, "0")..]
  if significant.size > 4 { 9999 } else { significant.to_int() else 1 }
}
