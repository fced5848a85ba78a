// Pieces of text for generated inputs, and a model of the spec that calls none of the program.
import ./columns { Cursor, Output }
import ./meaning
import ./stops { Stops }
import ./views { View }

// `width` was looked up by hand. No two pieces join into one character, but CR and LF join into one
// line ending.
pub table Piece  | bytes: [u8]                             | width: Int {
  tab            | "\t"                                    | 0
  lf             | "\n"                                    | 0
  cr             | "\r"                                    | 0
  space          | " "                                     | 1
  tilde          | "~"                                     | 1
  word           | "MOVE A,B1"                             | 9
  long_run       | "0123456789012345678901234567890123456" | 37
  accented       | "é"                                     | 1
  wide           | "漢"                                    | 2
  emoji          | "😀"                                    | 2
  combining_mark | "\u{301}"                               | 0
  escape         | "\u{1b}"                                | 0
  delete         | "\u{7f}"                                | 0
  latin_1        | [0xff]                                  | 1
  cut_off        | [0xf0, 0x9f]                            | 2
}

pub fn joined(pieces: [Piece]) -> List<u8> { pieces.flat_map(piece => copy piece.bytes) }

// Turns any numbers into a rising list of stops that are close together.
pub fn rising(gaps: [u8]) -> List<Int> {
  var stops = List<Int>()
  for gap in gaps { stops.push((stops.last() else 0) + 1 + gap % 20) }
  stops
}

pub data Expansion { text: List<u8>, final_columns: List<Int> }

pub fn expansion(pieces: [Piece], listed: [Int], interval: Int, trims: Bool = false) -> Expansion {
  var stops = copy listed, text = List<u8>(), final_columns = List<Int>(), column = 0
  for at, piece in pieces {
    is_trailing = pieces[at..].first_where(later => later is not :tab) is none | some(:lf | :cr)
    if piece is :tab and trims and is_trailing {
      // It makes no spaces, and doesn't move the column.
    } else if piece is :tab {
      while not stops.any(stop => stop > column) { stops.push((stops.last() else 0) + interval) }
      loop {
        text.push(' ')
        column += 1
        if stops.has(column) { break }
      }
    } else {
      text.extend(piece.bytes)
      column += piece.width
    }

    if piece is :cr and pieces.get(at + 1) is some(:lf) { continue }
    if piece is :lf | :cr or at == pieces.size - 1 {
      final_columns.push(column)
      column = 0
    }
  }

  Expansion { text, final_columns }
}

// Returns what the command should print.
pub fn Expansion.printed(self, output: Output) -> List<u8> {
  match output {
    :text => @text
    :final_columns => @final_columns.map(column => "{column}\n").join("").into_bytes()
  }
}

// Returns what `--columns` should print with one listed stop. It works by arithmetic, so its tabs
// can be too wide to expand.
pub fn report(pieces: [Piece], stop: Int, interval: Int) -> List<u8> {
  var lines = "", column = 0
  for at, piece in pieces {
    column += piece.width
    if piece is :tab {
      column = if column < stop { stop } else { stop + ((column - stop) / interval + 1) * interval }
    }

    if piece is :cr and pieces.get(at + 1) is some(:lf) { continue }
    if piece is :lf | :cr or at == pieces.size - 1 {
      lines.add("{column}\n")
      column = 0
    }
  }

  lines.into_bytes()
}

// The fast expander's stages take this for their proofs. It's never worked out.
pub spec fn view_at(text: [u8], at: Int) -> View {
  stops = Stops.of([], 8) else never
  View { input: meaning.input_of(text, stops, :final_columns, Cursor {}), at }
}
