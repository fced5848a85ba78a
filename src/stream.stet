// Expands an input a piece at a time, so that memory doesn't grow with the input or its lines.
import io
import ./columns { Cursor, Output }
import ./cuts
import ./fast
import ./stops { Stops }

const max_character_bytes = 4

// Pieces are sized so that even one that's all tabs expands to no more than this, unless a few tabs
// are wider by themselves.
const max_expanded_bytes = 1 << 22

pub fn max_piece_bytes(stops: Stops) -> Size {
  max(max_expanded_bytes / stops.widest_tab(), max_character_bytes)
}

pub fn expand<E>(take input: io.Reader, stops: Stops, output: Output, write: fn([u8]) fails E) {
  _ = expand_start(edit input, Int.max_value(), stops, output, write)
}

// Stops early and returns the cursor, once it has expanded `enough_bytes` and has none buffered.
// Returns none if the input ends first.
pub fn expand_start<E>(
  edit input: io.Reader,
  enough_bytes: Int,
  stops: Stops,
  output: Output,
  write: fn([u8]) fails E,
) -> Cursor? {
  max_bytes = max_piece_bytes(stops)
  var cursor = Cursor {}, out = List<u8>()
  while next_piece_size(edit input, max_bytes) is some(size) {
    fast.write(input.buffered()[..size], stops, output, edit cursor, edit out)
    input.skip(size)
    write(out)
    out.clear()
    if input.position() >= enough_bytes and input.buffered().is_empty() { return cursor }
  }

  if output is :final_columns and cursor.unfinished_line() is some(column) {
    columns.report(column, edit out)
    write(out)
  }

  none
}

// Returns how many of the buffered bytes to expand next, or none at the end of the input. A piece
// never splits a character, and only waits for more input if it would otherwise be empty.
fn next_piece_size(edit input: io.Reader, max_bytes: Size) -> Size? {
  require max_bytes >= max_character_bytes

  for wanted in 1..=max_character_bytes {
    available = input.fill(wanted)
    if available == 0 { return none }
    if available < wanted { return available }  // The input ends partway through a character.
    size = cuts.whole_size(input.buffered().first_items(max_bytes))
    if size > 0 { return size }
  }

  panic("four bytes can't be only part of a character")
}
