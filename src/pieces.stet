// Expands pieces of an input that were cut at any byte, and does most of each piece's work without
// knowing what came before it. Only its first line depends on that, since a line ending resets the
// column.
import ./columns { Cursor, Output }
import ./cuts
import ./fast
import ./stops { Stops }

const line_endings = ascii_set("\n\r")

// The output starts with this much room for the first line, so that a piece takes only one write.
const first_line_room = 1024

// What a piece needs to know about those before it.
pub data Carry { cursor: Cursor = Cursor {}, partial_character: List<u8> = [] }

// A piece that has been expanded from the end of its first line. Its buffer is reused.
pub type Draft { out: List<u8>, first_line_size: Size = 0, carry: Carry? = none }

// Memory that's reserved isn't used until it's written, whereas a list that grows leaves old
// copies.
pub fn Draft.new(expected_size: Size) -> Draft {
  var out = List<u8>()
  out.reserve(first_line_room + expected_size)
  Draft { out }
}

pub fn Draft.start(edit self, piece: [u8], stops: Stops, output: Output) {
  @out.clear()
  @out.grow_by(first_line_room, 0)
  if piece.find_in(line_endings) is some(ending) {
    var carry = Carry { cursor: Cursor { column: 0, last_byte: piece[ending] } }
    carry.expand(piece[ending + 1..], stops, output, edit @out)
    (@first_line_size, @carry) = (ending + 1, carry)
  } else {
    (@first_line_size, @carry) = (piece.size, none)
  }
}

// Writes the piece that `start` was given, and moves the carry past it.
pub fn Draft.finish<E>(
  edit self,
  piece: [u8],
  stops: Stops,
  output: Output,
  edit carry: Carry,
  write: fn([u8]) fails E,
) {
  // The first line is expanded at the end of the buffer, and then moved if there's room for it.
  end = @out.size
  carry.expand(piece[..@first_line_size], stops, output, edit @out)
  if @carry is some(after) { carry = copy after }
  size = @out.size - end
  if size <= first_line_room {
    @out.copy_items(end, first_line_room - size, size)
    write(@out[first_line_room - size..end])
  } else {
    write(@out[end..])
    write(@out[first_line_room..end])
  }
}

// Expands the text's whole characters, and keeps any part of one for the next piece.
fn Carry.expand(edit self, text: [u8], stops: Stops, output: Output, edit out: List<u8>) {
  if not @partial_character.is_empty() {
    joined = concat([@partial_character.take(), text])
    @expand(joined, stops, output, edit out)
    return
  }

  whole = text[..cuts.whole_size(text)]
  fast.write(whole, stops, output, edit @cursor, edit out)
  @partial_character.extend(text[whole.size..])
}

// Returns what's left to print once the input has ended.
pub fn Carry.finish(self, stops: Stops, output: Output) -> List<u8> {
  var cursor = copy @cursor, out = List<u8>()
  fast.write(@partial_character, stops, output, edit cursor, edit out)
  if output is :final_columns and cursor.unfinished_line() is some(column) {
    columns.report(column, edit out)
  }

  out
}
