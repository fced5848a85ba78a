// Expands pieces of an input that were cut at any byte, and does most of each piece's work without
// knowing what came before it. Only its first line depends on that, since a line ending resets the
// column.
part proofs/pieces

import ./columns { Cursor, Output }
import ./cuts
import ./expanders { Expander }
import ./fast
import ./meaning { Input, input_of, is_inside }
import ./stops { Stops }

const line_endings = ascii_set("\n\r")

// The output starts with this much room for the first line, so that a piece takes only one write.
const first_line_room = 1024

// What a piece needs to know about those before it.
pub data Carry { cursor: Cursor = Cursor {}, partial_character: List<u8> = [] }

// Whether a piece takes this carry to `after`, and has this printed for it. That's the expansion of
// what was held and then the piece, apart from any start of a character at the end.
pub spec fn Carry.moves(
  self,
  piece: [u8],
  stops: Stops,
  output: Output,
  after: Carry,
  printed: [u8],
) -> Bool {
  joined = @partial_character + piece
  size = joined.size - after.partial_character.size
  size >= 0
    and cuts.is_whole_part(joined, size)
    and after.partial_character == joined[size..]
    and printed == input_of(joined[..size], stops, output, @cursor).printed(size)
    and input_of(joined[..size], stops, output, @cursor).is_cursor(size, after.cursor)
}

// A piece that has been expanded from the end of its first line. Its buffer is reused.
pub type Draft { out: List<u8>, first_line_size: Size = 0, carry: Carry? = none }

// Memory that's reserved isn't used until it's written, whereas a list that grows leaves old
// copies.
pub fn Draft.new(expected_size: Size) -> Draft {
  var out = List<u8>()
  out.reserve(first_line_room + expected_size)
  Draft { out }
}

// Whether the draft has the expansion of all of this piece's lines but the first.
pub spec fn Draft.is_of(self, piece: [u8], stops: Stops, output: Output) -> Bool {
  @out.size >= first_line_room
    and if @carry is some(after) {
      0 < @first_line_size <= piece.size
        and columns.is_line_ending(piece[@first_line_size - 1])
        and Carry { cursor: Cursor { column: 0, last_byte: piece[@first_line_size - 1] } }.moves(
          piece[@first_line_size..],
          stops,
          output,
          after,
          @out[first_line_room..],
        )
    } else {
      @first_line_size == piece.size and @out.size == first_line_room
    }
}

pub fn Draft.start(edit self, piece: [u8], stops: Stops, output: Output) {
  claim @is_of(piece, stops, output)

  @out.clear()
  @out.grow_by(first_line_room, 0)
  if piece.find_in(line_endings) is some(ending) {
    var carry = Carry { cursor: Cursor { column: 0, last_byte: piece[ending] } }
    carry.expand(piece[ending + 1..], stops, output, edit @out)
    (@first_line_size, @carry) = (ending + 1, carry)
  } else {
    (@first_line_size, @carry) = (piece.size, none)
  }
}

// Writes the piece that `start` was given, and moves the carry past it.
pub fn Draft.finish<E>(
  edit self,
  piece: [u8],
  stops: Stops,
  output: Output,
  edit carry: Carry,
  write: fn([u8]) fails E,
) {
  proved require @is_of(piece, stops, output)

  (start, end) = @add_first_line(piece, stops, output, edit carry)
  if end < @out.size { write(@out[end..]) }
  write(@out[start..end])
}

// Expands the first line at the end of the buffer, and then moves it if there's room for it. The
// piece's output is then whatever is after `end`, followed by what's from `start` to `end`.
fn Draft.add_first_line(
  edit self,
  piece: [u8],
  stops: Stops,
  output: Output,
  edit carry: Carry,
) -> (Size, Size) {
  proved require @is_of(piece, stops, output)
  claim result.0 <= result.1 <= @out.size
  claim (old carry).moves(piece, stops, output, carry, @out[result.1..] + @out[result.0..result.1])

  end = @out.size
  carry.expand(piece[..@first_line_size], stops, output, edit @out)
  spec (first, later) = (@out[end..], (old @out)[first_line_room..])
  if @carry is some(after) {
    // The first line leaves the carry that `start` supposed, whatever came before it.
    prove carry.cursor.column == 0 and carry.partial_character.is_empty()
    proof two_moves_make_one(
      old carry,
      piece,
      @first_line_size,
      stops,
      output,
      carry,
      after,
      first,
      later,
    )
    carry = copy after
  }

  size = @out.size - end
  if size > first_line_room { return (first_line_room, end) }

  @out.copy_items(end, first_line_room - size, size)
  @out.truncate(end)
  (first_line_room - size, end)
}

// Expands the text's whole characters, and keeps any part of one for the next piece.
fn Carry.expand(edit self, text: [u8], stops: Stops, output: Output, edit out: List<u8>) {
  claim (old out).size <= out.size and out[..(old out).size] == old out
  claim (old self).moves(text, stops, output, self, out[(old out).size..])

  if not @partial_character.is_empty() {
    joined = concat([@partial_character.take(), text])
    @expand(joined, stops, output, edit out)
    return
  }

  whole = text[..cuts.whole_size(text)]
  fast.write(whole, stops, output, edit @cursor, edit out)
  @partial_character.extend(text[whole.size..])
}

// Returns what's left to print once the input has ended.
pub fn Carry.finish(self, stops: Stops, output: Output) -> List<u8> {
  claim result == input_of(@partial_character, stops, output, @cursor).all_printed()

  var expander = Expander.fast(@cursor), out = List<u8>()
  expander.write(@partial_character, stops, output, edit out)
  expander.finish(output, edit out)
  out
}
