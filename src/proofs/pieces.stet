// Why it makes no difference where the input is cut, or that later lines are expanded first.
part of pieces

// The carry has been given the first `at` bytes of the input, and holds any that it can't yet use.
pub spec fn Carry.is_at(self, input: Input, at: Int) -> Bool {
  done = at - @partial_character.size
  0 <= done <= at <= input.text.size
    and @partial_character == input.text[done..at]
    and not is_inside(input.text, done)
    and input.is_cursor(done, @cursor)
}

// If a piece is the next part of an input, expanding it prints the next part of that input's
// output.
pub proof fn piece_continues(
  input: Input,
  at: Int,
  before: Carry,
  piece: [u8],
  after: Carry,
  printed: [u8],
) {
  spec from = at - before.partial_character.size
  spec to = at + piece.size - after.partial_character.size

  require before.is_at(input, at), at + piece.size <= input.text.size
  require piece == input.text[at..at + piece.size]
  require before.moves(piece, input.stops, input.output, after, printed)

  claim after.is_at(input, at + piece.size) and input.printed(to) == input.printed(from) + printed

  cuts.part_expands_alike(input, from, to, to - from)
}

proof fn two_moves_make_one(
  before: Carry,
  piece: [u8],
  size: Int,
  stops: Stops,
  output: Output,
  middle: Carry,
  after: Carry,
  first: [u8],
  second: [u8],
) {
  require 0 < size <= piece.size, middle.partial_character.size == 0, piece[size - 1] < 0x80
  require before.moves(piece[..size], stops, output, middle, first)
  require middle.moves(piece[size..], stops, output, after, second)
  claim before.moves(piece, stops, output, after, first + second)

  joined = before.partial_character + piece
  input = input_of(joined, stops, output, before.cursor)
  (held, whole) = (before.partial_character.size, joined.size - after.partial_character.size)
  piece_continues(input, held, before, piece[..size], middle, first)
  piece_continues(input, held + size, middle, piece[size..], after, second)
  cuts.part_expands_alike(input, 0, whole, whole)
  cuts.whole_part_of_longer(joined, held + size, whole - held - size)
}
