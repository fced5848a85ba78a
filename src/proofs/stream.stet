// Why each piece carries on from the last.
part of stream

spec fn continues(input: Input, from: Int, to: Int, cursor: Cursor, out: [u8]) -> Bool {
  to <= input.text.size
    and not is_inside(input.text, to)
    and input.is_cursor(to, cursor)
    and input.printed(to) == input.printed(from) + out
}

proof fn piece_continues(input: Input, from: Int, before: Cursor, piece: [u8]) {
  spec to = from + piece.size
  spec part = input_of(piece, input.stops, input.output, before)

  require 0 <= from, to <= input.text.size, piece == input.text[from..to]
  require not is_inside(input.text, from),
    not is_inside(input.text, to),
    input.is_cursor(from, before)

  claim part.column(piece.size) == input.column(to)
    and part.byte_before(piece.size) == input.byte_before(to)
  claim input.printed(to) == input.printed(from) + part.printed(piece.size)

  cuts.part_expands_alike(input, from, to, piece.size)
}
