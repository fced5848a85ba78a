import ./helpers { stops_of }
import ./model { Piece }

test "expanding in pieces of any sizes matches the model" (
  pieces: List<Piece>,
  sizes: List<u8>,
  output: Output,
) {
  stops = stops_of([], 4)
  expect expand_in_pieces(model.joined(pieces), sizes.map(size => size % 8), stops, output)
    == model.expansion(pieces, [], 4).printed(output)
}
