import ./helpers { stops_of }
import ./model { Piece }

// Starts every piece before it finishes any, as the cores may.
fn printed(pieces: [[u8]], output: Output) -> List<u8> {
  stops = stops_of([], 4)
  var drafts = pieces.map(_ => Draft.new(0)), carry = Carry {}, out = List<u8>()
  for at in reverse 0..pieces.size { drafts[at].start(pieces[at], stops, output) }
  for at, piece in pieces {
    drafts[at].finish(piece, stops, output, edit carry, bytes => out.extend(bytes))
  }

  out + carry.finish(stops, output)
}

test "matches the model, wherever the text is cut" (pieces: List<Piece>, size: u8, output: Output) {
  expect printed(model.joined(pieces).chunks(1 + size % 40).list(), output)
    == model.expansion(pieces, [], 4).printed(output)
}

test "a character or a CR LF may be cut at any byte" {
  pieces: List<Piece> = [:emoji, :tab, :cr, :lf, :wide, :cut_off, :lf, :cr, :emoji, :cut_off]
  output = each(Output.all)
  expect printed(model.joined(pieces).chunks(each(1..12)).list(), output)
    == model.expansion(pieces, [], 4).printed(output)
}

test "a first line may be longer than the room for it" {
  line = "x".repeat(each(first_line_room - 3..first_line_room + 2))
  expect printed(["a".bytes, "{line}\nb\t".bytes], :text) == "a{line}\nb   ".bytes
}
