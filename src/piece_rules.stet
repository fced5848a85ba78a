// The rule that it makes no difference how an input is split, stated of the calls that each core
// makes to src/pieces.stet. The command doesn't use any of this.
part proofs/piece_rules

import ./columns { Cursor, Output }
import ./cuts
import ./meaning { Input, input_of }
import ./pieces { Carry, Draft, piece_continues }
import ./stops { Stops }

// Every piece is started before any is finished, so none can depend on those before it.
pub fn expand_in_pieces(text: [u8], sizes: [Size], stops: Stops, output: Output) -> List<u8> {
  spec input = input_of(text, stops, output, Cursor {})
  claim result == input.all_printed()

  var drafts = List<Started>(), at: Size = 0
  while at < text.size {
    invariant at <= text.size and are_in_order(drafts, text, at, stops, output)

    end = min(at + max(sizes.get(drafts.size) else text.size, 1), text.size)
    var draft = Draft.new(0)
    draft.start(text[at..end], stops, output)
    drafts.push(Started { draft, start: at, end })
    at = end
  }

  var carry = Carry {}, out = List<u8>()
  for number, started in drafts {
    spec done = if number == 0 { 0 } else { drafts[number - 1].end }

    invariant carry.is_at(input, done) and out == input.printed(done - carry.partial_character.size)

    piece = text[started.start..started.end]
    var draft = copy started.draft
    spec (before, printed) = (carry, out)
    draft.finish(piece, stops, output, edit carry, bytes => out.extend(bytes))
    proof piece_continues(input, started.start, before, piece, carry, out[printed.size..])
  }

  proof carry_finishes(input, carry)
  out + carry.finish(stops, output)
}

data Started { draft: Draft, start: Size, end: Size }
