// Why the pieces add up to the whole input.
part of piece_rules

spec fn are_in_order(
  drafts: [Started],
  text: [u8],
  size: Int,
  stops: Stops,
  output: Output,
) -> Bool {
  size == (if drafts.size == 0 { 0 } else { drafts[drafts.size - 1].end })
    and every number, started in drafts {
      started.start == (if number == 0 { 0 } else { drafts[number - 1].end })
        and started.start <= started.end <= text.size
        and started.draft.is_of(text[started.start..started.end], stops, output)
    }
}

proof fn carry_finishes(input: Input, carry: Carry) {
  spec done = input.text.size - carry.partial_character.size

  require carry.is_at(input, input.text.size)

  claim input.all_printed()
    == input.printed(done)
      + input_of(carry.partial_character, input.stops, input.output, carry.cursor).all_printed()

  cuts.part_expands_alike(input, done, input.text.size, carry.partial_character.size)
}
