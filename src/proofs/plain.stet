// A lemma for the claims of the per-character expander.
part of plain

proof fn tab_became_spaces(text: [u8], before: [u8], out: [u8]) {
  require text.size > 0, text[text.size - 1] == '\t'
  require only_tabs_became_spaces(text[..text.size - 1], before)
  require before.size < out.size, out[..before.size] == before
  require every i in before.size..out.size { out[i] == ' ' }
  claim only_tabs_became_spaces(text, out)
}
