// Takes trailing tabs out of a text, so that the expanders never see them.
part proofs/trim

import ./columns { Output, byte_at, line_endings, size_at, width_at }
import ./listings { Listing, is_trailing }
import ./meaning { is_inside, takes_column }

// Appends the text without its trailing tabs. It also leaves out any tabs at the text's end, and
// returns how many, since only what comes next can show whether those are trailing.
pub fn keep(text: [u8], output: Output, edit kept: List<u8>) -> Size {
  claim result <= text.size and ends_with_run(text, text.size - result)
  claim kept == old kept + kept_of(text, output, text.size - result)

  var at: Size = 0
  loop {
    invariant at <= text.size and byte_at(text, at - 1) != '\t'
    invariant kept == old kept + kept_of(text, output, at)

    end = at + text[at..].find_in_or_end(line_endings)
    line = text[at..end].trim_end_chars("\t")
    kept.extend(line)
    tabs = end - at - line.size
    proof keeps_text(text, output, at, end - tabs)
    if end == text.size { return tabs }
    proof drops_run(text, output, end - tabs, end)
    if tabs > 0 { mark_trailing_tabs(output, edit kept) }
    kept.push(text[end])
    at = end + 1
  }
}

// For a report, a run of trailing tabs leaves a NUL, which takes no columns. Otherwise a line of
// nothing but tabs would be lost if it came last, or between a CR and an LF.
pub fn mark_trailing_tabs(output: Output, edit kept: List<u8>) {
  if output is :final_columns { kept.push(0) }
}
