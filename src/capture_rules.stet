// The rules that users of `--terminal` rely on, as claims about src/captures.stet, which the code
// is proved to follow. None of this is built.
part proofs/capture_rules

import ./captures { Capture, capture_of }
import ./columns { Output }
import ./cuts
import ./escapes { is_color }
import ./meaning { input_of, is_inside, report_line }
import ./plain
import ./stops { Stops }
import ./terminal { Cursor }

// No tab is left, and everything else comes out unchanged and in order.
pub proof fn only_tabs_change(capture: Capture, size: Int) {
  spec out = capture.printed(size)

  require capture.output is :text, 0 <= size <= capture.text.size

  claim plain.only_tabs_became_spaces(capture.text[..size], out)
  claim every byte in out { byte != '\t' }

  decreases size

  if size > 0 { only_tabs_change(capture, size - 1) }
}

// A line's number is a column that it reached, and it reached none further.
pub proof fn furthest_is_greatest(capture: Capture, line: Int, end: Int) {
  require capture.start == Cursor {}, 0 <= line <= end
  require line == 0 or capture.byte(line - 1) == '\n'
  require every at in line..end { capture.byte(at) != '\n' }

  claim every at in line..=end { capture.column(at) <= capture.furthest(end) }
  claim any at in line..=end { capture.column(at) == capture.furthest(end) }

  decreases end

  if line < end { furthest_is_greatest(capture, line, end - 1) }
}

// However damaged a line is, the next one starts as the input does.
pub proof fn line_feed_starts_afresh(capture: Capture, at: Int) {
  require at >= 0, capture.byte(at) == '\n'
  claim capture.is_cursor(at + 1, Cursor {})
}

// Whether the text has no ESC, no backspace and no CR except just before LF.
pub spec fn is_ordinary(text: [u8]) -> Bool {
  every at in 0..text.size {
    text[at] is not 0x1b | 0x08 and (text[at] != '\r' or columns.byte_at(text, at + 1) == '\n')
  }
}

// For ordinary text, `--terminal` changes nothing.
pub proof fn ordinary_text_is_unaffected(text: [u8], stops: Stops, output: Output) {
  require is_ordinary(text)
  claim capture_of(text, stops, output, Cursor {}).all_printed()
    == input_of(text, stops, output, columns.Cursor {}).all_printed()

  ordinary_start(text, stops, output, text.size)
}

// Whether `colored` is the capture with a color code of this size put in at `at`, which is before a
// character and outside any sequence.
pub spec fn has_color_added(capture: Capture, colored: Capture, at: Int, size: Int) -> Bool {
  0 <= at < capture.text.size
    and not is_inside(capture.text, at)
    and capture.sequence(at) is :outside
    and is_color(colored.text, at, at + size)
    and colored.text[..at] == capture.text[..at]
    and colored.text[at + size..] == capture.text[at..]
    and identical(colored.stops, capture.stops)
    and colored.output == capture.output
    and colored.start == Cursor {}
    and capture.start == Cursor {}
}

// Each byte has the same printed for it, so each tab has the same spaces. The report is the same.
pub proof fn color_changes_nothing(capture: Capture, colored: Capture, at: Int, size: Int) {
  require has_color_added(capture, colored, at, size)

  claim every k in 0..at { colored.printed_for(k) == capture.printed_for(k) }
  claim every k in at..capture.text.size { colored.printed_for(k + size) == capture.printed_for(k) }
  claim if capture.output is :final_columns { colored.all_printed() == capture.all_printed() }

  prove every k in 0..at { colored.printed_for(k) == capture.printed_for(k) } by {
    same_before_color(capture, colored, at, size, k)
  }

  prove every k in at..capture.text.size {
    colored.printed_for(k + size) == capture.printed_for(k)
  } by {
    same_after_color(capture, colored, at, size, k)
  }

  same_after_color(capture, colored, at, size, capture.text.size)
}
