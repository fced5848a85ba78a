// Ties the slices that the fast expander works on to the whole input. Only proofs use this.
import ./meaning { Input }

// A position in the input.
pub spec data View { input: Input, at: Int }

// Whether `text` is what the input has from here on, with NULs past its end.
pub spec fn View.shows(self, text: [u8]) -> Bool {
  @at >= 0 and every k in 0..text.size { text[k] == @input.byte(@at + k) }
}

pub spec fn View.after(self, size: Int) -> View { View { input: @input, at: @at + size } }

// A position in a batch, and where that batch ends.
pub spec data Scope { view: View, end: Int }

// Whether the column at `at` makes no difference. That's so if columns aren't reported, and the
// line ends before there's a tab, and before `end`.
pub spec fn is_moot(input: Input, at: Int, end: Int) -> Bool {
  decreases end - at

  input.output is :text
    and at < end
    and input.byte(at) != '\t'
    and (input.ends_line(at) or is_moot(input, at + 1, end))
}

pub spec fn Scope.is_moot(self, k: Int) -> Bool { is_moot(@view.input, @view.at + k, @end) }

// Whether a mask has a bit for each column of the block here, wherever that makes a difference.
pub spec fn Scope.has_columns(self, mask: u64) -> Bool {
  every k in 0..64 {
    has_bit(mask, k) == meaning.takes_column(@view.input.text, @view.at + k)
      or @view.input.byte(@view.at + k) >= 128 and @is_moot(k)
  }
}

pub spec fn has_no_tab(input: Input, start: Int, end: Int) -> Bool {
  every at in start..end { input.byte(at) != '\t' }
}

// If the column makes no difference at the end of a run, it makes none anywhere in it.
pub proof fn run_is_moot(input: Input, start: Int, at: Int, end: Int) {
  require start <= at, has_no_tab(input, start, at), is_moot(input, at, end)
  claim is_moot(input, start, end)
  decreases at - start

  if start < at { run_is_moot(input, start + 1, at, end) }
}

pub spec fn is_mark(input: Input, at: Int) -> Bool { input.byte(at) == '\t' or input.ends_line(at) }

pub spec fn has_no_mark(input: Input, start: Int, end: Int) -> Bool {
  every at in start..end { not is_mark(input, at) }
}

// How many of these bytes take a column.
pub spec fn width_of(text: [u8], start: Int, end: Int) -> Int {
  decreases end - start

  if end <= start {
    0
  } else {
    width_of(text, start, end - 1) + Int(meaning.takes_column(text, end - 1))
  }
}
