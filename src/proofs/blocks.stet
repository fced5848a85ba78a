// Why the blocks' masks show where the marks and the columns are.
part of marks

spec fn scope_of(view: View, groups: Int, number: Int) -> Scope {
  Scope { view: view.after(number * block), end: view.at + groups * group }
}

// The masks of the block that starts here.
spec fn are_marks(view: View, tabs: u64, marks: u64) -> Bool {
  every k in 0..block {
    has_bit(tabs, k) == (view.input.byte(view.at + k) == '\t')
      and has_bit(marks, k) == is_mark(view.input, view.at + k)
  }
}

spec fn is_printable(view: View, columns: u64) -> Bool {
  every k in 0..block {
    has_bit(columns, k) == (view.input.byte(view.at + k) is ' '..='~')
  }
}

spec fn is_ascii(input: Input, start: Int, end: Int) -> Bool {
  every at in start..end { input.byte(at) < 0x80 }
}

spec fn Blocks.have_marks(self, view: View, size: Int) -> Bool {
  size <= max_blocks
    and every at in 0..size { are_marks(view.after(at * block), @tabs[at], @marks[at]) }
}

// Each block has a mark for each bit of its mask, and one for its end.
spec fn Blocks.are_counted(self, size: Int) -> Bool {
  0 <= size <= max_blocks and @first_marks[0] == 0 and every at in 0..size {
    @first_marks[at + 1] == @first_marks[at] + @marks[at].count_ones() + 1
  }
}

spec fn Blocks.have_printable(self, view: View, size: Int) -> Bool {
  size <= max_blocks and every at in 0..size { is_printable(view.after(at * block), @columns[at]) }
}

spec fn shows_ascii(beyond_ascii: u64, view: View, groups: Int) -> Bool {
  every number in 0..64 {
    if has_bit(beyond_ascii, number) {
      number < groups
    } else {
      number >= groups
        or is_ascii(view.input, view.at + number * group, view.at + (number + 1) * group)
    }
  }
}

// The masks of columns are right, apart from those of the groups that are left.
spec fn Blocks.have_columns(self, view: View, groups: Int, left: u64) -> Bool {
  groups <= max_groups and every at in 0..groups * lanes {
    has_bit(left, at / lanes) or scope_of(view, groups, at).has_columns(@columns[at])
  }
}

// Nothing spills into a group of ASCII, or out of one.
proof fn spill_skips_ascii(
  spill: Spill,
  view: View,
  groups: Int,
  beyond_ascii: u64,
  from: Int,
  to: Int,
) {
  require 0 <= from <= to <= groups <= max_groups, shows_ascii(beyond_ascii, view, groups)
  require every number in from..to { not has_bit(beyond_ascii, number) }
  require spill.will_do(scope_of(view, groups, from * lanes))
  claim spill.will_do(scope_of(view, groups, to * lanes))

  if from < to {
    prove not has_bit(beyond_ascii, from) and not has_bit(beyond_ascii, to - 1)
  }
}

// If the next mark after a block is a line ending, nothing after its last tab makes a difference.
proof fn line_ends_first(blocks: Blocks, view: View, at: Int, next: Int, end: Int) {
  spec start = view.at + at * block

  require 0 <= at < next < end, blocks.have_marks(view, end), view.input.output is :text
  require has_no_tab(view.input, start + block, view.at + next * block), blocks.marks[next] != 0
  require not has_bit(blocks.tabs[next], masks.first_set_bit(blocks.marks[next]))

  claim every k in 0..block {
    if blocks.tabs[at] >> k == 0 { is_moot(view.input, start + k, view.at + end * block) }
  }

  offset = masks.first_set_bit(blocks.marks[next])
  ending = view.at + next * block + offset
  prove every k in 0..block {
    if blocks.tabs[at] >> k == 0 { is_moot(view.input, start + k, view.at + end * block) }
  } by {
    views.run_is_moot(view.input, start + k, ending, view.at + end * block)
  }
}
