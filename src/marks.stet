// Cuts a batch of text into tab-free runs, and adds up each run's width, with no branch per run.
// A run ends at a *mark*, which is a tab, a line ending or the end of a block.
import masks
import ./columns { Output }
import ./views { Scope, View }
import ./widths { Spill, block }

// A group's blocks are searched side by side, one in each lane of a vector.
const lanes = 8
pub const group = lanes * block

// A batch is small enough to stay in the processor's fastest cache.
const max_groups = 16
const max_blocks = max_groups * lanes
const enough_marks = 1024
const max_marks = enough_marks + lanes * (block + 1)

// Marks are handled a row at a time. An array of them has a spare row at each end, so that a mark's
// neighbor can be read without a test.
pub const row = 64
pub const capacity = row + max_marks + row
pub type Count = Int where 0 <= it <= max_marks

// A mark's *place* is its offset in its block, plus `tab` if it's a tab.
pub const tab: u8 = 128
pub const block_end: u8 = 64

// Mark number `n` is at index `row + n`. For a row after the last mark, everything is 0.
pub type Marks {
  pub readonly count: Count = 0,
  pub readonly places: [u8; capacity] = [0; capacity],
  pub readonly widths: [u8; capacity] = [0; capacity],  // of the run before each mark
  blocks: Blocks = Blocks {},
}

// Each mask has a bit for each of a block's bytes.
data Blocks {
  tabs: [u64; max_blocks] = [0; max_blocks],
  marks: [u64; max_blocks] = [0; max_blocks],
  columns: [u64; max_blocks] = [0; max_blocks],
  first_marks: [Count; max_blocks + 1] = [0; max_blocks + 1],
  beyond_ascii: u64 = 0,  // This has a bit for each group.
}

// What a batch needs to know about the text before it.
pub data Edge { is_after_cr: Bool, spill: Spill = Spill {} }

pub inline fn Marks.new() -> Marks { Marks {} }

pub inline fn Marks.rows(self) -> Size { @count.ceil_div(row) }

// Returns how many marks are in the row that starts at this index.
pub inline fn Marks.used_in_row(self, at: Size) -> u8 { u8(min(row + @count - at, row)) }

// Finds the marks in one or more whole groups at the start of the text, and returns their size. If
// the output is text, a width may be wrong where it can't affect a tab or the batch's last column.
pub fn Marks.find(
  edit self,
  text: [u8],
  output: Output,
  edit edge: Edge,
  view: ProofOnly<View>,
) -> Size {
  require text.size >= group + widths.overhang

  groups = @blocks.fill(text, edge.is_after_cr)
  if @blocks.beyond_ascii != 0 { @blocks.measure(text, groups, output, edit edge.spill, view) }
  @list(groups)
  edge.is_after_cr = text[groups * group - 1] == '\r'
  groups * group
}

// Fills in the masks as if the text were ASCII, and returns how many groups it took.
simd fn Blocks.fill(edit self, text: [u8], is_after_cr: Bool) -> Size {
  var count: Count = 0, after_cr = u64(is_after_cr)
  groups = min((text.size - widths.overhang) / group, max_groups)
  @beyond_ascii = 0
  for number in 0..groups {
    source = text[number * group..(number + 1) * group]
    first = number * lanes
    var all_bytes = [u8(0); block]
    for lane in 0..lanes {
      var bytes = [u8(0); block]
      for k in 0..block { bytes[k] = source[lane * block + k] }
      for k in 0..block { all_bytes[k] |= bytes[k] }
      tabs = masks.bitmask_x64(k => bytes[k] == '\t')
      crs = masks.bitmask_x64(k => bytes[k] == '\r')

      // The LF of a CR LF isn't a mark. It's copied with the next run, and has no width.
      marks = tabs | crs | masks.bitmask_x64(k => bytes[k] == '\n') & ~(crs <<% 1 | after_cr)
      after_cr = crs >> 63
      count += marks.count_ones() + 1
      @tabs[first + lane] = tabs
      @marks[first + lane] = marks
      @columns[first + lane] = widths.printable(bytes)
      @first_marks[first + lane + 1] = count
    }

    @beyond_ascii |= u64(masks.bitmask_x64(k => all_bytes[k] >= 0x80) != 0) << number
    if count > enough_marks { return number + 1 }
  }

  groups
}

// Corrects the masks of columns in the groups that aren't ASCII.
simd fn Blocks.measure(
  edit self,
  text: [u8],
  groups: Size,
  output: Output,
  edit spill: Spill,
  view: ProofOnly<View>,
) {
  require groups <= max_groups

  var left = @beyond_ascii, carried = spill
  while left != 0 {
    first = masks.first_set_bit(left) * lanes
    source = text[first * block..first * block + group + widths.overhang]
    for lane in 0..lanes {
      @columns[first + lane] = widths.column_bits(
        source[lane * block..],
        edit carried,
        proof_only(scope_of(view, groups, first + lane)),
        () => {
          if output is :text { @before_tabs(first + lane, groups * lanes) } else { u64.max_value() }
        },
      )
    }

    left = masks.clear_first_set_bit(left)
  }

  spill = carried
}

// Returns a mask that has at least those of a block's bytes that come before a tab on their line,
// or are on the batch's last line.
fn Blocks.before_tabs(self, at: Size, end: Size) -> u64 {
  tabs = @tabs[at]
  to_last_tab = if tabs == 0 { 0 } else { u64.max_value() >> tabs.leading_zeros() }
  var next = at + 1
  while next < end and @marks[next] == 0 { next += 1 }
  if next < end and (@tabs[next] >> masks.first_set_bit(@marks[next])) & 1 == 0 {
    return to_last_tab
  }

  u64.max_value()
}

// Turns the blocks' masks into a list of marks.
simd fn Marks.list(edit self, groups: Size) {
  require groups <= max_groups

  // Marks are written eight at a time, which can run over into later blocks' first eight. So those
  // are written last, and in order. Until then they're kept in place of the masks that are used up.
  for first in 0..groups * lanes by lanes {
    var search = Search {}, most: u64 = 0
    for lane in 0..lanes {
      search.tabs[lane] = @blocks.tabs[first + lane]
      search.marks[lane] = @blocks.marks[first + lane]
      search.columns[lane] = @blocks.columns[first + lane]
    }

    for lane in 0..lanes { most = max(most, u64(search.marks[lane].count_ones())) }
    search.next_eight()
    for lane in 0..lanes {
      @blocks.marks[first + lane] = search.places[lane]
      @blocks.columns[first + lane] = search.widths[lane]
    }

    for done in 8..=Int(most) by 8 {
      search.next_eight()
      for lane in 0..lanes {
        number =
          min(@blocks.first_marks[first + lane] + done, @blocks.first_marks[first + lane + 1])
        @put_eight(number, search.places[lane], search.widths[lane])
      }
    }
  }

  for first in 0..groups * lanes by lanes {
    for at in first..first + lanes {
      @put_eight(@blocks.first_marks[at], @blocks.marks[at], @blocks.columns[at])
    }
  }

  @count = @blocks.first_marks[groups * lanes]
  @places[row - 1] = block_end
  for k in 0..row { @places[row + @count + k] = 0 }
  for k in 0..row { @widths[row + @count + k] = 0 }
}

inline fn Marks.put_eight(edit self, number: Count, places: u64, run_widths: u64) {
  @places[..].store_le64(row + number, places)
  @widths[..].store_le64(row + number, run_widths)
}

// A search through each block of a group. `places` and `widths` have a byte for each mark found.
data Search {
  tabs: [u64; lanes] = [0; lanes],
  marks: [u64; lanes] = [0; lanes],
  columns: [u64; lanes] = [0; lanes],
  places: [u64; lanes] = [0; lanes],
  widths: [u64; lanes] = [0; lanes],
}

// Takes eight marks from each block. Once a block's mask is empty, it gives `block_end`.
inline fn Search.next_eight(edit self) {
  for _ in 0..8 {
    for lane in 0..lanes {
      less_one = @marks[lane] -% 1
      before = less_one & ~@marks[lane]
      offset = u64(before.count_ones())
      is_tab = @marks[lane] & ~less_one & @tabs[lane] != 0
      place = if is_tab { offset | u64(tab) } else { offset }
      width = u64((before & @columns[lane]).count_ones())
      @places[lane] = @places[lane] >> 8 | place <<% 56
      @widths[lane] = @widths[lane] >> 8 | width <<% 56
      @columns[lane] &= ~before
      @marks[lane] &= less_one
    }
  }
}

spec fn scope_of(view: View, groups: Int, number: Int) -> Scope {
  Scope { view: view.after(number * block), end: view.at + groups * group }
}
