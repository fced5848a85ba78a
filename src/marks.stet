// Cuts a batch of text into tab-free runs, and adds up each run's width, with no branch per run.
// A run ends at a *mark*, which is a tab, a line ending or the end of a block.
import masks
import ./widths { Spill, block }

// A group's blocks are searched side by side, one in each lane of a vector.
const lanes = 8
pub const group = lanes * block

// A batch is small enough to stay in the processor's fastest cache.
const max_groups = 16
const max_blocks = max_groups * lanes
const enough_marks = 1024
const max_marks = enough_marks + lanes * (block + 1)

// Marks are handled a row at a time. An array of them has a spare row at each end, so that a mark's
// neighbor can be read without a test.
pub const row = 64
pub const capacity = row + max_marks + row
pub type Count = Int where 0 <= it <= max_marks

// A mark's *place* is its offset in its block, plus `tab` if it's a tab.
pub const tab: u8 = 128
pub const block_end: u8 = 64

// Mark number `n` is at index `row + n`. For a row after the last mark, everything is 0.
pub type Marks {
  pub readonly count: Count = 0,
  pub readonly places: [u8; capacity] = [0; capacity],
  pub readonly widths: [u8; capacity] = [0; capacity],  // of the run before each mark
  blocks: Blocks = Blocks {},
}

// Each mask has a bit for each of a block's bytes.
data Blocks {
  tabs: [u64; max_blocks] = [0; max_blocks],
  marks: [u64; max_blocks] = [0; max_blocks],
  columns: [u64; max_blocks] = [0; max_blocks],
  first_marks: [Count; max_blocks + 1] = [0; max_blocks + 1],
}

// What a batch needs to know about the text before it.
pub data Edge { is_after_cr: Bool, spill: Spill = Spill {} }

pub inline fn Marks.new() -> Marks { Marks {} }

pub inline fn Marks.rows(self) -> Size { @count.ceil_div(row) }

// Finds the marks in one or more whole groups at the start of the text, and returns their size. It
// stops early after a group that has no tabs, if that ends beyond `tabs_expected_from`.
pub fn Marks.find(edit self, text: [u8], tabs_expected_from: Int, edit edge: Edge) -> Size {
  require text.size >= group + widths.overhang

  groups = @blocks.fill(text, tabs_expected_from, edit edge)
  @list(groups)
  groups * group
}

simd fn Blocks.fill(edit self, text: [u8], tabs_expected_from: Int, edit edge: Edge) -> Size {
  var groups = 0, count: Count = 0, after_cr = u64(edge.is_after_cr), spill = edge.spill
  while groups < max_groups
      and count <= enough_marks
      and (groups + 1) * group + widths.overhang <= text.size {
    source = text[groups * group..(groups + 1) * group + widths.overhang]
    first = groups * lanes
    var all_bytes = [u8(0); block], all_tabs: u64 = 0
    for lane in 0..lanes {
      var bytes = [u8(0); block]
      for k in 0..block { bytes[k] = source[lane * block + k] }
      for k in 0..block { all_bytes[k] |= bytes[k] }
      tabs = masks.bitmask_x64(k => bytes[k] == '\t')
      crs = masks.bitmask_x64(k => bytes[k] == '\r')

      // The LF of a CR LF isn't a mark. It's copied with the next run, and has no width.
      marks = tabs | crs | masks.bitmask_x64(k => bytes[k] == '\n') & ~(crs <<% 1 | after_cr)
      after_cr = crs >> 63
      all_tabs |= tabs
      count += marks.count_ones() + 1
      @tabs[first + lane] = tabs
      @marks[first + lane] = marks
      @columns[first + lane] = widths.printable(bytes)
      @first_marks[first + lane + 1] = count
    }

    if masks.bitmask_x64(k => all_bytes[k] >= 0x80) != 0 {
      for lane in 0..lanes {
        @columns[first + lane] = widths.column_bits(source[lane * block..], edit spill)
      }
    }

    groups += 1
    if all_tabs == 0 and groups * group > tabs_expected_from { break }
  }

  edge = Edge { is_after_cr: after_cr == 1, spill }
  groups
}

// Turns the blocks' masks into a list of marks.
simd fn Marks.list(edit self, groups: Size) {
  require groups <= max_groups

  // Marks are written eight at a time, which can run over into later blocks' first eight. So those
  // are written last, and in order. Until then they're kept in place of the masks that are used up.
  for first in 0..groups * lanes by lanes {
    var search = Search {}, most: u64 = 0
    for lane in 0..lanes {
      search.tabs[lane] = @blocks.tabs[first + lane]
      search.marks[lane] = @blocks.marks[first + lane]
      search.columns[lane] = @blocks.columns[first + lane]
    }

    for lane in 0..lanes { most = max(most, u64(search.marks[lane].count_ones())) }
    search.next_eight()
    for lane in 0..lanes {
      @blocks.marks[first + lane] = search.places[lane]
      @blocks.columns[first + lane] = search.widths[lane]
    }

    for done in 8..=Int(most) by 8 {
      search.next_eight()
      for lane in 0..lanes {
        number =
          min(@blocks.first_marks[first + lane] + done, @blocks.first_marks[first + lane + 1])
        @put_eight(number, search.places[lane], search.widths[lane])
      }
    }
  }

  for first in 0..groups * lanes by lanes {
    for at in first..first + lanes {
      @put_eight(@blocks.first_marks[at], @blocks.marks[at], @blocks.columns[at])
    }
  }

  @count = @blocks.first_marks[groups * lanes]
  @places[row - 1] = block_end
  for k in 0..row { @places[row + @count + k] = 0 }
  for k in 0..row { @widths[row + @count + k] = 0 }
}

inline fn Marks.put_eight(edit self, number: Count, places: u64, run_widths: u64) {
  @places[..].store_le64(row + number, places)
  @widths[..].store_le64(row + number, run_widths)
}

// A search through each block of a group. `places` and `widths` have a byte for each mark found.
data Search {
  tabs: [u64; lanes] = [0; lanes],
  marks: [u64; lanes] = [0; lanes],
  columns: [u64; lanes] = [0; lanes],
  places: [u64; lanes] = [0; lanes],
  widths: [u64; lanes] = [0; lanes],
}

// Takes eight marks from each block. Once a block's mask is empty, it gives `block_end`.
inline fn Search.next_eight(edit self) {
  for _ in 0..8 {
    for lane in 0..lanes {
      less_one = @marks[lane] -% 1
      before = less_one & ~@marks[lane]
      offset = u64(before.count_ones())
      is_tab = @marks[lane] & ~less_one & @tabs[lane] != 0
      place = if is_tab { offset | u64(tab) } else { offset }
      width = u64((before & @columns[lane]).count_ones())
      @places[lane] = @places[lane] >> 8 | place <<% 56
      @widths[lane] = @widths[lane] >> 8 | width <<% 56
      @columns[lane] &= ~before
      @marks[lane] &= less_one
    }
  }
}
