// Cuts a batch of text into tab-free runs, and adds up each run's width, with no branch per run.
// A run ends at a *mark*, which is a tab, a line ending or the end of a block.
part proofs/blocks, proofs/mark_order, proofs/runs

import masks
import ./columns { Output }
import ./meaning { Input }
import ./views { Scope, View, has_no_mark, has_no_tab, is_mark, is_moot, width_of }
import ./widths { Spill, block }

// A group's blocks are searched side by side, one in each lane of a vector.
const lanes = 8
pub const group = lanes * block

// A batch is small enough to stay in the processor's fastest cache.
const max_groups = 16
const max_blocks = max_groups * lanes
const enough_marks = 1024
const max_marks = enough_marks + lanes * (block + 1)

// Marks are handled a row at a time. An array of them has a spare row at each end, so that a mark's
// neighbor can be read without a test.
pub const row = 64
pub const capacity = row + max_marks + row
pub type Count = Int where 0 <= it <= max_marks

// A mark's *place* is its offset in its block, plus `tab` if it's a tab.
pub const tab: u8 = 128
pub const block_end: u8 = 64

// Mark number `n` is at index `row + n`. For a row after the last mark, everything is 0.
pub type Marks {
  pub readonly count: Count = 0,
  pub readonly places: [u8; capacity] = [0; capacity],
  pub readonly widths: [u8; capacity] = [0; capacity],  // of the run before each mark
  blocks: Blocks = Blocks {},
}

// Each mask has a bit for each of a block's bytes.
data Blocks {
  tabs: [u64; max_blocks] = [0; max_blocks],
  marks: [u64; max_blocks] = [0; max_blocks],
  columns: [u64; max_blocks] = [0; max_blocks],
  first_marks: [Count; max_blocks + 1] = [0; max_blocks + 1],
  beyond_ascii: u64 = 0,  // This has a bit for each group.
}

// What a batch needs to know about the text before it.
pub data Edge { is_after_cr: Bool, spill: Spill = Spill {} }

pub spec fn Edge.is_right(self, view: View) -> Bool {
  @is_after_cr == (view.input.byte_before(view.at) == '\r') and @spill.is_right(view)
}

pub spec fn Marks.place(self, n: Int) -> u8 { @places.get(row + n) else 0 }

pub spec fn Marks.width(self, n: Int) -> u8 { @widths.get(row + n) else 0 }

pub spec fn Marks.is_padded(self) -> Bool {
  @place(-1) == block_end and every n in @count..@count + row { @place(n) == 0 and @width(n) == 0 }
}

// Where run number `n` starts in its block.
pub spec fn Marks.offset(self, n: Int) -> Int {
  if @place(n - 1) == block_end { 0 } else { @place(n - 1) % 64 + 1 }
}

// The size of the run before mark number `n`.
pub spec fn Marks.run_size(self, n: Int) -> Int { @place(n) % 128 - @offset(n) }

// Where run number `n` starts in the batch.
pub spec fn Marks.start(self, n: Int) -> Int {
  decreases n

  if n <= 0 {
    0
  } else {
    @start(n - 1) + @run_size(n - 1) + Int(@place(n - 1) != block_end)
  }
}

pub spec fn Marks.is_valid(self, n: Int) -> Bool {
  (@place(n) <= block_end or tab <= @place(n) < tab + block)
    and @run_size(n) >= 0
    and @width(n) <= block
}

// Whether these could be the marks of a batch of this size.
pub spec fn Marks.span(self, size: Int) -> Bool {
  @count > 0
    and @is_padded()
    and @place(@count - 1) == block_end
    and @start(@count) == size
    and every n in 0..@count { @is_valid(n) }
}

// Whether mark number `n` is what the input has after a run with no marks, and has that run's
// width.
pub spec fn Marks.is_run(self, batch: Scope, n: Int) -> Bool {
  (input, start) = (batch.view.input, batch.view.at + @start(n))
  end = start + @run_size(n)
  has_no_mark(input, start, end)
    and (@place(n) < tab or input.byte(end) == '\t')
    and (@place(n) >= block_end or input.ends_line(end))
    and (@width(n) == width_of(input.text, start, end) or is_moot(input, start, batch.end))
}

pub spec fn Marks.describe(self, view: View, size: Int) -> Bool {
  @span(size) and every n in 0..@count { @is_run(Scope { view, end: view.at + size }, n) }
}

pub inline fn Marks.new() -> Marks { Marks {} }

pub inline fn Marks.rows(self) -> Size { @count.ceil_div(row) }

// Returns how many marks are in the row that starts at this index.
pub inline fn Marks.used_in_row(self, at: Size) -> u8 { u8(min(row + @count - at, row)) }

// Finds the marks in one or more whole groups at the start of the text, and returns their size. If
// the output is text, a width may be wrong where it can't affect a tab or the batch's last column.
pub fn Marks.find(
  edit self,
  text: [u8],
  output: Output,
  edit edge: Edge,
  view: ProofOnly<View>,
) -> Size {
  require text.size >= group + widths.overhang
  proved require view.shows(text) and edge.is_right(view) and output == view.input.output
  claim group <= result <= text.size - widths.overhang
  claim @describe(view, result) and edge.is_right(view.after(result))

  groups = @blocks.fill(text, edge.is_after_cr, view)
  proof if @blocks.beyond_ascii == 0 { spill_skips_ascii(edge.spill, view, groups, 0, 0, groups) }
  if @blocks.beyond_ascii != 0 { @blocks.measure(text, groups, output, edit edge.spill, view) }
  spec blocks = @blocks
  @list(groups)
  proof first_runs(self, blocks, view, groups, @count)
  edge.is_after_cr = text[groups * group - 1] == '\r'
  groups * group
}

// Fills in the masks as if the text were ASCII, and returns how many groups it took.
simd fn Blocks.fill(edit self, text: [u8], is_after_cr: Bool, view: ProofOnly<View>) -> Size {
  proved require text.size >= group + widths.overhang and view.shows(text)
  proved require is_after_cr == (view.input.byte_before(view.at) == '\r')
  claim 1 <= result <= max_groups and result * group <= text.size - widths.overhang
  claim @have_marks(view, result * lanes) and @are_counted(result * lanes)
  claim @have_printable(view, result * lanes) and shows_ascii(@beyond_ascii, view, result)

  var count: Count = 0, after_cr = u64(is_after_cr)
  groups = min((text.size - widths.overhang) / group, max_groups)
  (@first_marks[0], @beyond_ascii) = (0, 0)
  for number in 0..groups {
    invariant count == @first_marks[number * lanes] and count <= enough_marks

    source = text[number * group..(number + 1) * group]
    first = number * lanes
    var all_bytes = [u8(0); block]
    for lane in 0..lanes {
      spec here = view.after((first + lane) * block)

      invariant @have_printable(view, first + lane) and shows_ascii(@beyond_ascii, view, number)
      invariant count == @first_marks[first + lane] and count <= enough_marks + lane * (block + 1)
      invariant after_cr == Int(view.input.byte_before(here.at) == '\r')
      invariant (any k in 0..block { all_bytes[k] >= 0x80 })
        or is_ascii(view.input, view.at + number * group, here.at)

      var bytes = [u8(0); block]
      for k in 0..block { bytes[k] = source[lane * block + k] }
      note_high_bits(edit all_bytes, bytes, proof_only(here))
      (tabs, marks) = find_marks(bytes, edit after_cr, proof_only(here))
      count += marks.count_ones() + 1
      @tabs[first + lane] = tabs
      @marks[first + lane] = marks
      @columns[first + lane] = widths.printable(bytes)
      @first_marks[first + lane + 1] = count
    }

    @beyond_ascii |= u64(masks.bitmask_x64(k => all_bytes[k] >= 0x80) != 0) << number
    if count > enough_marks { return number + 1 }
  }

  groups
}

// Gathers the bytes' bits, so that one test shows whether a whole group is ASCII.
inline fn note_high_bits(edit all_bytes: [u8; block], bytes: [u8; block], view: ProofOnly<View>) {
  proved require view.shows(bytes)
  claim every k in 0..block {
    if (old all_bytes)[k] >= 0x80 { all_bytes[k] >= 0x80 }
  }

  claim (any k in 0..block { all_bytes[k] >= 0x80 })
    or is_ascii(view.input, view.at, view.at + block)

  for k in 0..block { all_bytes[k] |= bytes[k] }
}

// Returns the masks of a block's tabs and of its marks.
inline fn find_marks(bytes: [u8; block], edit after_cr: u64, view: ProofOnly<View>) -> (u64, u64) {
  proved require view.shows(bytes) and after_cr == Int(view.input.byte_before(view.at) == '\r')
  claim are_marks(view, result.0, result.1)
  claim after_cr == Int(view.input.byte_before(view.at + block) == '\r')

  tabs = masks.bitmask_x64(k => bytes[k] == '\t')
  crs = masks.bitmask_x64(k => bytes[k] == '\r')

  // The LF of a CR LF isn't a mark. It's copied with the next run, and has no width.
  marks = tabs | crs | masks.bitmask_x64(k => bytes[k] == '\n') & ~(crs <<% 1 | after_cr)
  after_cr = crs >> 63
  (tabs, marks)
}

// Corrects the masks of columns in the groups that aren't ASCII.
simd fn Blocks.measure(
  edit self,
  text: [u8],
  groups: Size,
  output: Output,
  edit spill: Spill,
  view: ProofOnly<View>,
) {
  require groups <= max_groups
  proved require groups * group <= text.size - widths.overhang and view.shows(text)
  proved require output == view.input.output and spill.is_right(view)
  proved require @have_marks(view, groups * lanes) and shows_ascii(@beyond_ascii, view, groups)
  proved require @have_columns(view, groups, @beyond_ascii)
  claim @have_columns(view, groups, 0) and spill.is_right(view.after(groups * group))
  claim @tabs == old @tabs and @marks == old @marks and @first_marks == old @first_marks

  var left = @beyond_ascii, carried = spill
  spec var from = 0
  while left != 0 {
    invariant every k in 0..64 {
      has_bit(left, k) == (k >= from and has_bit(@beyond_ascii, k))
    }

    invariant @have_columns(view, groups, left)
    decreases groups - from

    first = masks.first_set_bit(left) * lanes
    spec number = masks.first_set_bit(left)
    proof spill_skips_ascii(carried, view, groups, @beyond_ascii, from, number)
    source = text[first * block..first * block + group + widths.overhang]
    for lane in 0..lanes {
      invariant carried.will_do(scope_of(view, groups, first + lane))
      invariant every at in first..first + lane {
        scope_of(view, groups, at).has_columns(@columns[at])
      }

      @columns[first + lane] = widths.column_bits(
        source[lane * block..],
        edit carried,
        proof_only(scope_of(view, groups, first + lane)),
        () => {
          if output is :text {
            @before_tabs(first + lane, groups * lanes, view)
          } else {
            u64.max_value()
          }
        },
      )
    }

    left = masks.clear_first_set_bit(left)
    spec from += number + 1 - from
  }

  proof spill_skips_ascii(carried, view, groups, @beyond_ascii, from, groups)
  spill = carried
}

// Returns a mask that has at least those of a block's bytes that come before a tab on their line,
// or are on the batch's last line.
fn Blocks.before_tabs(self, at: Size, end: Size, view: ProofOnly<View>) -> u64 {
  spec start = view.at + at * block
  require at < end <= max_blocks
  spec applies = @have_marks(view, end) and view.input.output is :text
  claim never panics
  claim terminates
  claim if applies {
    every k in 0..block {
      has_bit(result, k) or is_moot(view.input, start + k, view.at + end * block)
    }
  }

  tabs = @tabs[at]
  to_last_tab = if tabs == 0 { 0 } else { u64.max_value() >> tabs.leading_zeros() }
  var next = at + 1
  while next < end and @marks[next] == 0 { next += 1 }

  if next < end and (@tabs[next] >> masks.first_set_bit(@marks[next])) & 1 == 0 {
    proof if applies { line_ends_first(self, view, at, next, end) }
    return to_last_tab
  }

  u64.max_value()
}

// Turns the blocks' masks into a list of marks.
simd fn Marks.list(edit self, groups: Size) {
  require groups <= max_groups
  spec original = old @blocks
  spec size = groups * lanes
  proved require original.are_counted(size)
  claim @count == original.first_mark(size) and @is_padded()
  claim every n in 0..@count { @lists(original, n) }

  // Marks are written eight at a time, which can run over into later blocks' first eight. So those
  // are written last, and in order. Until then they're kept in place of the masks that are used up.
  for number in 0..groups {
    @list_later(number * lanes, proof_only(size), proof_only(original))
  }

  prove every n in 0..original.first_mark(size) { original.owner(n) < size }

  for number in 0..groups {
    for at in number * lanes..(number + 1) * lanes {
      spec before = self
      @put_eight(@blocks.first_marks[at], @blocks.marks[at], @blocks.columns[at])
      proof puts_first(before, self, size, original, at, @blocks.marks[at], @blocks.columns[at])
    }
  }

  @pad(@blocks.first_marks[groups * lanes])
}

// Lists all but the first eight marks of each block in a group.
inline fn Marks.list_later(
  edit self,
  first: Size,
  size: ProofOnly<Int>,
  original: ProofOnly<Blocks>,
) {
  proved require original.are_counted(size) and first + lanes <= size
  proved require @blocks.hold_first_eights(original, first)
  proved require @lists_later(size, Progress { blocks: original, first, done: 8 }, first)
  claim @blocks.hold_first_eights(original, first + lanes)
  claim @lists_later(
    size,
    Progress { blocks: original, first: first + lanes, done: 8 },
    first + lanes,
  )

  var search = Search {}, most: u64 = 0
  for lane in 0..lanes {
    search.tabs[lane] = @blocks.tabs[first + lane]
    search.marks[lane] = @blocks.marks[first + lane]
    search.columns[lane] = @blocks.columns[first + lane]
  }

  spec var progress = Progress { blocks: original, first, done: 0 }
  for lane in 0..lanes { most = max(most, u64(search.marks[lane].count_ones())) }
  prove most <= block
      and every at in first..first + lanes { original.lane(at).marks.count_ones() <= most } by {
    prove every at in first..first + lanes { search.marks[at - first] == original.lane(at).marks }
  }

  search.next_eight(proof_only(progress))
  spec progress.done += 8
  for lane in 0..lanes {
    @blocks.marks[first + lane] = search.places[lane]
    @blocks.columns[first + lane] = search.widths[lane]
  }

  for turn in 1..Int(most) / 8 + 1 {
    search.next_eight(proof_only(progress))
    for lane in 0..lanes {
      spec before = self
      number =
        min(@blocks.first_marks[first + lane] + 8 * turn, @blocks.first_marks[first + lane + 1])
      @put_eight(number, search.places[lane], search.widths[lane])
      proof puts_later(
        before,
        self,
        size,
        progress,
        first + lane,
        search.places[lane],
        search.widths[lane],
      )
    }

    spec progress.done += 8
  }

  proof group_is_listed(self, size, progress)
}

inline fn Marks.put_eight(edit self, number: Count, places: u64, run_widths: u64) {
  claim @has_put(old self, number, places, run_widths)

  @places[..].store_le64(row + number, places)
  @widths[..].store_le64(row + number, run_widths)
}

// Ends the list after this many marks, and fills in the spare rows.
inline fn Marks.pad(edit self, count: Count) {
  claim @count == count and @is_padded()
  claim every n in 0..count {
    @place(n) == (old self).place(n) and @width(n) == (old self).width(n)
  }

  @count = count
  @places[row - 1] = block_end
  for k in 0..row { @places[row + count + k] = 0 }
  for k in 0..row { @widths[row + count + k] = 0 }
}

// A search through each block of a group. `places` and `widths` have a byte for each mark found.
data Search {
  tabs: [u64; lanes] = [0; lanes],
  marks: [u64; lanes] = [0; lanes],
  columns: [u64; lanes] = [0; lanes],
  places: [u64; lanes] = [0; lanes],
  widths: [u64; lanes] = [0; lanes],
}

// Takes eight marks from each block. Once a block's mask is empty, it gives `block_end`.
inline fn Search.next_eight(edit self, progress: ProofOnly<Progress>) {
  proved require @is_at(progress)
  claim @is_at(Progress { ..progress, done: progress.done + 8 })
  claim every lane in 0..lanes {
    progress.blocks.lane(progress.first + lane)
      .has_given(progress.done, 8, @places[lane], @widths[lane])
  }

  for count in 0..8 {
    invariant @is_at(Progress { ..progress, done: progress.done + count })
    invariant every lane in 0..lanes {
      progress.blocks.lane(progress.first + lane)
        .has_given(progress.done, count, @places[lane], @widths[lane])
    }

    spec before = self
    @next()
    prove every lane in 0..lanes {
      progress.blocks.lane(progress.first + lane)
        .has_given(progress.done, count + 1, @places[lane], @widths[lane])
    } by {
      gives_one_more(
        progress.blocks.lane(progress.first + lane),
        progress.done,
        count,
        before.places[lane],
        before.widths[lane],
      )
    }
  }
}

// Takes one mark from each block.
inline fn Search.next(edit self) {
  claim every lane in 0..lanes { @has_moved(old self, lane) }

  for lane in 0..lanes {
    invariant every done in 0..lane { @has_moved(old self, done) }

    spec was = @lane(lane)
    less_one = @marks[lane] -% 1
    before = less_one & ~@marks[lane]
    offset = u64(before.count_ones())
    is_tab = @marks[lane] & ~less_one & @tabs[lane] != 0
    place = if is_tab { offset | u64(tab) } else { offset }
    width = u64((before & @columns[lane]).count_ones())
    @places[lane] = @places[lane] >> 8 | place <<% 56
    @widths[lane] = @widths[lane] >> 8 | width <<% 56
    @columns[lane] &= ~before
    @marks[lane] &= less_one
    prove place == was.place() and width == was.width() and @lane(lane) == was.next()
  }
}
