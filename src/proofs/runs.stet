// Why the listed marks cut the text into tab-free runs, and have their widths.
part of marks

// A mask of the first `count` bits.
spec fn low_bits(count: Int) -> u64 {
  if count <= 0 { 0 } else if count >= 64 { u64.max_value() } else { (u64(1) <<% count) -% 1 }
}

// The search, once it has passed this many of the block's bytes.
spec fn Lane.from(self, offset: Int) -> Lane {
  Lane { tabs: @tabs, marks: @marks & ~low_bits(offset), columns: @columns & ~low_bits(offset) }
}

spec fn count_bits(mask: u64, from: Int, to: Int) -> Int {
  opaque

  (mask & ~low_bits(from) & low_bits(to)).count_ones()
}

proof fn counts_one_more(mask: u64, from: Int, to: Int) {
  require 0 <= from <= to < 64
  claim count_bits(mask, from, to + 1) == count_bits(mask, from, to) + Int(has_bit(mask, to))
  claim count_bits(mask, from, from) == 0

  unfold count_bits(mask, from, from)
  prove has_bit(mask & ~low_bits(from), to) == has_bit(mask, to) by bits
  counts_low_bits(mask & ~low_bits(from), to)
}

proof fn counts_low_bits(mask: u64, to: Int) {
  require 0 <= to < 64
  claim (mask & low_bits(to + 1)).count_ones()
    == (mask & low_bits(to)).count_ones() + Int(has_bit(mask, to))
}

// What one step of the search finds, if it starts at `from` and the next mark is at `offset`.
proof fn finds_next_mark(lane: Lane, from: Int, offset: Int) {
  spec search = lane.from(from)

  require 0 <= from <= block, lane.marks & lane.columns == 0
  require offset == masks.first_set_bit(search.marks)

  claim from <= offset and every k in from..offset { not has_bit(lane.marks, k) }
  claim (offset == block) == (search.marks.count_ones() == 0)
  claim search.place() == offset + if has_bit(lane.tabs, offset) { tab } else { 0 }
  claim search.width() == count_bits(lane.columns, from, offset)
  claim if offset < block {
    has_bit(lane.marks, offset)
      and search.next() == lane.from(offset + 1)
      and search.next().marks.count_ones() == search.marks.count_ones() - 1
  }

  unfold search.place()
  unfold search.width()
  finds_lowest_bit(search.marks, lane.tabs)
  prove every k in 0..64 {
    has_bit(search.marks, k) == (k >= from and has_bit(lane.marks, k))
  }

  if offset < block { passes_mark(lane.marks, lane.columns, from, offset) }
}

proof fn finds_lowest_bit(mask: u64, other: u64) {
  spec offset = masks.first_set_bit(mask)
  claim (mask -% 1) & ~mask == low_bits(offset) and ((mask -% 1) & ~mask).count_ones() == offset
  claim (mask & ~(mask -% 1) & other != 0) == has_bit(other, offset)
  claim (mask == 0) == (mask.count_ones() == 0)
  claim if mask != 0 { mask & (mask -% 1) == mask & ~low_bits(offset + 1) }
  claim if mask != 0 { (mask & (mask -% 1)).count_ones() == mask.count_ones() - 1 }
}

proof fn passes_mark(marks: u64, columns: u64, from: Int, offset: Int) {
  require 0 <= from <= offset < block, marks & columns == 0, has_bit(marks, offset)
  claim marks & ~low_bits(from) & ~low_bits(offset + 1) == marks & ~low_bits(offset + 1)
  claim columns & ~low_bits(from) & ~low_bits(offset) == columns & ~low_bits(offset + 1)
}

// No mark takes a column.
proof fn marks_have_no_width(scope: Scope, lane: Lane) {
  require are_marks(scope.view, lane.tabs, lane.marks), scope.has_columns(lane.columns)
  claim lane.marks & lane.columns == 0
}

// The bits between two offsets count the run's columns, unless those make no difference.
proof fn bits_are_width(scope: Scope, lane: Lane, from: Int, to: Int) {
  spec (input, at) = (scope.view.input, scope.view.at)

  require are_marks(scope.view, lane.tabs, lane.marks), scope.has_columns(lane.columns)
  require 0 <= from <= to <= block, every k in from..to { not has_bit(lane.marks, k) }

  claim has_no_mark(input, at + from, at + to)
  claim scope.is_moot(from)
    or count_bits(lane.columns, from, to) == width_of(input.text, at + from, at + to)

  decreases to

  if from < to {
    bits_are_width(scope, lane, from, to - 1)
    counts_one_more(lane.columns, from, to - 1)
    if scope.is_moot(to - 1) { views.run_is_moot(input, at + from, at + to - 1, scope.end) }
  } else {
    prove lane.columns & ~low_bits(from) & low_bits(from) == 0 by bits
  }
}

spec fn Marks.is_listed(self, blocks: Blocks, view: View, groups: Int) -> Bool {
  groups >= 1
    and blocks.are_counted(groups * lanes)
    and blocks.have_marks(view, groups * lanes)
    and blocks.have_columns(view, groups, 0)
    and @count == blocks.first_mark(groups * lanes)
    and @is_padded()
    and every n in 0..@count { @lists(blocks, n) }
}

// Run number `n` starts where the search of its block has got to.
spec fn Marks.follows_search(self, blocks: Blocks, n: Int) -> Bool {
  (owner, from) = (blocks.owner(n), @offset(n))
  @start(n) == owner * block + from
    and blocks.lane_at(n) == blocks.lane(owner).from(from)
    and blocks.lane_at(n).marks.count_ones() == blocks.first_mark(owner + 1) - 1 - n
}

proof fn next_run(found: Marks, blocks: Blocks, view: View, groups: Int, n: Int) {
  spec size = groups * lanes

  require found.is_listed(blocks, view, groups),
    0 <= n < found.count,
    found.follows_search(blocks, n)

  claim found.is_valid(n) and found.is_run(scope_of(view, groups, 0), n)
  claim if n + 1 < found.count {
    found.follows_search(blocks, n + 1)
  } else {
    found.place(n) == block_end and found.start(n + 1) == groups * group
  }

  is_in_owner(blocks, size, n)
  (owner, from) = (blocks.owner(n), found.offset(n))
  (lane, scope) = (blocks.lane(owner), scope_of(view, groups, owner))
  offset = masks.first_set_bit(lane.from(from).marks)
  marks_have_no_width(scope, lane)
  finds_next_mark(lane, from, offset)
  bits_are_width(scope, lane, from, offset)
  prove found.lists(blocks, n)
  prove found.place(n) == offset + if has_bit(lane.tabs, offset) { tab } else { 0 }
  if offset < block {
    first_marks_rise(blocks, size, owner + 1, size)
    prove blocks.owner(n + 1) == owner and found.offset(n + 1) == offset + 1
    prove blocks.lane_at(n + 1) == blocks.lane_at(n).next()
  } else {
    first_marks_rise(blocks, size, owner + 1, size)
    prove blocks.lane(owner + 1).from(0) == blocks.lane(owner + 1)
  }
}

proof fn first_runs(found: Marks, blocks: Blocks, view: View, groups: Int, count: Int) {
  require found.is_listed(blocks, view, groups), 0 <= count <= found.count
  claim every n in 0..count {
    found.is_valid(n) and found.is_run(scope_of(view, groups, 0), n)
  }

  claim if count < found.count {
    found.follows_search(blocks, count)
  } else {
    count > 0 and found.place(count - 1) == block_end and found.start(count) == groups * group
  }

  decreases count

  if count > 0 {
    first_runs(found, blocks, view, groups, count - 1)
    next_run(found, blocks, view, groups, count - 1)
  } else {
    prove blocks.lane(0).from(0) == blocks.lane(0)
  }
}
