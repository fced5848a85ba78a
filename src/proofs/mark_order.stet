// Why the list has each block's marks in order, although its stores overlap.
part of marks

// What's left to search of one block.
spec data Lane { tabs: u64, marks: u64, columns: u64 }

spec fn Search.lane(self, lane: Int) -> Lane {
  require 0 <= lane < lanes

  Lane { tabs: @tabs[lane], marks: @marks[lane], columns: @columns[lane] }
}

// The bits before the next mark.
spec fn Lane.before(self) -> u64 { (@marks -% 1) & ~@marks }

spec fn Lane.place(self) -> u64 {
  opaque

  claim result <= 255

  offset = u64(@before().count_ones())
  if @marks & ~(@marks -% 1) & @tabs != 0 { offset | u64(tab) } else { offset }
}

spec fn Lane.width(self) -> u64 {
  opaque

  claim result <= block

  u64((@before() & @columns).count_ones())
}

spec fn Lane.next(self) -> Lane {
  opaque

  Lane { tabs: @tabs, marks: @marks & (@marks -% 1), columns: @columns & ~@before() }
}

spec fn Lane.after(self, count: Int) -> Lane {
  decreases count

  if count <= 0 { self } else { @after(count - 1).next() }
}

// The top `count` bytes of each word are those of the marks from number `first` on.
spec fn Lane.has_given(self, first: Int, count: Int, places: u64, widths: u64) -> Bool {
  0 <= count <= 8 and every i in 0..count {
    byte_of(places, 8 - count + i) == @after(first + i).place()
      and byte_of(widths, 8 - count + i) == @after(first + i).width()
  }
}

proof fn gives_one_more(lane: Lane, first: Int, count: Int, places: u64, widths: u64) {
  spec next = lane.after(first + count)

  require count < 8, lane.has_given(first, count, places, widths)

  claim lane.has_given(
    first,
    count + 1,
    places >> 8 | next.place() <<% 56,
    widths >> 8 | next.width() <<% 56,
  )

  shifts_in(places, next.place())
  shifts_in(widths, next.width())
}

proof fn shifts_in(word: u64, byte: u64) {
  require byte <= 255
  claim every i in 0..7 { byte_of(word >> 8 | byte <<% 56, i) == byte_of(word, i + 1) }
  claim byte_of(word >> 8 | byte <<% 56, 7) == byte
}

spec fn Blocks.lane(self, at: Int) -> Lane {
  if 0 <= at < max_blocks {
    Lane { tabs: @tabs[at], marks: @marks[at], columns: @columns[at] }
  } else {
    Lane { tabs: 0, marks: 0, columns: 0 }
  }
}

// How far the search through a group has got.
spec data Progress { blocks: Blocks, first: Int, done: Int }

spec fn Search.is_at(self, progress: Progress) -> Bool {
  progress.done >= 0 and every lane in 0..lanes {
    @lane(lane) == progress.blocks.lane(progress.first + lane).after(progress.done)
  }
}

spec fn Blocks.first_mark(self, at: Int) -> Int {
  if 0 <= at <= max_blocks { @first_marks[at] } else { 0 }
}

// The block that mark number `n` is in.
spec fn Blocks.owner(self, n: Int) -> Int {
  claim result >= 0
  decreases n

  if n <= 0 { return 0 }
  earlier = @owner(n - 1)
  if @first_mark(earlier + 1) == n { earlier + 1 } else { earlier }
}

// How many of its block's marks come before mark number `n`.
spec fn Blocks.rank(self, n: Int) -> Int { n - @first_mark(@owner(n)) }

// The search, as it comes to mark number `n`.
spec fn Blocks.lane_at(self, n: Int) -> Lane { @lane(@owner(n)).after(@rank(n)) }

spec fn Marks.lists(self, blocks: Blocks, n: Int) -> Bool {
  @place(n) == blocks.lane_at(n).place() and @width(n) == blocks.lane_at(n).width()
}

proof fn first_marks_rise(blocks: Blocks, size: Int, a: Int, b: Int) {
  require blocks.are_counted(size), 0 <= a <= b <= size
  claim blocks.first_mark(b) - blocks.first_mark(a) >= b - a
  decreases b

  if a < b { first_marks_rise(blocks, size, a, b - 1) }
}

proof fn is_in_owner(blocks: Blocks, size: Int, n: Int) {
  require blocks.are_counted(size), 0 <= n < blocks.first_mark(size)
  claim blocks.owner(n) < size
  claim blocks.first_mark(blocks.owner(n)) <= n < blocks.first_mark(blocks.owner(n) + 1)
  decreases n

  if n > 0 { is_in_owner(blocks, size, n - 1) }
}

// Says which marks come before a block, which are in it, and which come after it.
proof fn owners_rise(blocks: Blocks, size: Int, at: Int, n: Int) {
  require blocks.are_counted(size), 0 <= at < size, 0 <= n < blocks.first_mark(size)
  claim (n < blocks.first_mark(at)) == (blocks.owner(n) < at)
  claim (n < blocks.first_mark(at + 1)) == (blocks.owner(n) <= at)
  claim 0 <= blocks.rank(n) <= blocks.lane(blocks.owner(n)).marks.count_ones()
  claim if blocks.owner(n) > at { blocks.rank(n) <= n - blocks.first_mark(at + 1) }

  is_in_owner(blocks, size, n)
  owner = blocks.owner(n)
  if owner < at { first_marks_rise(blocks, size, owner + 1, at) }
}

// All but each block's first eight marks are listed, up to a point in the search through a group.
// The blocks before `at` have had one more turn than the others.
spec fn Marks.lists_later(self, size: Int, progress: Progress, at: Int) -> Bool {
  blocks = progress.blocks
  every n in 0..blocks.first_mark(size) {
    if blocks.rank(n) >= 8
        and (blocks.owner(n) < progress.first
          or blocks.owner(n) < progress.first + lanes and blocks.rank(n) < progress.done
          or blocks.owner(n) < at and blocks.rank(n) < progress.done + 8) {
      @lists(blocks, n)
    }
  }
}

// Every mark is listed, apart from the first eight of each block from `at` on.
spec fn Marks.lists_up_to(self, size: Int, blocks: Blocks, at: Int) -> Bool {
  every n in 0..blocks.first_mark(size) {
    if blocks.rank(n) >= 8 or blocks.owner(n) < at { @lists(blocks, n) }
  }
}

spec fn Marks.has_put(self, before: Marks, number: Int, places: u64, widths: u64) -> Bool {
  every n in 0..max_marks {
    if number <= n < number + 8 {
      @place(n) == byte_of(places, n - number) and @width(n) == byte_of(widths, n - number)
    } else {
      @place(n) == before.place(n) and @width(n) == before.width(n)
    }
  }
}

// What runs over the end of a block only lands on the first eight marks of later ones.
proof fn puts_later(
  before: Marks,
  after: Marks,
  size: Int,
  progress: Progress,
  at: Int,
  places: u64,
  widths: u64,
) {
  spec blocks = progress.blocks
  spec number = min(blocks.first_mark(at) + progress.done, blocks.first_mark(at + 1))

  require blocks.are_counted(size),
    0 <= progress.first <= at < min(size, progress.first + lanes),
    progress.done >= 8
  require before.lists_later(size, progress, at), after.has_put(before, number, places, widths)
  require blocks.lane(at).has_given(progress.done, 8, places, widths)

  claim after.lists_later(size, progress, at + 1)

  prove every n in 0..blocks.first_mark(size) {
    if blocks.rank(n) >= 8 {
      if blocks.owner(n) == at and progress.done <= blocks.rank(n) < progress.done + 8 {
        after.lists(blocks, n)
      } else {
        after.place(n) == before.place(n) and after.width(n) == before.width(n)
      }
    }
  } by {
    owners_rise(blocks, size, at, n)
  }
}

proof fn puts_first(
  before: Marks,
  after: Marks,
  size: Int,
  blocks: Blocks,
  at: Int,
  places: u64,
  widths: u64,
) {
  require blocks.are_counted(size), 0 <= at < size
  require before.lists_up_to(size, blocks, at),
    after.has_put(before, blocks.first_mark(at), places, widths)
  require blocks.lane(at).has_given(0, 8, places, widths)
  claim after.lists_up_to(size, blocks, at + 1)

  prove every n in 0..blocks.first_mark(size) {
    if blocks.owner(n) == at and blocks.rank(n) < 8 {
      after.lists(blocks, n)
    } else if blocks.rank(n) >= 8 or blocks.owner(n) < at {
      after.place(n) == before.place(n) and after.width(n) == before.width(n)
    } else {
      true
    }
  } by {
    owners_rise(blocks, size, at, n)
  }
}

// A group's search can stop once it has passed the most marks that any of its blocks has.
proof fn group_is_listed(found: Marks, size: Int, progress: Progress) {
  spec blocks = progress.blocks

  require blocks.are_counted(size), 0 <= progress.first <= size - lanes
  require found.lists_later(size, progress, progress.first)
  require every at in progress.first..progress.first + lanes {
    blocks.lane(at).marks.count_ones() < progress.done
  }

  claim found.lists_later(
    size,
    Progress { blocks, first: progress.first + lanes, done: 8 },
    progress.first + lanes,
  )

  prove every n in 0..blocks.first_mark(size) {
    blocks.rank(n) <= blocks.lane(blocks.owner(n)).marks.count_ones()
  } by {
    owners_rise(blocks, size, 0, n)
  }
}

// The blocks before `end` have their first eight marks in place of their masks.
spec fn Blocks.hold_first_eights(self, original: Blocks, end: Int) -> Bool {
  @tabs == original.tabs and @first_marks == original.first_marks and every at in 0..max_blocks {
    if at < end {
      original.lane(at).has_given(0, 8, @marks[at], @columns[at])
    } else {
      @marks[at] == original.marks[at] and @columns[at] == original.columns[at]
    }
  }
}

spec fn Search.has_moved(self, before: Search, lane: Int) -> Bool {
  0 <= lane < lanes
    and @lane(lane) == before.lane(lane).next()
    and @places[lane] == before.places[lane] >> 8 | before.lane(lane).place() <<% 56
    and @widths[lane] == before.widths[lane] >> 8 | before.lane(lane).width() <<% 56
}
