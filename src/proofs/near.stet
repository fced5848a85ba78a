// Why a settled batch has the right columns, and is printed as its marks say.
part of near

// The column that the layout has after the first `count` marks.
spec fn Layout.column(self, count: Int) -> Int { @after.get(row + count - 1) else 0 }

// Mark number `n` is in a near column, and a pass wouldn't change the column after it.
spec fn Layout.is_stable(self, found: Marks, stops: Stops, n: Int) -> Bool {
  (place, reached) = (found.place(n), @column(n) + found.width(n))
  reached < far
    and @column(n + 1)
      == if place >= tab {
        Int(stops.near.next_after(u8(reached)))
      } else if place == block_end {
        reached
      } else {
        0
      }
}

// So far, a pass has changed nothing and met no far column.
spec fn is_calm(changes: [u8; row], furthest: [u8; row]) -> Bool {
  every k in 0..row { changes[k] == 0 and furthest[k] < far }
}

proof fn stable_columns_are_right(layout: Layout, batch: Batch, count: Int) {
  require every n in 0..batch.marks.count { layout.is_stable(batch.marks, batch.stops, n) }
  require layout.column(0) == batch.start, layout.column(batch.marks.count) != far
  require 0 <= count <= batch.marks.count
  claim layout.column(count) == batch.column(count)
  claim every n in 0..count { layout.has_settled(batch, n) }
  decreases count

  if count > 0 {
    stable_columns_are_right(layout, batch, count - 1)

    // The table's answer is the next stop, or else the next mark would be in a far column.
    stops.near_stop_is_next(batch.stops, u8(batch.reached(count - 1)))
  }
}

// The size of run number `n` with its line ending or its spaces, or 0 past the last mark.
spec fn given_for(batch: Batch, n: Int) -> Int {
  if n < batch.marks.count { max(batch.copied(n), 0) + batch.spaces(n) } else { 0 }
}

// How much output the first `count` marks give.
spec fn given_by(batch: Batch, count: Int) -> Int {
  claim result >= 0
  decreases count

  if count <= 0 { 0 } else { given_by(batch, count - 1) + given_for(batch, count - 1) }
}

// How much input they take.
spec fn taken_by(batch: Batch, count: Int) -> Int {
  batch.marks.start(min(count, batch.marks.count))
}

spec fn Layout.has_sizes(self, batch: Batch, n: Int) -> Bool {
  0 <= n < capacity - row
    and @copied[row + n] == (if n < batch.marks.count { batch.copied(n) } else { 0 })
    and @taken[row + n] == taken_by(batch, n + 1) - taken_by(batch, n)
    and @given[row + n] == given_for(batch, n)
}

spec fn is_batch(batch: Batch, text: [u8]) -> Bool {
  size = batch.marks.start(batch.marks.count)
  batch.marks.span(size) and size + margin <= text.size
}

proof fn given_rises(batch: Batch, earlier: Int, later: Int) {
  require 0 <= earlier <= later
  claim given_by(batch, earlier) <= given_by(batch, later)
  claim if earlier >= batch.marks.count { given_by(batch, earlier) == given_by(batch, later) }
  decreases later

  if earlier < later { given_rises(batch, earlier, later - 1) }
}

proof fn expanded_size(batch: Batch, text: [u8], count: Int) {
  require is_batch(batch, text), 0 <= count <= batch.marks.count
  claim batch.expanded(text, count).size == given_by(batch, count)
  decreases count

  if count > 0 {
    expanded_size(batch, text, count - 1)
    batches.run_is_inside(batch.marks, batch.marks.start(batch.marks.count), count - 1)
  }
}

// Says where run number `n` and its spaces are in the expanded text.
spec fn has_run(expanded: [u8], batch: Batch, text: [u8], n: Int) -> Bool {
  (from, to) = (taken_by(batch, n), given_by(batch, n))
  every k in 0..given_for(batch, n) {
    expanded.get(to + k) == if k < batch.copied(n) { text.get(from + k) } else { some(' ') }
  }
}

proof fn expanded_has_run(batch: Batch, text: [u8], n: Int, count: Int) {
  require is_batch(batch, text), 0 <= n < count <= batch.marks.count
  claim has_run(batch.expanded(text, count), batch, text, n)
  decreases count

  expanded_size(batch, text, count - 1)
  if n < count - 1 {
    expanded_has_run(batch, text, n, count - 1)
    given_rises(batch, n + 1, count - 1)
  }
}

// What's being copied, and what it should come to.
spec data Copying { batch: Batch, text: List<u8>, expanded: List<u8> }

spec fn Layout.is_ready(self, copying: Copying, longest: Int) -> Bool {
  batch = copying.batch
  is_batch(batch, copying.text)
    and copying.expanded == batch.expanded(copying.text, batch.marks.count)
    and every n in 0..batch.marks.rows() * row {
      @has_sizes(batch, n) and @copied[row + n] <= longest
    }
}

// `out` has `size` bytes of the expanded text from `at` on, and then only spaces.
spec fn Copying.fills(self, out: [u8], at: Int, size: Int) -> Bool {
  every i in 0..out.size {
    if i < size { @expanded.get(at + i) == out[i] } else { out[i] == ' ' }
  }
}

spec fn ReportLine.is_for(self, column: Int) -> Bool {
  line = report_line(column)
  @size <= 4 and @size == line.size and every k in 0..@size { byte_of(@bytes, k) == line[k] }
}

// Marks that don't end a line add nothing to the report.
proof fn reports_nothing(batch: Batch, from: Int, to: Int) {
  require 0 <= from <= to, every n in from..to { batch.marks.place(n) >= block_end }
  claim batch.reported(to) == batch.reported(from)
  decreases to

  if from < to { reports_nothing(batch, from, to - 1) }
}
