// Why a settled batch has the right columns, and is printed as its marks say.
part of near

// The column that the layout has after the first `count` marks.
spec fn Layout.column(self, count: Int) -> Int { @after.get(row + count - 1) else 0 }

// Mark number `n` is in a near column, and a pass wouldn't change the column after it.
spec fn Layout.is_stable(self, found: Marks, stops: Stops, n: Int) -> Bool {
  (place, reached) = (found.place(n), @column(n) + found.width(n))
  reached < far
    and @column(n + 1)
      == if place >= tab {
        Int(stops.near.next_after(u8(reached)))
      } else if place == block_end {
        reached
      } else {
        0
      }
}

// So far, a pass has changed nothing and met no far column.
spec fn is_calm(changes: [u8; row], furthest: [u8; row]) -> Bool {
  every k in 0..row { changes[k] == 0 and furthest[k] < far }
}

proof fn stable_columns_are_right(layout: Layout, batch: Batch, count: Int) {
  require every n in 0..batch.marks.count { layout.is_stable(batch.marks, batch.stops, n) }
  require layout.column(0) == batch.start, layout.column(batch.marks.count) != far
  require 0 <= count <= batch.marks.count
  claim layout.column(count) == batch.column(count)
  claim every n in 0..count { layout.has_settled(batch, n) }
  decreases count

  if count > 0 {
    stable_columns_are_right(layout, batch, count - 1)
    prove layout.is_stable(batch.marks, batch.stops, count - 1)
    prove count == batch.marks.count or layout.is_stable(batch.marks, batch.stops, count)
    stops.near_stop_is_next(batch.stops, u8(batch.reached(count - 1)))
    prove layout.has_settled(batch, count - 1)
  }
}
