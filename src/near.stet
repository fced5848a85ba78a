// Works out a batch's columns 64 marks at a time, for the usual case where each fits in a byte.
part proofs/near

import masks
import ./batches { Batch }
import ./columns
import ./marks { Marks, block_end, capacity, row, tab }
import ./meaning { report_line }
import ./stops { Stops, far, widest_near_tab }
import ./widths { block }

// A line with more tabs than this is quicker to follow one mark at a time.
const max_passes = 40

// Runs are copied this many at a time, with one test of the bounds for all of them.
const burst = 8

// Copying a batch may read this many bytes beyond its end.
pub const margin = (burst - 1) * 255 + block

// The arrays are indexed as those of `Marks` are.
pub type Layout {
  after: [u8; capacity] = [0; capacity],   // the column after each mark
  copied: [u8; capacity] = [0; capacity],  // the size of its run, with any line ending
  taken: [u8; capacity] = [0; capacity],   // that, and any tab
  given: [u8; capacity] = [0; capacity],   // that, with spaces in place of the tab
}

pub inline fn Layout.new() -> Layout { Layout {} }

// Whether the layout has the right column after each of the batch's marks, and they're all near.
pub spec fn Layout.is_settled(self, batch: Batch) -> Bool {
  every n in 0..batch.marks.count { @has_settled(batch, n) }
}

spec fn Layout.has_settled(self, batch: Batch, n: Int) -> Bool {
  @column(n) == batch.column(n)
    and @column(n + 1) == batch.column(n + 1)
    and batch.reached(n) < far
    and batch.spaces(n) <= widest_near_tab
}

// Finds the column after each mark, and returns the last, or none if a column is too far or a line
// has too many tabs.
//
// Each pass works out every column from what the last pass left for the mark before it. Whatever
// they start as, those after line endings are right after one pass, those after a line's first tab
// are right after two, and so on. When a pass changes nothing, they're all right.
pub simd fn Layout.settle(edit self, found: Marks, stops: Stops, start: u8) -> u8? {
  spec batch = Batch { marks: found, stops, start }
  claim if result is some(column) { @is_settled(batch) and column == batch.column(found.count) }

  @after[row - 1] = start
  for _ in 0..max_passes {
    var changes = [u8(0); row], furthest = [u8(0); row]

    // Going backward, a pass doesn't have to wait for its own stores.
    for number in reverse 1..found.rows() + 1 {
      invariant if is_calm(changes, furthest) {
        every n in (number - 1) * row..found.count { @is_stable(found, stops, n) }
      }

      @settle_row(found, stops, number * row, edit changes, edit furthest)
    }

    if masks.bitmask_x64(k => changes[k] != 0) == 0 {
      last = @after[row + found.count - 1]
      if last == far or masks.bitmask_x64(k => furthest[k] == far) != 0 { return none }
      proof stable_columns_are_right(self, batch, found.count)
      return last
    }
  }

  none
}

// Makes one pass over the row of marks that starts at this index.
inline fn Layout.settle_row(
  edit self,
  found: Marks,
  stops: Stops,
  at: Size,
  edit changes: [u8; row],
  edit furthest: [u8; row],
) {
  proved require row <= at <= capacity - row
  claim @column(0) == (old self).column(0)
  claim if is_calm(changes, furthest) {
    is_calm(old changes, old furthest)
      and @after == old @after
      and every n in at - row..at { @is_stable(found, stops, n) }
  }

  var before = [u8(0); row], after = [u8(0); row]
  for k in 0..row {
    before[k] = @after[at + k - 1].saturating_add(found.widths[at + k])
  }

  for k in 0..row {
    place = found.places[at + k]
    stop = stops.near.next_after(before[k])
    after[k] = if place >= tab { stop } else if place == block_end { before[k] } else { 0 }
  }

  for k in 0..row { changes[k] |= after[k] ^ @after[at + k] }
  for k in 0..row { furthest[k] = max(furthest[k], before[k]) }
  prove every k in 0..row {
    if changes[k] == 0 { (old changes)[k] == 0 and after[k] == @after[at + k] }
  }

  for k in 0..row { @after[at + k] = after[k] }
}

// Appends the expanded text of a batch that has been settled.
pub simd fn Layout.copy_runs(
  edit self,
  text: [u8],
  found: Marks,
  edit out: List<u8>,
  batch: ProofOnly<Batch>,
) {
  proved require identical(batch.marks, found) and is_batch(batch, text) and @is_settled(batch)
  claim out == old out + batch.expanded(text, found.count)

  var total: Size = 0, longest = [u8(0); row]
  for number in 1..found.rows() + 1 {
    spec done = (number - 1) * row

    invariant @after == old @after and total == given_by(batch, done) and total <= 255 * done
    invariant every n in 0..done { @has_sizes(batch, n) and @copied[row + n] <= block }
    invariant (any k in 0..row { longest[k] > 16 }) or every n in 0..done { @copied[row + n] <= 16 }

    total += @size_row(found, number * row, edit longest, batch)
  }

  spec copying = Copying { batch, text, expanded: batch.expanded(text, found.count) }
  proof expanded_size(batch, text, found.count)
  start = out.size
  out.grow_by(total + margin, ' ')
  if masks.bitmask_x64(k => longest[k] > 16) == 0 {
    @copy_padded<16>(text, found.count, edit out[start..], proof_only(copying))
  } else {
    @copy_padded<block>(text, found.count, edit out[start..], proof_only(copying))
  }

  out.truncate(start + total)
}

// Works out the sizes for the row of marks that starts at this index, and returns its output's
// size.
inline fn Layout.size_row(
  edit self,
  found: Marks,
  at: Size,
  edit longest: [u8; row],
  batch: ProofOnly<Batch>,
) -> u32 {
  spec first = at - row
  proved require identical(batch.marks, found) and found.span(found.start(found.count))
  proved require @is_settled(batch) and 0 <= first < found.count
  claim result == given_by(batch, at) - given_by(batch, first) and result <= 255 * row
  claim every n in first..at {
    @has_sizes(batch, n) and @copied[row + n] <= min(block, longest[n - first])
  }

  claim every k in 0..row { longest[k] >= (old longest)[k] }
  claim every i in 0..at {
    @copied[i] == (old @copied)[i] and @taken[i] == (old @taken)[i] and @given[i] == (old @given)[i]
  }

  used = found.used_in_row(at)
  var copied = [u8(0); row], given = [u8(0); row], row_total: u32 = 0
  for k in 0..row {
    invariant every j in 0..k {
      copied[j] == if j < used { batch.copied(first + j) } else { 0 }
    }

    (place, previous) = (found.places[at + k], found.places[at + k - 1])
    start = if previous == block_end { 0 } else { (previous & 63) + 1 }
    end = if place < block_end { place + 1 } else { place & ~tab }
    copied[k] = if u8(k) < used { end - start } else { 0 }
  }

  for k in 0..row {
    is_tab = found.places[at + k] >= tab
    spaces = if is_tab { @after[at + k] - @after[at + k - 1] - found.widths[at + k] } else { 0 }
    given[k] = copied[k] + spaces
    @taken[at + k] = copied[k] + u8(is_tab)
  }

  for k in 0..row { (@copied[at + k], @given[at + k]) = (copied[k], given[k]) }
  for k in 0..row { longest[k] = max(longest[k], copied[k]) }
  for k in 0..row {
    invariant row_total == given_by(batch, first + k) - given_by(batch, first)
      and row_total <= 255 * k

    row_total += u32(given[k])
  }

  row_total
}

// Copies each run over a background of spaces. Each is padded to `size` bytes with more of them, so
// that it takes one store, and leaves the spaces after it as they should be.
inline fn Layout.copy_padded<size>(
  self,
  text: [u8],
  count: marks.Count,
  edit out: [u8],
  copying: ProofOnly<Copying>,
) {
  spec batch = copying.batch
  proved require @is_ready(copying, size) and copying.text == text and count == batch.marks.count
  proved require out.size == given_by(batch, count) + margin and copying.fills(out, 0, 0)
  claim copying.fills(out, 0, given_by(batch, count))

  var from: Size = 0, to: Size = 0
  for number in 0..count.ceil_div(burst) {
    invariant from == taken_by(batch, number * burst) and to == given_by(batch, number * burst)
    invariant copying.fills(out, 0, to)

    spec before = out
    (taken, given) = @copy_burst<size>(
      text[from..from + margin],
      row + number * burst,
      edit out[to..to + margin],
      copying,
    )
    from += taken
    to += given
  }
}

// Copies a burst of runs, from the one at this index on. Returns how much they took and gave.
inline fn Layout.copy_burst<size>(
  self,
  source: [u8],
  first: Size,
  edit target: [u8],
  copying: ProofOnly<Copying>,
) -> (Int, Int) {
  spec batch = copying.batch
  spec from = taken_by(batch, first - row)
  spec to = given_by(batch, first - row)
  proved require @is_ready(copying, size) and row <= first <= batch.marks.rows() * row + row - burst
  proved require source.size == margin
    and every i in 0..margin { copying.text.get(from + i) == source[i] }
  proved require target.size == margin and copying.fills(target, to, 0)
  claim result.0 == taken_by(batch, first - row + burst) - from
  claim result.1 == given_by(batch, first - row + burst) - to
  claim 0 <= result.0 and 0 <= result.1 and copying.fills(target, to, result.1)
  claim every i in margin..result.1 { copying.expanded.get(to + i) == ' ' }

  var taken = 0, given = 0
  for index in first..first + burst {
    spec n = index - row

    invariant taken == taken_by(batch, n) - from and given == given_by(batch, n) - to
    invariant 0 <= taken <= 255 * (index - first) and 0 <= given <= 255 * (index - first)

    // Each store's padding keeps the rest of the target all spaces.
    invariant copying.fills(target, to, given)

    prove @has_sizes(batch, n) and @copied[index] <= size
    proof if n < batch.marks.count { expanded_has_run(batch, copying.text, n, batch.marks.count) }
    var run = [u8(0); size]
    for k in 0..size { run[k] = source[taken + k] }
    for k in 0..size {
      run[k] = if u8(k) < @copied[index] { run[k] } else { ' ' }
    }

    for k in 0..size { target[given + k] = run[k] }

    prove every i in given..given + @given[index] {
      copying.expanded.get(to + i) == if i - given < size { run[i - given] } else { ' ' }
    } by {
      prove copying.expanded.get(given_by(batch, n) + (i - given))
        == if i - given < batch.copied(n) {
          copying.text.get(from + (taken + i - given))
        } else {
          some(' ')
        }
    }

    taken += @taken[index]
    given += @given[index]
  }

  (taken, given)
}

// Each column's line of the report, padded to four bytes.
data ReportLine { bytes: u32, size: u8 }

type ReportLines { by_column: List<ReportLine> }
  claim @by_column.size == 256 and every column, line in @by_column { line.is_for(column) }

const report_lines = ReportLines.new()

fn ReportLines.new() -> ReportLines {
  ReportLines { by_column: List.filled_by(256, column => ReportLine.of(u8(column))) }
}

fn ReportLine.of(column: u8) -> ReportLine {
  claim result.is_for(column)

  var line = List<u8>()
  columns.report(column, edit line)
  ReportLine { bytes: u32(line.load_le64_padded()), size: u8(line.size) }
}

// Appends the final column of each line that ends in a batch that has been settled.
pub simd fn Layout.report(self, found: Marks, edit out: List<u8>, batch: ProofOnly<Batch>) {
  proved require identical(batch.marks, found) and @is_settled(batch)
  claim out == old out + batch.reported(found.count)

  var end = out.size
  out.grow_by(4 * found.count, 0)
  edit target = out[..]
  for number in 1..found.rows() + 1 {
    spec first = (number - 1) * row

    invariant target[..end] == old out + batch.reported(min(first, found.count))

    at = number * row
    used = found.used_in_row(at)
    var endings = masks.bitmask_x64(k => (found.places[at + k] < block_end) & (u8(k) < used))
    spec var done = first
    while endings != 0 {
      invariant first <= done <= first + used and 0 <= end <= (old out).size + 4 * done
      invariant every k in 0..row {
        has_bit(endings, k)
          == (done <= first + k and k < used and found.place(first + k) < block_end)
      }

      invariant target[..end] == old out + batch.reported(done)
      decreases first + row - done

      index = at + masks.first_set_bit(endings)

      proof reports_nothing(batch, done, index - row)
      line = report_lines.by_column[Int(@after[index - 1] + found.widths[index])]
      prove line.is_for(batch.reached(index - row))
      spec before = target[..end]
      target.store_le32(end, line.bytes)
      end += line.size
      prove target[..end] == before + report_line(batch.reached(index - row))
      endings = masks.clear_first_set_bit(endings)
      spec done += index - row + 1 - done
    }

    proof reports_nothing(batch, done, first + used)
  }

  out.truncate(end)
}
