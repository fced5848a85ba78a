// What a list of marks stands for, and why that's the right expansion. Only proofs use this.
import ./marks { Marks, block_end, tab }
import ./meaning { Input, report_line }
import ./stops { Stops }
import ./views { Scope, View, has_no_mark, is_moot, width_of }

// A batch's marks, and the column that it starts in.
pub spec data Batch { marks: Marks, stops: Stops, start: Int }

// The column after the first `count` marks.
pub spec fn Batch.column(self, count: Int) -> Int {
  claim if @start >= 0 { result >= 0 }
  decreases count

  if count <= 0 { return @start }
  (place, reached) = (@marks.place(count - 1), @column(count - 1) + @marks.width(count - 1))
  if place >= tab { @stops.stop_after(reached) } else if place == block_end { reached } else { 0 }
}

// The column at the end of run number `n`.
pub spec fn Batch.reached(self, n: Int) -> Int { @column(n) + @marks.width(n) }

// The size of run number `n`, with any line ending.
pub spec fn Batch.copied(self, n: Int) -> Int {
  @marks.run_size(n) + Int(@marks.place(n) < block_end)
}

pub spec fn Batch.spaces(self, n: Int) -> Int {
  claim result >= 0

  if @marks.place(n) >= tab { @stops.stop_after(@reached(n)) - @reached(n) } else { 0 }
}

pub spec fn Batch.run(self, text: [u8], n: Int) -> List<u8> {
  (from, to) = (@marks.start(n), @marks.start(n) + @copied(n))
  if 0 <= from <= to <= text.size { text[from..to] } else { [] }
}

// The expanded text, up to and including the first `count` marks.
pub spec fn Batch.expanded(self, text: [u8], count: Int) -> List<u8> {
  decreases count

  if count <= 0 { return [] }
  @expanded(text, count - 1) + @run(text, count - 1) + repeated_byte(' ', @spaces(count - 1))
}

// The report on the lines that the first `count` marks end.
pub spec fn Batch.reported(self, count: Int) -> List<u8> {
  decreases count

  if count <= 0 { return [] }
  @reported(count - 1)
    + if @marks.place(count - 1) < block_end { report_line(@reached(count - 1)) } else { [] }
}

pub spec fn Batch.printed(self, text: [u8], input: Input, count: Int) -> List<u8> {
  if input.output is :text { @expanded(text, count) } else { @reported(count) }
}

proof fn starts_rise(found: Marks, size: Int, earlier: Int, later: Int) {
  require found.span(size), 0 <= earlier <= later <= found.count
  claim found.start(earlier) <= found.start(later)
  decreases later

  if earlier < later { starts_rise(found, size, earlier, later - 1) }
}

pub proof fn run_is_inside(found: Marks, size: Int, n: Int) {
  require found.span(size), 0 <= n < found.count
  claim found.is_valid(n) and 0 <= found.start(n) <= found.start(n + 1) <= size
  claim found.start(n + 1) == found.start(n) + found.run_size(n) + Int(found.place(n) != block_end)

  // No run starts before an earlier one.
  starts_rise(found, size, 0, n)
}

// An LF that follows a CR isn't a mark, so it mustn't have to reset the column.
pub spec fn starts_cleanly(input: Input) -> Bool {
  input.last_byte != '\r' or input.byte(0) != '\n' or input.start == 0
}

// A run moves the column by its width, and is printed as it is.
proof fn passes_run(view: View, text: [u8], from: Int, to: Int, end: Int) {
  spec (input, at) = (view.input, view.at)

  require view.shows(text), starts_cleanly(input), 0 <= from <= to <= text.size
  require has_no_mark(input, at + from, at + to)

  claim input.column(at + to) == input.column(at + from) + width_of(input.text, at + from, at + to)
  claim input.printed(at + to)
    == input.printed(at + from) + if input.output is :text { text[from..to] } else { [] }
  claim if is_moot(input, at + from, end) { is_moot(input, at + to, end) }

  decreases to

  if from < to { passes_run(view, text, from, to - 1, end) }
}

// Following the marks gives what's meant. A column may be wrong on the way, but only where a line
// ending comes before anything uses it.
pub proof fn marks_give_expansion(batch: Batch, view: View, text: [u8], size: Int, count: Int) {
  spec input = view.input
  spec at = view.at + batch.marks.start(count)

  require batch.marks.describe(view, size), view.shows(text), size <= text.size
  require starts_cleanly(input), identical(batch.stops, input.stops)
  require batch.start == input.column(view.at), 0 <= count <= batch.marks.count

  claim batch.column(count) == input.column(at) or is_moot(input, at, view.at + size)
  claim input.printed(at) == input.printed(view.at) + batch.printed(text, input, count)

  decreases count

  if count > 0 {
    n = count - 1
    (from, to) = (batch.marks.start(n), batch.marks.start(n) + batch.marks.run_size(n))
    marks_give_expansion(batch, view, text, size, n)
    run_is_inside(batch.marks, size, n)
    prove batch.marks.is_run(Scope { view, end: view.at + size }, n)
    passes_run(view, text, from, to, view.at + size)
    prove batch.reached(n) == input.column(view.at + to)
      or is_moot(input, view.at + to, view.at + size)
    if batch.marks.place(n) >= tab {
      prove batch.reached(n) == input.column(view.at + to)
        and batch.column(count) == input.column(at)
    } else if batch.marks.place(n) < block_end {
      prove text[to] == input.byte(view.at + to)
        and batch.run(text, n) == text[from..to] + [text[to]]
    } else {
      prove batch.run(text, n) == text[from..to]
    }
  }
}
