// The expander that the command uses without `--terminal`. It copies each tab-free run whole, and
// is proved to give what src/plain.stet does.
part proofs/fast

import ./batches { Batch }
import ./columns { Column, Cursor, Output, printable }
import ./marks { Edge, Marks, block_end, group, row, tab }
import ./meaning { Input, input_of }
import ./near { Layout, margin }
import ./plain
import ./stops { Stops, far }
import ./views { View }
import ./widths { block }

// Less text than this takes longer to set up for than to expand a character at a time.
const shortest_text = 128

// Tabs that are this far apart are quicker to take one at a time than in a batch.
const long_run = 128

// Within these limits, no column comes near overflowing.
const max_start = 1 << 60
const max_size = 1 << 40
const max_tab = 1 << 20

const spaces = [u8(' '); 32]

pub fn write(text: [u8], stops: Stops, output: Output, edit cursor: Cursor, edit out: List<u8>) {
  spec input = input_of(text, stops, output, old cursor)
  claim same as plain.write
  claim out == old out + input.printed(text.size)
  claim input.is_cursor(text.size, cursor)

  if text.size < shortest_text or not has_headroom(text, stops, cursor) {
    plain.write(text, stops, output, edit cursor, edit out)
    return
  }

  // The LF of a CR LF isn't a mark, so it's here that one at the start resets the column.
  edge = Edge { is_after_cr: cursor.last_byte == '\r' }
  column = if edge.is_after_cr and text[0] == '\n' { 0 } else { cursor.column }
  spec view = View { input: Input { ..input, start: column }, at: 0 }
  proof if column != cursor.column { line_feed_resets(input, text.size) }

  var writer = BatchWriter { output, column, edge, printed_before: proof_only(out) }
  rest = text[writer.write_batches(text, stops, edit out, proof_only(view))..]

  // The rest is padded with NULs, which take no columns, so that a batch can reach its last byte.
  var padded = copy rest
  padded.grow_by(group - 1 + margin, 0)
  spec done = text.size - rest.size
  written = writer.write_batches(padded, stops, edit out, proof_only(view.after(done)))
  proof passes_padding(view.input, done + written)
  if output is :text { out.truncate(out.size - (written - rest.size)) }
  cursor = Cursor { column: writer.column, last_byte: text[text.size - 1] }
}

// A width that makes no difference may be counted too high, which mustn't overflow the column. The
// command's pieces are far inside these limits, unless a line has passed 2^60 columns.
fn has_headroom(text: [u8], stops: Stops, cursor: Cursor) -> Bool {
  cursor.column <= max_start and text.size <= max_size and stops.widest_tab() <= max_tab
}

type BatchWriter {
  output: Output,
  column: Column,
  edge: Edge,
  marks: Marks = Marks.new(),
  layout: Layout = Layout.new(),
  printed_before: ProofOnly<List<u8>>,
}

// Expands the text until less than a group and a margin is left, and returns how far it got.
fn BatchWriter.write_batches(
  edit self,
  text: [u8],
  stops: Stops,
  edit out: List<u8>,
  view: ProofOnly<View>,
) -> Size {
  proved require view.shows(text) and @is_at(view, stops, out) and @edge.is_right(view)
  proved require view.at + text.size <= 2 * max_size
  claim text.size - (group + margin) < result <= text.size
  claim @is_at(view.after(result), stops, out) and @edge.is_right(view.after(result))
  claim @printed_before == old @printed_before

  var at: Size = 0, next_tab = if @output is :text { -1 } else { text.size }
  loop {
    invariant at <= text.size and (@output is :text or next_tab == text.size)

    // Between batches, the output, the column and the edge are all exact.
    invariant @is_at(view.after(at), stops, out) and @edge.is_right(view.after(at))
    decreases text.size - at

    while next_tab < at {
      decreases text.size - next_tab

      next_tab = at + text[at..].find_or_end('\t')
      at = @skip_lines(text, at, next_tab, stops, edit out, view)
    }

    if text.size - at < group + margin { return at }
    size = @marks.find(
      text[at..text.size - margin + widths.overhang],
      @output,
      edit @edge,
      proof_only(view.after(at)),
    )
    @write_batch(text[at..], stops, edit out, proof_only(view.after(at)), proof_only(size))
    at += size
  }
}

// Copies the run `text[start..end]` up to its last line, which is all of it that can affect a tab.
// After a long run it also expands that line and the tab, if it can. Returns how far it got.
fn BatchWriter.skip_lines(
  edit self,
  text: [u8],
  start: Size,
  end: Size,
  stops: Stops,
  edit out: List<u8>,
  view: ProofOnly<View>,
) -> Size {
  proved require view.shows(text) and @output is :text and start <= end <= text.size
  proved require (every k in start..end { text[k] != '\t' })
    and (end == text.size or text[end] == '\t')
  proved require @is_at(view.after(start), stops, out) and @edge.is_right(view.after(start))
  claim start <= result <= text.size
  claim @is_at(view.after(result), stops, out) and @edge.is_right(view.after(result))
  claim @printed_before == old @printed_before

  line = start + 1 + (text[start..end].find_last('\n') else return start)
  (@column, @edge) = (0, Edge { is_after_cr: false })
  if end - start >= long_run and end < text.size and text.skip(line, printable) == end {
    proof prints_run(view, text, start, end)
    proof measures_printable(view, text, line, end)
    out.extend(text[start..end])
    @column = stops.next_after(end - line)
    append_spaces(edit out, @column - (end - line))
    return end + 1
  }

  proof prints_run(view, text, start, line)
  out.extend(text[start..line])
  line
}

// Expands the batch whose marks have been found. Far columns are followed one mark at a time.
fn BatchWriter.write_batch(
  edit self,
  text: [u8],
  stops: Stops,
  edit out: List<u8>,
  view: ProofOnly<View>,
  size: ProofOnly<Size>,
) {
  proved require view.shows(text) and size + margin <= text.size
  proved require @is_at(view, stops, out) and @marks.describe(view, size)
  proved require view.at <= 2 * max_size
  claim @is_at(view.after(size), stops, out)
  claim @printed_before == old @printed_before

  spec batch = Batch { marks: @marks, stops, start: @column }
  proof column_is_bounded(view.input, view.at)
  proof batches.marks_give_expansion(batch, view, text, size, @marks.count)
  if @column < far and @layout.settle(@marks, stops, u8(@column)) is some(column) {
    @column = column
    match @output {
      :text => @layout.copy_runs(text, @marks, edit out, proof_only(batch))
      :final_columns => @layout.report(@marks, edit out, proof_only(batch))
    }
  } else {
    @column = match @output {
      :text => copy_runs(text, @marks, stops, @column, edit out)
      :final_columns => report_lines(@marks, stops, @column, edit out)
    }
  }
}

// Appends a batch's expanded text, and returns the column at its end.
simd fn copy_runs(
  text: [u8],
  found: Marks,
  stops: Stops,
  start: Column,
  edit out: List<u8>,
) -> Column {
  spec batch = Batch { marks: found, stops, start }
  spec size = found.start(found.count)
  proved require found.span(size) and size + block <= text.size and cannot_overflow(batch)
  claim result == batch.column(found.count) and out == old out + batch.expanded(text, found.count)

  var column = start, block_start: Size = 0, from: Size = 0
  for index in row..row + found.count {
    spec n = index - row

    invariant column == batch.column(n) and found.start(n) == block_start + found.offset(n)
    invariant column <= start + n * 2 * max_tab
    invariant block_start <= from <= found.start(n) <= size

    // A line ending waits to be copied with the next run.
    invariant out + text[from..found.start(n)] == old out + batch.expanded(text, n)

    place = found.places[index]
    column += found.widths[index]
    if place >= tab {
      at = block_start + (place - tab)
      append_first(edit out, at - from, text[from..from + block])
      stop = next_stop(stops, column)
      append_spaces(edit out, stop - column)
      (column, from) = (stop, at + 1)
    } else if place == block_end {
      block_start += block
      append_first(edit out, block_start - from, text[from..from + block])
      from = block_start
    } else {
      column = 0
    }
  }

  column
}

// Appends the final column of each line that ends in a batch, and returns the column at its end.
fn report_lines(found: Marks, stops: Stops, start: Column, edit out: List<u8>) -> Column {
  spec batch = Batch { marks: found, stops, start }
  proved require found.span(found.start(found.count)) and cannot_overflow(batch)
  claim result == batch.column(found.count) and out == old out + batch.reported(found.count)

  var column = start
  for index in row..row + found.count {
    invariant column == batch.column(index - row) and out == old out + batch.reported(index - row)
    invariant column <= start + (index - row) * 2 * max_tab

    place = found.places[index]
    column += found.widths[index]
    if place >= tab {
      column = next_stop(stops, column)
    } else if place != block_end {
      columns.report(column, edit out)
      column = 0
    }
  }

  column
}

// A proof that nothing overflows can only use the claims of a call that's known not to.
inline fn next_stop(stops: Stops, column: Int) -> Int {
  proved require 0 <= column <= 5 * max_start
  claim never panics
  claim result == stops.stop_after(column)

  stops.next_after(column)
}

inline fn append_spaces(edit out: List<u8>, count: Int) {
  proved require count >= 0
  claim out == old out + repeated_byte(' ', count)

  if count <= spaces.size { append_first(edit out, count, spaces) } else { out.grow_by(count, ' ') }
}

// Appends the first `count` of the bytes. If their size is fixed, copying them all takes one or two
// instructions, where copying just those would take a call and some hard-to-predict branches.
inline fn append_first(edit out: List<u8>, count: Int, bytes: [u8]) {
  proved require 0 <= count <= bytes.size
  claim out == old out + bytes[..count]

  end = out.size + count
  out.extend(bytes)
  out.truncate(end)
}
