// The expander that the command uses. It copies each tab-free run whole.
import ./batches { Batch }
import ./columns { Column, Cursor, Output }
import ./marks { Edge, Marks, block_end, group, row, tab }
import ./meaning
import ./views { View }
import ./near { Layout, margin }
import ./plain
import ./stops { Stops, far }
import ./widths { block }

// Less text than this takes longer to set up for than to expand a character at a time.
const shortest_text = 128

// Tabs that are this far apart are quicker to take one at a time than in a batch.
const long_run = 128

// Each of these takes one column.
const printable = ascii_set_where(byte => byte is ' '..='~')

const spaces = [u8(' '); 32]

pub fn write(text: [u8], stops: Stops, output: Output, edit cursor: Cursor, edit out: List<u8>) {
  tested claim same as plain.write

  if text.size < shortest_text {
    plain.write(text, stops, output, edit cursor, edit out)
    return
  }

  // The LF of a CR LF isn't a mark, so it's here that one at the start resets the column.
  edge = Edge { is_after_cr: cursor.last_byte == '\r' }
  column = if edge.is_after_cr and text[0] == '\n' { 0 } else { cursor.column }
  spec view = View {
    input: meaning.input_of(text, stops, output, Cursor { ..cursor, column }),
    at: 0,
  }

  var expander = Expander { output, column, edge }
  rest = text[expander.write_batches(text, stops, edit out, proof_only(view))..]

  // The rest is padded with NULs, which take no columns, so that a batch can reach its last byte.
  var padded = copy rest
  padded.grow_by(group - 1 + margin, 0)
  written =
    expander.write_batches(padded, stops, edit out, proof_only(view.after(text.size - rest.size)))
  if output is :text { out.truncate(out.size - (written - rest.size)) }
  cursor = Cursor { column: expander.column, last_byte: text[text.size - 1] }
}

type Expander {
  output: Output,
  column: Column,
  edge: Edge,
  marks: Marks = Marks.new(),
  layout: Layout = Layout.new(),
}

// Expands the text until less than a group and a margin is left, and returns how far it got.
fn Expander.write_batches(
  edit self,
  text: [u8],
  stops: Stops,
  edit out: List<u8>,
  view: ProofOnly<View>,
) -> Size {
  var at: Size = 0, next_tab = if @output is :text { -1 } else { text.size }
  loop {
    while next_tab < at {
      next_tab = at + text[at..].find_or_end('\t')
      at = @skip_lines(text, at, next_tab, stops, edit out)
    }

    if text.size - at < group + margin { return at }
    size = @marks.find(
      text[at..text.size - margin + widths.overhang],
      @output,
      edit @edge,
      proof_only(view.after(at)),
    )
    @write_batch(text[at..], stops, edit out)
    at += size
  }
}

// Copies the run `text[start..end]` up to its last line, which is all of it that can affect a tab.
// After a long run it also expands that line and the tab, if it can. Returns how far it got.
fn Expander.skip_lines(
  edit self,
  text: [u8],
  start: Size,
  end: Size,
  stops: Stops,
  edit out: List<u8>,
) -> Size {
  line = start + 1 + (text[start..end].find_last('\n') else return start)
  (@column, @edge) = (0, Edge { is_after_cr: false })
  if end - start >= long_run and end < text.size and text.skip(line, printable) == end {
    out.extend(text[start..end])
    @column = stops.next_after(end - line)
    append_spaces(edit out, @column - (end - line))
    return end + 1
  }

  out.extend(text[start..line])
  line
}

// Expands the batch whose marks have been found. Far columns are followed one mark at a time.
fn Expander.write_batch(edit self, text: [u8], stops: Stops, edit out: List<u8>) {
  spec batch = Batch { marks: @marks, stops, start: @column }
  if @column < far and @layout.settle(@marks, stops, u8(@column)) is some(column) {
    @column = column
    match @output {
      :text => @layout.copy_runs(text, @marks, edit out, proof_only(batch))
      :final_columns => @layout.report(@marks, edit out, proof_only(batch))
    }
  } else {
    @column = match @output {
      :text => copy_runs(text, @marks, stops, @column, edit out)
      :final_columns => report_lines(@marks, stops, @column, edit out)
    }
  }
}

// Appends a batch's expanded text, and returns the column at its end.
simd fn copy_runs(
  text: [u8],
  found: Marks,
  stops: Stops,
  start: Column,
  edit out: List<u8>,
) -> Column {
  var column = start, block_start: Size = 0, from: Size = 0
  for index in row..row + found.count {
    place = found.places[index]
    column += found.widths[index]
    if place >= tab {
      at = block_start + (place - tab)
      append_first(edit out, at - from, text[from..from + block])
      stop = stops.next_after(column)
      append_spaces(edit out, stop - column)
      (column, from) = (stop, at + 1)
    } else if place == block_end {
      block_start += block
      append_first(edit out, block_start - from, text[from..from + block])
      from = block_start
    } else {
      column = 0
    }
  }

  column
}

// Appends the final column of each line that ends in a batch, and returns the column at its end.
fn report_lines(found: Marks, stops: Stops, start: Column, edit out: List<u8>) -> Column {
  var column = start
  for index in row..row + found.count {
    place = found.places[index]
    column += found.widths[index]
    if place >= tab {
      column = stops.next_after(column)
    } else if place != block_end {
      columns.report(column, edit out)
      column = 0
    }
  }

  column
}

inline fn append_spaces(edit out: List<u8>, count: Int) {
  if count <= spaces.size { append_first(edit out, count, spaces) } else { out.grow_by(count, ' ') }
}

// Appends the first `count` of the bytes. If their size is fixed, copying them all takes one or two
// instructions, where copying just those would take a call and some hard-to-predict branches.
inline fn append_first(edit out: List<u8>, count: Int, bytes: [u8]) {
  end = out.size + count
  out.extend(bytes)
  out.truncate(end)
}
