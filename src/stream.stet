// Expands an input a piece at a time, so that memory doesn't grow with the input or its lines.
part proofs/stream

import io
import system
import ./captures { Capture, capture_of }
import ./columns { Cursor, Output }
import ./cuts
import ./expanders { Expander }
import ./fast
import ./listings { Listing }
import ./meaning { Input, input_of, is_inside }
import ./printing
import ./reading { has_next_piece }
import ./settings { Settings }
import ./stops { Stops }
import ./terminal
import ./trim { Trimmer, is_kept_part }

// A wide gap between stops makes the pieces small, so their output is gathered up to this size.
const best_write_bytes = 1 << 16

// However the input arrives, this prints the expansion of all of it.
pub fn expand(take input: io.Reader, stops: Stops, output: Output) {
  proved require input.position() == 0 and input.end == system.no_limit
  claim every contents: List<u8> {
    if succeeds and io.holds(input.name, contents) {
      io.printed() == input_of(contents, stops, output, Cursor {}).all_printed()
    }
  }

  _ = expand_start(edit input, none, stops, output)
}

// Stops early and returns the cursor, once it has expanded `enough_bytes` and has none buffered.
// Returns none if the input ends first.
pub fn expand_start(
  edit input: io.Reader,
  enough_bytes: Int?,
  stops: Stops,
  output: Output,
) -> Cursor? {
  proved require input.position() == 0 and input.end == system.no_limit
  claim never uses files except [files.read]
  claim if succeeds and result is not none {
    enough_bytes is not none and input.buffered().is_empty()
  }

  claim every contents: List<u8> {
    if succeeds and io.holds(old input.name, contents) {
      if result is some(cursor) {
        has_printed(input_of(contents, stops, output, Cursor {}), input.position(), cursor, [])
      } else {
        io.printed() == input_of(contents, stops, output, Cursor {}).all_printed()
      }
    }
  }

  max_bytes = reading.max_piece_bytes(stops, output)
  var cursor = Cursor {}, out = List<u8>()
  loop {
    invariant input.name == old input.name and input.end == system.no_limit

    // Output is never held back while it waits for input, or when the input ends.
    invariant out.is_empty() or has_next_piece(input)
    invariant every contents: List<u8> {
      if io.holds(old input.name, contents) {
        has_printed(input_of(contents, stops, output, Cursor {}), input.position(), cursor, out)
      }
    }

    spec from = input.position()
    size = reading.next_piece_size(edit input, max_bytes) else break
    spec (piece, before, held) = (input.buffered()[..size], cursor, out)
    fast.write(input.buffered()[..size], stops, output, edit cursor, edit out)
    prove every contents: List<u8> {
      if io.holds(old input.name, contents) {
        continues(
          input_of(contents, stops, output, Cursor {}),
          from,
          from + size,
          cursor,
          out[held.size..],
        )
      }
    } by {
      piece_continues(input_of(contents, stops, output, Cursor {}), from, before, piece)
    }

    input.skip(size)
    print_if_due(edit out, has_next_piece(input))
    if enough_bytes is some(enough) and input.position() >= enough and input.buffered().is_empty() {
      return cursor
    }
  }

  if output is :final_columns and cursor.unfinished_line() is some(column) {
    columns.report(column, edit out)
    printing.write(out)
  }

  none
}

// Does what `expand` does, with columns counted as a terminal counts them.
pub fn expand_capture(take input: io.Reader, stops: Stops, output: Output) {
  proved require input.position() == 0 and input.end == system.no_limit
  claim never uses files except [files.read]
  claim every contents: List<u8> {
    if succeeds and io.holds(input.name, contents) {
      io.printed() == capture_of(contents, stops, output, terminal.Cursor {}).all_printed()
    }
  }

  max_bytes = reading.max_piece_bytes(stops, output)
  var cursor = terminal.Cursor {}, out = List<u8>()
  loop {
    invariant input.name == old input.name and input.end == system.no_limit

    // Output is never held back while it waits for input, even within a sequence.
    invariant out.is_empty() or has_next_piece(input)
    invariant every contents: List<u8> {
      if io.holds(old input.name, contents) {
        has_printed_capture(
          capture_of(contents, stops, output, terminal.Cursor {}),
          input.position(),
          cursor,
          out,
        )
      }
    }

    spec from = input.position()
    size = reading.next_piece_size(edit input, max_bytes) else break
    spec (piece, before, held) = (input.buffered()[..size], cursor, out)
    terminal.write(input.buffered()[..size], stops, output, edit cursor, edit out)
    prove every contents: List<u8> {
      if io.holds(old input.name, contents) {
        capture_continues(
          capture_of(contents, stops, output, terminal.Cursor {}),
          from,
          from + size,
          cursor,
          out[held.size..],
        )
      }
    } by {
      captured_piece_continues(
        capture_of(contents, stops, output, terminal.Cursor {}),
        from,
        before,
        piece,
        piece.size,
      )
    }

    input.skip(size)
    print_if_due(edit out, has_next_piece(input))
  }

  if output is :final_columns and cursor.unfinished_line() is some(column) {
    columns.report(column, edit out)
    printing.write(out)
  }
}

// Does what `expand` or `expand_capture` does, except that trailing tabs make no spaces.
pub fn expand_trimmed(take input: io.Reader, settings: Settings) {
  proved require input.position() == 0 and input.end == system.no_limit
  claim never uses files except [files.read]
  claim every contents: List<u8> {
    if succeeds and io.holds(input.name, contents) {
      io.printed() == settings.listing(contents).all_printed()
    }
  }

  (stops, output) = (settings.stops, settings.output)
  max_bytes = min(reading.max_piece_bytes(stops, output), best_write_bytes)
  var expander = Expander.new(settings.is_terminal), out = List<u8>()
  var trimmer = Trimmer.new(settings, max_bytes)
  loop {
    spec done = trimmer.passed(input)

    invariant input.name == old input.name and input.end == system.no_limit

    // Output is never held back while it waits for input, or when the input ends.
    invariant out.is_empty() or trimmer.has_next_piece(input)
    invariant every contents: List<u8> {
      if io.holds(old input.name, contents) {
        trimmer.has_read(contents, input.position())
          and io.printed() is some(printed)
          and has_expanded(settings.listing(contents), done, expander, printed + out)
      }
    }

    spec (before, unwritten) = (expander, out)
    if not trimmer.advance(edit input) { break }
    expander.write(trimmer.kept, stops, output, edit out)
    spec now_done = trimmer.passed(input)
    prove every contents: List<u8> {
      if io.holds(old input.name, contents) {
        io.printed() is some(printed)
          and has_expanded(settings.listing(contents), now_done, expander, printed + out)
      }
    } by {
      kept_part_continues(
        settings.listing(contents),
        done,
        now_done,
        trimmer.kept,
        before,
        expander,
        (io.printed() else []) + unwritten,
        out[unwritten.size..],
      )
    }

    print_if_due(edit out, trimmer.has_next_piece(input))
  }

  prove every contents: List<u8> {
    trim.kept_listing(settings.listing(contents)).all_untrimmed()
      == settings.listing(contents).all_printed()
  } by {
    trim.kept_text_expands_right(settings.listing(contents))
  }

  if output is :final_columns and expander.unfinished_line() is some(column) {
    columns.report(column, edit out)
    printing.write(out)
  }
}

// Output is only held back if the next piece has arrived already.
inline fn print_if_due(edit out: List<u8>, is_more_ready: Bool) {
  if out.size >= best_write_bytes or not is_more_ready {
    printing.write(out)
    out.clear()
  }
}

// The output so far, with what's held back, is that of the input's first `size` bytes, which end
// between characters.
spec fn has_printed(input: Input, size: Int, cursor: Cursor, held: [u8]) -> Bool {
  0 <= size <= input.text.size
    and not is_inside(input.text, size)
    and input.is_cursor(size, cursor)
    and io.printed() is some(printed)
    and printed + held == input.printed(size)
}

spec fn has_printed_capture(
  capture: Capture,
  size: Int,
  cursor: terminal.Cursor,
  held: [u8],
) -> Bool {
  0 <= size <= capture.text.size
    and not is_inside(capture.text, size)
    and capture.is_cursor(size, cursor)
    and io.printed() is some(printed)
    and printed + held == capture.printed(size)
}
