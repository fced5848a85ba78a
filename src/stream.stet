// Expands an input a piece at a time on one core, so that memory doesn't grow with the input or its
// lines.
part proofs/stream

import io
import system
import ./captures { Capture, capture_of }
import ./columns { Cursor }
import ./cuts
import ./expanders { Expander }
import ./listings { Listing }
import ./meaning { Input, input_of, is_inside }
import ./printing
import ./reading
import ./settings { Settings }
import ./terminal
import ./trim { Trimmer }

// A wide gap between stops makes the pieces small, so their output is gathered up to this size.
const best_write_bytes = 1 << 16

// However the input arrives, this prints the expansion of all of it.
pub fn expand(take input: io.Reader, settings: Settings) {
  proved require input.position() == 0 and input.end == system.no_limit
  claim never uses files except [files.read]
  claim every contents: List<u8> {
    if succeeds and io.holds(input.name, contents) {
      io.printed() == settings.all_printed(contents)
    }
  }

  _ = expand_start(edit input, none, settings)
}

// Stops early and returns the cursor, once it has expanded `enough_bytes` and has none buffered.
// Returns none if the input ends first.
pub fn expand_start(edit input: io.Reader, enough_bytes: Int?, settings: Settings) -> Cursor? {
  proved require input.position() == 0 and input.end == system.no_limit

  // With either option, it would take more than a Cursor to carry on.
  proved require enough_bytes is none or not (settings.is_terminal or settings.trims)
  claim never uses files except [files.read]
  claim if succeeds and result is not none {
    enough_bytes is not none and input.buffered().is_empty()
  }

  claim every contents: List<u8> {
    if succeeds and io.holds(old input.name, contents) {
      if result is some(cursor) {
        has_printed(settings.listing(contents).input(), input.position(), cursor)
      } else {
        io.printed() == settings.all_printed(contents)
      }
    }
  }

  (stops, output) = (settings.stops, settings.output)
  max_bytes = reading.max_piece_bytes(stops, output)
  var expander = Expander.new(settings.is_terminal), out = List<u8>()
  var trimmer: Trimmer? = none
  if settings.trims {
    trimmer = Trimmer.new(settings, min(max_bytes, best_write_bytes))
  }

  loop {
    spec from = passed(input, trimmer)

    invariant input.name == old input.name and input.end == system.no_limit
    invariant is_for(trimmer, settings)

    // Output is never held back while it waits for input, or when the input ends.
    invariant out.is_empty() or has_next_piece(input, trimmer)
    invariant every contents: List<u8> {
      if io.holds(old input.name, contents) {
        has_read(contents, input.position(), trimmer)
          and io.printed() is some(printed)
          and has_expanded(settings, contents, from, expander, printed + out)
      }
    }

    spec (before, unwritten) = (expander, out)
    spec var piece = List<u8>()
    if edit trimmer is some(trimming) {
      if not trimming.advance(edit input) { break }
      spec piece = trimming.kept
      if not trimming.kept.is_empty() { expander.write(trimming.kept, stops, output, edit out) }
    } else {
      size = reading.next_piece_size(edit input, max_bytes) else break
      spec piece = input.buffered()[..size]
      expander.write(input.buffered()[..size], stops, output, edit out)
      input.skip(size)
    }

    spec to = passed(input, trimmer)
    prove every contents: List<u8> {
      if io.holds(old input.name, contents) {
        io.printed() is some(printed)
          and has_expanded(settings, contents, to, expander, printed + out)
      }
    } by {
      spec earlier = (io.printed() else []) + unwritten
      piece_continues(
        settings,
        contents,
        from,
        to,
        piece,
        before,
        expander,
        earlier,
        out[unwritten.size..],
      )
    }

    if out.size >= best_write_bytes or not has_next_piece(input, trimmer) {
      printing.write(out)
      out.clear()
    }

    has_enough = enough_bytes is some(enough) and input.position() >= enough
    if has_enough and input.buffered().is_empty() and expander is :fast(cursor) { return cursor }
  }

  prove every contents: List<u8> {
    given_listing(settings, contents).all_untrimmed() == settings.all_printed(contents)
  } by {
    trim.kept_text_expands_right(settings.listing(contents))
  }

  expander.finish(output, edit out)
  if not out.is_empty() { printing.write(out) }
  none
}

inline fn has_next_piece(input: io.Reader, trimmer: Trimmer?) -> Bool {
  if trimmer is some(trimming) {
    trimming.has_next_piece(input)
  } else {
    reading.has_next_piece(input)
  }
}

// The output so far is that of the input's first `size` bytes, which end between characters.
spec fn has_printed(input: Input, size: Int, cursor: Cursor) -> Bool {
  0 <= size <= input.text.size
    and not is_inside(input.text, size)
    and input.is_cursor(size, cursor)
    and io.printed() == input.printed(size)
}
