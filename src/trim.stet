// Takes trailing tabs out of a text, so that the expanders never see them.
part proofs/trim

import io
import system
import ./columns { Output, byte_at, is_line_ending, size_at, width_at }
import ./escapes { escape }
import ./listings { Listing, is_line_over, is_trailing }
import ./meaning { is_inside, takes_column }
import ./reading { max_character_bytes }
import ./settings { Settings }

// Reads an input, and gives out what's kept of it a piece at a time.
pub type Trimmer {
  pub readonly settings: read Settings,
  max_bytes: Size where it >= max_character_bytes,
  held: Held = Held {},
  pub readonly kept: List<u8> = [],  // What's kept of the latest piece, which may be nothing.
}

// A piece will have no tabs past its first `max_bytes`.
pub fn Trimmer.new(settings: Settings, max_bytes: Size) -> Trimmer {
  Trimmer { settings, max_bytes }
}

// Whether the next piece is sure to come without a wait.
pub inline fn Trimmer.has_next_piece(self, input: io.Reader) -> Bool {
  @held.state is :decided(_) or reading.has_next_piece(input)
}

// Moves on to the next piece, and returns false at the end of the input.
pub fn Trimmer.advance(edit self, edit input: io.Reader) -> Bool {
  spec at = (old input).position()
  spec passed = (old self).passed(old input)
  proved require input.end == system.no_limit
  claim input.name == old input.name and input.end == old input.end
  claim identical(@settings, old @settings)
  claim if (old self).has_next_piece(old input) { succeeds and result }
  claim every contents: List<u8> {
    if succeeds and io.holds(input.name, contents) and (old self).has_read(contents, at) {
      if result {
        @has_read(contents, input.position())
          and is_kept_part(@settings.listing(contents), passed, @passed(input), @kept)
      } else {
        passed == contents.size
      }
    }
  }

  (output, is_terminal) = (@settings.output, @settings.is_terminal)
  @kept.clear()
  match @held.state {
    :empty if input.fill(1) == 0 => return false
    :empty if input.buffered()[0] != '\t' => {
      size = reading.next_piece_size(edit input, @max_bytes) else panic("a byte has arrived")
      spec piece = input.buffered()[..size]
      taken = keep(input.buffered()[..size], output, is_terminal, edit @kept)
      prove every contents: List<u8> {
        if io.holds(input.name, contents) and @has_read(contents, at) {
          is_kept_part(@settings.listing(contents), at, at + taken, @kept)
        }
      } by {
        piece_keeps_alike(@settings.listing(contents), at, piece, taken)
      }

      input.skip(taken)
    }
    :waiting(_) if input.fill(1) == 0 => @held.end_input()
    :empty | :waiting(_) => input.skip(@held.read(input.buffered(), is_terminal))
    :decided(_) => {
      @held.release(@max_bytes, output, edit @kept)
      prove every contents: List<u8> {
        if (old self).has_read(contents, at) {
          @has_read(contents, at)
            and is_kept_part(@settings.listing(contents), passed, @passed(input), @kept)
        }
      } by {
        release_keeps_alike(@settings.listing(contents), at, old @held, @held, @kept)
      }
    }
  }

  true
}

// Appends the text without its trailing tabs, and returns how far it got. It stops at any tabs that
// have to be held, because the next byte is missing or may start a sequence.
fn keep(text: [u8], output: Output, is_terminal: Bool, edit kept: List<u8>) -> Size {
  claim can_stop_at(text, is_terminal, result)
  claim kept == old kept + kept_of(text, output, is_terminal, result)

  var at: Size = 0, copied: Size = 0
  loop {
    invariant copied <= at <= text.size and is_settled(text, is_terminal, at)
    invariant byte_at(text, at - 1) != '\t' or at < text.size and text[at] != '\t'
    invariant kept + text[copied..at] == old kept + kept_of(text, output, is_terminal, at)

    spec before = at
    start = at + text[at..].find_or_end('\t')
    at = text.skip(start, "\t")
    proof keeps_part(text, output, is_terminal, before, start, false)
    if at == text.size or is_terminal and text[at] == escape {
      kept.extend(text[copied..start])
      return start
    }

    proof listings.run_is_trailing(text, is_terminal, start, at)
    proof keeps_part(text, output, is_terminal, start, at, is_line_ending(text[at]))
    if is_line_ending(text[at]) {
      kept.extend(text[copied..start])
      blank_out(at - start, output, edit kept)
      copied = at
    }
  }
}

// For a report, a trailing tab leaves a NUL, which takes no columns. Otherwise a line of nothing
// but tabs would be lost if it came last, or between a CR and an LF.
inline fn blank_out(tabs: Size, output: Output, edit kept: List<u8>) {
  if output is :final_columns { kept.grow_by(tabs, 0) }
}

// Tabs that wait until it's known whether they're trailing. In a capture, so do the sequences
// after them that a trailing tab may have. Repeated bytes are only counted, so a run of tabs takes
// no more memory than one.
type Held { state: State = :empty, runs: List<Run> = [], runs_released: Size = 0 }
  claim @runs_released <= @runs.size and every run in @runs[@runs_released..] { run.count > 0 }
  claim if @state is :empty { @runs.is_empty() }
  claim if @state is not :decided(_) { @runs_released == 0 }

// A Held goes through these in order, and then starts again.
type State =
  | empty                        // `read` takes a tab, to start waiting.
  | waiting(TailSequence)        // `read` or `end_input` decides, once a byte or the end shows it.
  | decided(are_trailing: Bool)  // `release` gives the bytes out, until none are left.

data Run { byte: u8, count: Int }

// How much has been read of a sequence that may follow a trailing tab, which is a color code,
// ESC [K, ESC [0K or ESC (B. An `escapes.Sequence` wouldn't do, since it only keeps what affects
// the column, and so can't tell ESC [0K from ESC [00K, or ESC (B from ESC )B.
pub type TailSequence =
  | outside
  | started      // ESC
  | bracket      // ESC [
  | zero         // ESC [0
  | color        // ESC [ and anything else from 0x20 to 0x3F
  | parenthesis  // ESC (

// Returns none unless the byte is another tab, or may be part of one of those sequences.
table tail_sequence_after(sequence: TailSequence, byte: u8, is_terminal: Bool) -> TailSequence? {
  :outside                    | '\t'        | _    => :outside
  :outside                    | 0x1b        | true => :started
  :started                    | '['         | _    => :bracket
  :started                    | '('         | _    => :parenthesis
  :bracket                    | '0'         | _    => :zero
  :bracket or :zero or :color | 0x20..=0x3f | _    => :color
  :bracket or :zero or :color | 'm'         | _    => :outside
  :bracket or :zero           | 'K'         | _    => :outside
  :parenthesis                | 'B'         | _    => :outside
  _                           | _           | _    => none
}

// Holds bytes from the text's start until one decides the matter, and returns how many it took.
fn Held.read(edit self, text: [u8], is_terminal: Bool) -> Size {
  proved require @state is :waiting(_) or @state is :empty and byte_at(text, 0) == '\t'
  claim result <= text.size and @bytes() == (old self).bytes() + text[..result]
  claim every whole: List<u8>, from: Int {
    if (old self).is_at(whole, is_terminal, from) and is_part(text, whole, from) {
      @is_at(whole, is_terminal, from + result)
    }
  }

  var at: Size = 0
  var sequence = if @state is :waiting(so_far) { so_far } else { TailSequence.outside }
  @state = :waiting(sequence)
  while at < text.size {
    // It holds all that it has read, and the tabs among that are still in doubt.
    invariant at <= text.size
      and @state == :waiting(sequence)
      and @bytes() == (old self).bytes() + text[..at]

    spec before = self
    byte = text[at]
    sequence = tail_sequence_after(sequence, byte, is_terminal) else {
      @state = :decided(sequence is :outside and is_line_ending(byte))
      break
    }

    count = if byte == '\t' { text.skip(at, "\t") - at } else { 1 }
    @add(byte, count)
    @state = :waiting(sequence)
    prove @bytes() == before.bytes() + text[at..at + count]
    prove every whole: List<u8>, from: Int {
      if before.is_at(whole, is_terminal, from + at) and is_part(text, whole, from) {
        @is_at(whole, is_terminal, from + at + count)
      }
    } by {
      holds_more(whole, is_terminal, from + at, from + at + count, before, self)
    }

    at += count
  }

  at
}

fn Held.add(edit self, byte: u8, count: Size) {
  proved require count > 0 and @state is :waiting(_)
  claim @bytes() == (old self).bytes() + repeated_byte(byte, count)
  claim @state == old @state

  if edit @runs.last() is some(run) and run.byte == byte {
    run.count += count
  } else {
    @runs.push(Run { byte, count })
  }
}

// The end of the input makes the tabs trailing, unless it cuts a sequence short.
fn Held.end_input(edit self) {
  proved require @state is :waiting(_)
  claim @bytes() == (old self).bytes()
  claim every whole: List<u8>, is_terminal: Bool {
    if (old self).is_at(whole, is_terminal, whole.size) { @is_at(whole, is_terminal, whole.size) }
  }

  @state = :decided(@state is :waiting(:outside))
}

// Appends what's kept of the next bytes, up to a size of `max_bytes`.
fn Held.release(edit self, max_bytes: Size, output: Output, edit kept: List<u8>) {
  spec before = (old self).bytes()
  proved require @state is :decided(_)
  claim (old kept).is_prefix_of(kept)
  claim (old self).releases(output, self, kept[(old kept).size..])

  are_trailing = @state is :decided(true)
  var room = max_bytes
  spec var done = 0
  while @runs_released < @runs.size and room > 0 {
    invariant 0 <= done <= before.size and @bytes() == before[done..]
    invariant kept == old kept + kept_alike(before[..done], are_trailing, output)

    edit run = @runs[@runs_released]
    count = min(run.count, room)
    if run.byte == '\t' and are_trailing {
      blank_out(count, output, edit kept)
    } else {
      kept.grow_by(count, run.byte)
    }

    run.count -= count
    room -= count
    spec done += count
    if run.count == 0 { @runs_released += 1 }
  }

  if @runs_released == @runs.size {
    @runs.clear()
    (@runs_released, @state) = (0, :empty)
  }
}
