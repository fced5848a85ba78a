// Cuts an input into pieces as it arrives, for a run on one core.
import io
import system
import ./columns { Output }
import ./cuts
import ./meaning { is_inside }
import ./stops { Stops }

pub const max_character_bytes = 4

// Pieces are sized so that even one that's all tabs expands to no more than this, unless a few tabs
// are wider by themselves.
const max_expanded_bytes = 1 << 22

// A column has up to 19 digits.
const longest_report_line = 20

pub fn max_piece_bytes(stops: Stops, output: Output) -> Size {
  most_per_byte = if output is :text { stops.widest_tab() } else { longest_report_line }
  max(max_expanded_bytes / most_per_byte, max_character_bytes)
}

// Whether enough has arrived that the next piece is sure to come without a wait.
pub inline fn has_next_piece(input: io.Reader) -> Bool {
  input.buffered().size >= max_character_bytes
}

// Returns how many of the buffered bytes to expand next, or none at the end of the input. A piece
// never splits a character, and only waits for more input if it would otherwise be empty. It has no
// tabs past its first `max_bytes`.
pub inline fn next_piece_size(edit input: io.Reader, max_bytes: Size) -> Size? {
  spec from = (old input).position()
  require max_bytes >= max_character_bytes
  proved require input.end == system.no_limit
  claim input.position() == from and input.name == old input.name and input.end == old input.end
  claim if succeeds and result is some(size) { 0 < size <= input.buffered().size }
  claim if has_next_piece(old input) { succeeds and result is not none }
  claim every contents: List<u8> {
    if succeeds
        and io.holds(input.name, contents)
        and from <= contents.size
        and not is_inside(contents, from) {
      if result is some(size) {
        from + size <= contents.size
          and input.buffered()[..size] == contents[from..from + size]
          and not is_inside(contents, from + size)
      } else {
        from == contents.size
      }
    }
  }

  for wanted in 1..=max_character_bytes {
    invariant input.position() == from
      and input.name == old input.name
      and input.end == old input.end

    available = input.fill(wanted)
    if available == 0 { return none }
    if available < wanted { return available }  // The input ends partway through a character.
    piece = with_next_run(input.buffered(), max_bytes)
    size = cuts.whole_size(piece)
    prove every contents: List<u8> {
      if io.holds(input.name, contents) and not is_inside(contents, from) {
        not is_inside(contents, from + size)
      }
    } by {
      cuts.cut_is_between_characters(contents, from, from + piece.size, size)
    }

    if size > 0 { return size }
  }

  panic("four bytes can't be only part of a character")
}

// Returns the first `size` bytes, and the tab-free run after them, which doesn't grow.
fn with_next_run(text: [u8], size: Size) -> [u8] {
  start = min(size, text.size)
  text[..start + text[start..].find_or_end('\t')]
}
