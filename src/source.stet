// Opens the input, and refuses one that a run would only damage.
import io
import system

// Standard output is the input's own file, which `stat` describes.
pub data IsOutput { name: Text, stat: io.Stat }

// Returns none for standard input that has to be read in order. The file is only opened here, so
// the one that was checked is the one that's read.
pub fn open(path: Path?) -> io.File? {
  // Looking takes two spare descriptors, so it comes before the input takes one.
  output = io.stat("/dev/stdout")
  file = if path is some(named) { io.open(named) } else { io.open_stdin() }
  if output is some(stat) and stat.kind is :file {
    input = if file is some(opened) { opened.stat() } else { io.stat("/dev/stdin") }
    if is_same(input, stat) {
      fail IsOutput { name: file?.name else "standard input", stat }
    }
  }

  file
}

// Whether standard error is that file too, as after `2>&1`, so that even a message would damage it.
pub fn IsOutput.has_messages_too(self) -> Bool { is_same(io.stat("/dev/stderr"), @stat) }

fn is_same(first: io.Stat?, second: io.Stat) -> Bool {
  first is some(stat) and stat.is_same_file(second)
}

pub data IsUtf16 { name: Text }

// Returns a reader of what `open` returned, which is at the start of an input that isn't UTF-16.
pub fn start_reading(file: io.File?) -> io.Reader {
  claim if succeeds { result.position() == 0 and result.end == system.no_limit }

  var input = if file is some(opened) { opened.reader() } else { io.stdin() }
  refuse_utf16(edit input)
  input
}

// Fails if the input starts with UTF-16's byte-order mark. It leaves all of the input to be read.
pub fn refuse_utf16(edit input: io.Reader) {
  proved require input.position() == 0 and input.end == system.no_limit
  claim input.position() == 0 and input.end == old input.end and input.name == old input.name
  claim never uses files except [files.read]
  claim every contents: List<u8> {
    if io.holds(input.name, contents) {
      fails io.Error or (fails IsUtf16) == (contents is [0xff, 0xfe, ..] | [0xfe, 0xff, ..])
    }
  }

  // Any other first byte is printed without waiting for a second.
  if input.fill(1) == 0 or input.buffered()[0] < 0xfe or input.fill(2) < 2 { return }
  if input.buffered().be16(0) is some(0xfffe | 0xfeff) { fail IsUtf16 { name: input.name } }
}
