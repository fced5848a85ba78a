import system { FakeDisk, FakeStdin, FakeStdout }
import ./helpers { in_reads, stops_of }
import ./model { Piece }
import ./settings { Settings }
import ./stream

with Stdout = FakeStdout.new(), Fs, Disk, FileInfo, FileControl = FakeDisk.new()

fn job_of(output: Output, piece_bytes: Size, core_count: CoreCount) -> Job {
  Job { stops: stops_of([], 4), output, piece_bytes, wanted_cores: core_count }
}

fn file_of(text: [u8]) -> io.File {
  Fs.files["in"] = copy text
  io.open("in")
}

fn write(bytes: [u8]) { Stdout.write(bytes) }

test "a file matches the model, on any number of cores" (
  parts: List<Piece>,
  piece_bytes: u8,
  core_count: u8,
  output: Output,
) {
  job = job_of(output, 1 + piece_bytes % 50, 1 + core_count % 4)
  expand_file(file_of(model.joined(parts)), job, write)
  expect Stdout.out == model.expansion(parts, [], 4).printed(output)
}

test "however the cores interleave, the output is in order, and is whole unless a read fails" {
  file = file_of("a\tb\r\n漢\t|\nlong line\tend")
  expected = "a   b\r\n漢  |\nlong line   end"
  simulate(() => {
    expand_file(file, job_of(:text, 3, 3), write) catch _ {
      expect expected.bytes.starts_with(Stdout.out)
      return
    }

    expect Stdout.out == expected.bytes
  })
}

test "the pieces before a failed read are written, and none after it" {
  with Turns = TurnKeeper {} {
    expect job_of(:text, 1, 3).run(write, (number, edit buffer) => {
      if number == 4 { fail io.error("in", :other) }
      buffer[0] = 'a' + u8(number)
      1
    }) fails io.Error { reason: :other, .. }
  }

  expect Stdout.out == "abcd".bytes
}

test "what's appended to a file meanwhile isn't read" {
  expand_file(file_of("a\tb\n"), job_of(:text, 1, 2), bytes => {
    io.open_to_write("in").add("more")
    write(bytes)
  })

  expect Stdout.out == "a   b\n".bytes
}

test "a file that shrinks meanwhile is an error" {
  expect expand_file(file_of("a\nb\nc\nd\n"), job_of(:text, 2, 2), _ => {
    io.open_to_write("in").resize(2)
  }) fails io.Error { reason: :busy, .. }
}

test "standard input matches the model, however it arrives" (
  parts: List<Piece>,
  read_sizes: List<u8>,
  core_count: u8,
  output: Output,
) with Stdin = in_reads(model.joined(parts), read_sizes) {
  expand_stdin("input", Cursor {}, job_of(output, 50, 1 + core_count % 4), write)
  expect Stdout.out == model.expansion(parts, [], 4).printed(output)
}

test "the cores may take standard input over from the stream at any point" (
  parts: List<Piece>,
  enough_bytes: u8,
  output: Output,
) with Stdin = FakeStdin.new("") {
  text = model.joined(parts)
  for at in 0..text.size by 3 { Stdin.after(1s * (at + 1), text[at..].first_items(3)) }
  job = job_of(output, 50, 2)
  var input = io.stdin()
  settings = Settings { stops: job.stops, output }
  if stream.expand_start(edit input, enough_bytes % 32, settings) is some(cursor) {
    expand_stdin("input", cursor, job, bytes => io.write_stdout(bytes))
  }

  expect Stdout.out == model.expansion(parts, [], 4).printed(output)
}

test "however the cores interleave on standard input, the output is in order"
    with Stdin = FakeStdin.new("a\tb\r\n漢\t|\nlong line\tend") {
  expected = "a   b\r\n漢  |\nlong line   end"
  simulate(() => {
    expand_stdin("input", Cursor {}, job_of(:text, 3, 3), write) catch _ {
      expect expected.bytes.starts_with(Stdout.out)
      return
    }

    expect Stdout.out == expected.bytes
  })
}

test "nothing is read after the end, which a terminal would wait for"
    with Stdin = FakeStdin.new("a") {
  expand_stdin("input", Cursor {}, job_of(:text, 8, 3), write)
  expect Stdin.read_into.calls.size == 2
}

test "a failed read of standard input is reported" with Stdin = FakeStdin.new("a") {
  Stdin.read_into.answer_next(:failed(:is_folder))
  expect expand_stdin("input", Cursor {}, job_of(:text, 8, 2), write) fails io.Error {
    reason: :is_folder,
    ..,
  }
}
