// Writes to standard output, with a failure that can be told from one of the input's.
import io

pub data WriteFailed { error: io.Error }

pub fn write(bytes: [u8]) {
  io.write_stdout(bytes) catch error { fail WriteFailed { error } }
}
