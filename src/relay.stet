// Expands an input on several cores. The pieces are dealt out in rotation, and each core reads and
// expands its own, and then waits for its turn to write it. So a piece never leaves its core's
// cache.
import cores
import io
import tasks
import ./columns { Cursor, Output }
import ./crew
import ./pieces { Carry, Draft }
import ./stops { Stops }

pub type Job {
  stops: Stops,
  output: Output,
  piece_bytes: Size where it > 0,
  wanted_cores: CoreCount,  // The system may let fewer start.
}

pub type CoreCount = Int where 1 <= it <= 256

pub fn Job.new(take stops: Stops, output: Output, piece_bytes: Size, max_cores: CoreCount) -> Job {
  Job { stops, output, piece_bytes, wanted_cores: min(max_cores, cores.count()) }
}

// Reads up to the size that the file has now, as an `io.Reader` does, so the input ends even if the
// file keeps growing.
pub fn expand_file<E: Copy>(file: io.File, job: Job, write: concurrent fn([u8]) fails E) {
  size = file.size()
  with Turns = TurnKeeper {} {
    job.run(write, (number, edit buffer) => read_piece(file, size, number, edit buffer))
  }
}

// Reads the piece with this number from a file of this size, and returns the piece's size.
fn read_piece(file: io.File, size: Size, number: Size, edit buffer: [u8]) -> Size {
  // Each piece starts where the one before it ends, and only those past the end are empty.
  spec start = min(number * (old buffer).size, size)
  spec end = min((number + 1) * (old buffer).size, size)
  claim if succeeds { result == end - start }
  claim every contents: List<u8> {
    if succeeds and io.holds(file.name, contents) and contents.size == size {
      buffer[..result] == contents[start..end]
    }
  }

  at = number * buffer.size
  if at >= size { return 0 }
  wanted = min(buffer.size, size - at)
  if file.read_at(at, edit buffer[..wanted]) < wanted { fail file.error(:busy) }
  wanted
}

// Expands the rest of standard input, for which the cores take turns to read too. A piece is
// whatever has arrived, so the output keeps up with the input.
pub fn expand_stdin<E: Copy>(
  name: Str,
  cursor: Cursor,
  job: Job,
  write: concurrent fn([u8]) fails E,
) {
  with Turns = TurnKeeper { carry: Carry { cursor } } {
    job.run(write, (number, edit buffer) => {
      job.wait_for(number, () => Turns.may_read(number))
      arrived = if Turns.has_input_ended() { :closed } else { Stdin.read_into(edit buffer) }
      Turns.end_read(arrived is not :ok(_))
      job.key(number + 1).wake_all()
      match arrived {
        :ok(size) => size
        :closed => 0
        :failed(reason) => fail io.Error { path: name, reason }
        else => fail io.Error { path: name, reason: :other }
      }
    })
  }
}

// `read` puts the piece with that number in a buffer and returns its size, which is 0 past the end.
// It mustn't fail past the end, since no turn comes to those pieces.
fn Job.run<E: Copy>(
  self,
  write: concurrent fn([u8]) fails E,
  read: concurrent fn(Size, edit [u8]) -> Size fails io.Error,
) {
  crew.each_core(@wanted_cores, (core, count) => @run_core(core, count, write, read))
  write(Turns.last_carry().finish(@stops, @output))
}

fn Job.run_core<E: Copy>(
  self,
  core: Size,
  core_count: Size,
  write: concurrent fn([u8]) fails E,
  read: concurrent fn(Size, edit [u8]) -> Size fails io.Error,
) {
  // A piece is only written in its turn, and with the carry that the piece before it left.
  claim before Draft.finish(carry: carry) {
    last Turns.begin_write returned given and given == carry
  } except [write, read]

  // The turn only passes on once the piece has been written, and with the carry that it left.
  claim before Turns.end_write(number, carry) {
    last Turns.begin_write(begun) returned _
      and begun == number
      and last Draft.finish(carry: left) returned _
      and left == carry
  } except [write, read]

  var buffer = List.filled(@piece_bytes, u8(0))
  var draft = Draft.new(4 * @piece_bytes)
  var number = core
  loop {
    size = read(number, edit buffer) catch error {
      // The pieces before this one are still written.
      @wait_for(number, () => Turns.may_write(number))
      fail error
    }

    if size == 0 { break }
    draft.start(buffer[..size], @stops, @output)
    @wait_for(number, () => Turns.may_write(number))
    var carry = Turns.begin_write(number)
    draft.finish(buffer[..size], @stops, @output, edit carry, write)
    Turns.end_write(number, carry)
    @key(number + 1).wake_all()
    number += core_count
  }
}

// Fails if another core has failed, which cancels the wait.
fn Job.wait_for(self, number: Int, is_turn: nonblocking fn() -> Bool) {
  if not @key(number).wait_until(forever, is_turn) { fail io.Error { path: "", reason: :canceled } }
}

// A core waits on its piece's key. The cores hold consecutive pieces, and no more start than were
// wanted, so no two wait on the same key, and a turn wakes only the core that it has come to.
fn Job.key(self, number: Int) -> tasks.Notify { turn_came.derive(number % @wanted_cores) }

const turn_came = tasks.Notify.new()

locked port Turns = TurnKeeper

port type TurnKeeper {
  pieces_read: Int = 0,
  is_at_end: Bool = false,
  pieces_written: Int = 0,
  is_writing: Bool = false,
  carry: Carry = Carry {},
}

pub fn TurnKeeper.may_read(self, number: Int) -> Bool { @pieces_read == number }

pub fn TurnKeeper.has_input_ended(self) -> Bool { @is_at_end }

pub fn TurnKeeper.end_read(edit self, was_last: Bool) {
  @is_at_end = was_last
  @pieces_read += 1
}

pub fn TurnKeeper.may_write(self, number: Int) -> Bool { @pieces_written == number }

// Every write checks that it's in its turn, so a slip in the waiting can't put pieces out of order.
pub fn TurnKeeper.begin_write(edit self, number: Int) -> Carry {
  claim number == old @pieces_written and not old @is_writing and @is_writing
  claim result == old @carry and @pieces_written == old @pieces_written

  if number != @pieces_written or @is_writing { panic("a piece was written out of its turn") }
  @is_writing = true
  @carry
}

pub fn TurnKeeper.end_write(edit self, number: Int, take carry: Carry) {
  claim number == old @pieces_written and old @is_writing and not @is_writing
  claim @carry == carry and @pieces_written == number + 1

  if number != @pieces_written or not @is_writing { panic("a turn was ended that hadn't begun") }
  (@carry, @is_writing) = (carry, false)
  @pieces_written += 1
}

pub fn TurnKeeper.last_carry(self) -> Carry { @carry }
