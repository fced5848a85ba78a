import cli
import io
import ./columns { Output }
import ./stops { Distance, Stops }
import ./stream

// Turns tabs into spaces. Reads FILE, or standard input if there's none.
data Options {
  file: cli.FileOrDash?,
  stops: Text?,         // the columns of the tab stops, counting from 0, as in 6,15,40
  every: Distance = 8,  // the distance between stops after the last listed one
  columns: Bool,        // print each line's final column instead of its text
}

Options is cli.Cli {
  file as "FILE", stops as "-s --stops LIST", every as "-e --every N", columns as "-c --columns"
}

const name = "tabstops"

fn read_stops(options: Options) -> Stops {
  var listed = List<Distance>()
  if options.stops is some(list) {
    for word in list.split(',') {
      listed.push(
        parse_stop(word) else fail cli.invalid(
          name,
          "--stops must be columns of 1 or more, with commas between them",
        )
      )
    }
  }

  Stops.of(listed, options.every)
    else fail cli.invalid(name, "each column in --stops must be greater than the one before it")
}

fn parse_stop(word: Str) -> Distance? { Distance.of(try word.trim().parse_digits(10)) }

type WriteFailed { error: io.Error }

fn run(options: Options, stops: Stops) {
  input = io.reader_or_stdin(options.file?.path())
  output: Output = if options.columns { :final_columns } else { :text }
  stream.expand(input, stops, output, bytes => {
    io.write_stdout(bytes) catch error { fail WriteFailed { error } }
  })
}

fn main() -> u8 {
  options = cli.read<Options>(name) catch e { return cli.report(e) }
  stops = read_stops(options) catch e { return cli.report(e) }
  run(options, stops) catch failure {
    return match failure {
      io.Error(error) => io.report(2, "tabstops: {error}")
      // The reader has all that it wants, as after `| head`. 141 is the code for SIGPIPE.
      WriteFailed(write) if write.error.reason is :closed => 141
      WriteFailed(write) => io.report(3, "tabstops: the output is incomplete: {write.error}")
    }
  }

  0
}
