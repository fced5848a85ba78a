import cli
import io
import system
import ./printing { WriteFailed, write }
import ./relay
import ./settings { Settings }
import ./sharing
import ./source
import ./stops { Distance, Stops }
import ./stream

// Turns tabs into spaces. Reads FILE, or standard input if there's none.
data Options {
  file: cli.FileOrDash?,
  stops: Text?,         // the columns of the tab stops, counting from 0, as in 6,15,40
  every: Distance = 8,  // the distance between stops after the last listed one
  columns: Bool,        // print each line's final column instead of its text
  // count columns as a terminal does: escape sequences take none, and
  // backspaces and moves within the line are followed. With --columns, only
  // LF ends a line, and its furthest column is printed. Rows, wrapping and
  // saved positions aren't followed, and spaces erase earlier text that a tab
  // would have skipped over
  terminal: Bool,
  // leave out trailing tabs, which have only tabs between them and an LF, a CR
  // or the end of the input. They make no spaces, and add nothing to --columns.
  // With --terminal, that looks past color codes, ESC [K, ESC [0K and ESC (B
  trim: Bool,
}

Options is cli.Cli {
  file as "FILE", stops as "-s --stops LIST", every as "-e --every N", columns as "-c --columns"
}

const name = "tabstops"

fn read_settings(options: Options) -> Settings {
  Settings {
    stops: read_stops(options),
    output: if options.columns { :final_columns } else { :text },
    is_terminal: options.terminal,
    trims: options.trim,
  }
}

fn read_stops(options: Options) -> Stops {
  var listed = List<Distance>()
  if options.stops is some(list) {
    for word in list.split(',') {
      listed.push(
        parse_stop(word) else fail cli.invalid(
          name,
          "--stops must be columns of 1 or more, with commas between them",
        )
      )
    }
  }

  Stops.of(listed, options.every)
    else fail cli.invalid(name, "each column in --stops must be greater than the one before it")
}

fn parse_stop(word: Str) -> Distance? { Distance.of(try word.trim().parse_digits(10)) }

fn run(path: Path?, settings: Settings) {
  // Whichever way the input is expanded, nothing is printed unless it was accepted.
  claim before io.write_stdout(_) { source.open returned _ and source.refuse_utf16 returned _ }
  claim never uses Console except [io.write_stdout]

  file = source.open(path)
  input = source.start_reading(file)
  match (sharing.plan(settings, input.size(), file is not none), file) {
    (none, _) => stream.expand(input, settings)
    (some(plan), some(opened)) => relay.expand_file(opened, plan.job(settings), write)
    (some(plan), none) => expand_pipe(input, settings, plan)
  }
}

// A pipe's size isn't known, so it only gets another core once it has turned out to be long.
fn expand_pipe(take input: io.Reader, settings: Settings, plan: sharing.Plan) {
  proved require input.position() == 0 and input.end == system.no_limit
  proved require not (settings.is_terminal or settings.trims)

  cursor = stream.expand_start(edit input, sharing.least_bytes_per_core, settings) else return
  relay.expand_stdin(input.name, cursor, plan.job(settings), write)
}

fn main() -> u8 {
  options = cli.read<Options>(name) catch e { return cli.report(e) }
  settings = read_settings(options) catch e { return cli.report(e) }
  run(options.file?.path(), settings) catch failure {
    return match failure {
      io.Error(error) => io.report(2, "tabstops: {error}")
      // Standard error is the input too, so even a message would damage it.
      source.IsOutput(same) if same.has_messages_too() => 2
      source.IsOutput(same) => io.report(
        2,
        "tabstops: {same.name} is also the output, so nothing was written. If you used >, the shell has emptied it",
      )
      source.IsUtf16(input) => io.report(
        2,
        "tabstops: {input.name} starts with UTF-16's byte-order mark, so convert it first, as with `iconv -f UTF-16 -t UTF-8`",
      )
      // The reader has all that it wants, as after `| head`. 141 is the code for SIGPIPE.
      WriteFailed(lost) if lost.error.reason is :closed => 141
      WriteFailed(lost) => io.report(3, "tabstops: the output is incomplete: {lost.error}")
    }
  }

  0
}
