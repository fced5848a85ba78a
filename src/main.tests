// These tests run the real main on a simulated machine.
import server/scenarios { CommandResult, run_command, start_command, write_file }

const esc = "\u{1b}"

fn with_tool(scene: fn()) {
  scenarios.run(main, autostart: false, files: [("in", "a\tb\n")], scene)
}

// Runs the command on the first text of each pair, and expects the second from it.
fn expect_lines(arguments: Str, lines: [(Text, Text)]) {
  input = lines.map(line => line.0).join("")
  expected = CommandResult { stdout: lines.map(line => line.1).join("") }
  with_tool(() => {
    expect run_command(arguments, input: input) == expected
    write_file("capture", input)
    expect run_command("{arguments} capture") == expected
  })
}

// Input and output

test "it reads a file or standard input, with a stop every 8 columns" with scenarios {
  with_tool(() => {
    expect run_command("in") == CommandResult { stdout: "a       b\n" }
    expect run_command("", input: "漢\tb") == CommandResult { stdout: "漢      b" }
    expect run_command("-", input: "\t") == CommandResult { stdout: "        " }
    expect run_command("", input: "") == CommandResult {}
  })
}

test "a missing file is reported, even if standard input has text" with scenarios {
  with_tool(() => {
    expect run_command(each("x", "--trim --terminal x"), input: each("", "a\tb\n"))
      == CommandResult { exit_code: 2, stderr: "tabstops: \"x\": no such file or folder\n" }
  })
}

test "a reader that goes away ends the tool with 141" with scenarios {
  with_tool(() => {
    process = start_command("in")
    process.close_output()
    expect process.wait_for_exit(1m) == 141
  })
}

// Stops

test "the options choose the stops" with scenarios {
  with_tool(() => {
    expect run_command("--every 3 in") == CommandResult { stdout: "a  b\n" }
    expect run_command("-s 2,5 -e 2", input: "\ta\tb\tc") == CommandResult { stdout: "  a  b c" }
    expect run_command("--stops 2", input: "\ta\tb") == CommandResult { stdout: "  a       b" }
  })
}

test "the last --stops wins" with scenarios {
  expect_lines("-s 2 -s 5 --columns", [("a\tb\n", "6\n")])
}

test "spaces around a column in --stops are ignored" with scenarios {
  expect_lines("-s ' 4, 10 ' -e 3", [
    ("abcd\tx\n", "abcd      x\n"),
    ("abc漢\tx\n", "abc漢     x\n"),
    ("e\u{301}\t\tx\ty\tz\r\n", "e\u{301}         x  y  z\r\n"),
  ])
}

test "the interval may be as large as 2^56" with scenarios {
  expect_lines("-c -e 72057594037927936", [
    ("a\tb\t\n", "144115188075855872\n"),
    ("\tx", "72057594037927937\n"),
  ])
}

test "bad stops are refused before anything is printed" with scenarios {
  with_tool(() => {
    for (arguments, message) in [
      ("--stops=", "--stops must be columns"),
      ("--stops 0,4", "--stops must be columns"),
      ("--stops 4,,8", "--stops must be columns"),
      ("--stops 4,+8", "--stops must be columns"),
      ("--stops 99999999999999999999", "--stops must be columns"),
      ("--stops 4,4", "greater than the one before"),
      ("--stops 8,4", "greater than the one before"),
      ("--every 0", "--every"),
      ("--every -1", "--every"),
    ] {
      result = run_command("{arguments} in")
      expect result.exit_code == 2 and result.stdout == "" and result.stderr.contains(message)
    }
  })
}

// Widths, line endings and --columns

test "--columns prints each line's final column" with scenarios {
  with_tool(() => {
    expect run_command("--columns in") == CommandResult { stdout: "9\n" }
    expect run_command("-c", input: "漢\r\n\n\te\u{301}") == CommandResult { stdout: "2\n0\n9\n" }
    expect run_command("-c", input: "") == CommandResult {}
  })
}

test "--columns needs no memory for a tab's spaces" with scenarios {
  with_tool(() => {
    expect run_command("-c --every 1000000000000 in") == CommandResult { stdout: "1000000000001\n" }
  })
}

test "a lone CR ends a line" with scenarios {
  expect_lines("--columns", [("a\tb\r", "9\n"), ("cd\n", "2\n")])
}

test "a spacing mark takes a column" with scenarios { expect_lines("--columns", [("का\n", "2\n")]) }

test "--columns goes by the widths and the line endings that the spec leaves open" with scenarios {
  with_tool(() => {
    expect run_command("--columns -", input: "a\u{c}b\u{b}c\u{85}d\n±\n👩\u{200d}🚀\n\r\r\n")
      == CommandResult { stdout: "4\n1\n4\n0\n0\n" }
  })
}

test "without --terminal, color codes count as text, and backspaces take no columns"
    with scenarios {
  expect_lines("", [
    ("{esc}[31mab{esc}[0m\t|\n", "{esc}[31mab{esc}[0m       |\n"),
    ("N\u{8}N\t|\n", "N\u{8}N      |\n"),
  ])
}

// --terminal: what takes no columns

test "the help describes --terminal, which has no short form" with scenarios {
  with_tool(() => {
    help = run_command("--help").stdout
    expect help.contains("--terminal") and help.contains("saved positions")
    expect run_command("-t in").exit_code == 2
  })
}

test "with --terminal, colors take no columns" with scenarios {
  expect_lines("--terminal", [
    ("{esc}[31mFAIL{esc}[0m\tx\n", "{esc}[31mFAIL{esc}[0m    x\n"),
    ("{esc}[1mok{esc}(B{esc}[m\tx\n", "{esc}[1mok{esc}(B{esc}[m      x\n"),
    (
      "{esc}[?25l{esc}[38;5;196mabcdefgh{esc}[K\tx\n",
      "{esc}[?25l{esc}[38;5;196mabcdefgh{esc}[K        x\n",
    ),
  ])
}

test "with --terminal, titles and links take no columns" with scenarios {
  expect_lines("--terminal --stops 6,12 --every 10", [
    (
      "{esc}]0;漢字 title\u{7}$\t{esc}]8;;file:///a{esc}\\漢{esc}]8;;{esc}\\\té\tz\r\n",
      "{esc}]0;漢字 title\u{7}$     {esc}]8;;file:///a{esc}\\漢{esc}]8;;{esc}\\    é         z\r\n",
    ),
    ("{esc}Pq#0{esc}\\ab\tz\r\n", "{esc}Pq#0{esc}\\ab    z\r\n"),
  ])
}

test "with --terminal, ESC k starts a title" with scenarios {
  expect_lines("--terminal", [
    ("{esc}kmake{esc}\\ok\tx\n", "{esc}kmake{esc}\\ok      x\n"),
    ("{esc}kvi 漢\u{7}abc\tx\n", "{esc}kvi 漢\u{7}abc     x\n"),
    ("{esc}kcut\tab\tx\n", "{esc}kcut        ab      x\n"),
  ])
}

test "with --terminal, a backspace in a title moves nothing" with scenarios {
  expect_lines("--terminal", [("ab{esc}]0;t\u{8}\u{7}\tx\n", "ab{esc}]0;t\u{8}\u{7}      x\n")])
}

test "with --terminal, U+9B doesn't start a sequence, and U+9C doesn't end a title" with scenarios {
  expect_lines("--terminal", [
    ("\u{9b}5C\tx\n", "\u{9b}5C      x\n"),
    ("{esc}]0;t\u{9c}abc\u{7}\tx\n", "{esc}]0;t\u{9c}abc\u{7}        x\n"),
  ])
}

test "with --terminal, a damaged sequence is cut short" with scenarios {
  expect_lines("--terminal", [
    ("a{esc}[3\t1m\tx\n", "a{esc}[3       1m      x\n"),
    ("{esc}]0;t\n", "{esc}]0;t\n"),
    ("ab\tx\n", "ab      x\n"),
    ("{esc}]0;t\tab\tx\n", "{esc}]0;t        ab      x\n"),
    ("{esc}[3漢\tx\n", "{esc}[3漢      x\n"),
    ("{esc}[3{esc}[0ma\tx{esc}[", "{esc}[3{esc}[0ma       x{esc}["),
  ])
}

// --terminal: moves

test "with --terminal, a backspace goes one column left" with scenarios {
  expect_lines("--terminal", [
    ("N\u{8}NA\u{8}A\tx\n", "N\u{8}NA\u{8}A      x\n"),
    ("\u{8}\u{8}a\tx\n", "\u{8}\u{8}a       x\n"),
    ("漢\u{8}\tx\n", "漢\u{8}       x\n"),
    ("abcdefgh\u{8}\tx\n", "abcdefgh\u{8} x\n"),
  ])
}

test "with --terminal, later tabs start from where a move leads" with scenarios {
  expect_lines("--terminal", [
    ("a{esc}[10C\tx\n", "a{esc}[10C     x\n"),
    ("abc{esc}[D{esc}[0D\tx\n", "abc{esc}[D{esc}[0D       x\n"),
    ("abc{esc}[9G\tx\n", "abc{esc}[9G        x\n"),
    ("ab{esc}[7D\tx\n", "ab{esc}[7D        x\n"),
    ("ab{esc}[1;5C{esc}[2A\tx\n", "ab{esc}[1;5C{esc}[2A      x\n"),
  ])
}

test "with --terminal, moves to another row and repeats are followed" with scenarios {
  expect_lines("--terminal", [
    ("abc{esc}[H{esc}[2J{esc}[3Jok\tx\n", "abc{esc}[H{esc}[2J{esc}[3Jok      x\n"),
    ("abc{esc}[Eok\tx\n", "abc{esc}[Eok      x\n"),
    ("abc{esc}[2Fok\tx\n", "abc{esc}[2Fok      x\n"),
    ("{esc}[1;4Hok\tx\n", "{esc}[1;4Hok   x\n"),
    ("abc{esc}[;14f\tx\n", "abc{esc}[;14f   x\n"),
    ("abc{esc}[7H\tx\n", "abc{esc}[7H        x\n"),
    ("abc{esc}[7;0H\tx\n", "abc{esc}[7;0H        x\n"),
    ("-{esc}[4b\tx\n", "-{esc}[4b   x\n"),
    ("-{esc}[b\tx\n", "-{esc}[b      x\n"),
  ])
}

test "with --terminal, a move to another row or a repeat moves nothing if it has the wrong form"
    with scenarios {
  forms = ["1;2;3H", "?1;7H", "1;2E", "2;2b", "1;7"]
  expect_lines("--terminal", forms.map(form => ("abc{esc}[{form}\tx\n", "abc{esc}[{form}     x\n")))
}

test "with --terminal, --columns prints each line's furthest column" with scenarios {
  expect_lines("--terminal --columns", [
    ("10%\r100%\tok\r{esc}[Kdone\r\r\n", "10\n"),
    ("abc\u{8}\u{8}\n", "3\n"),
    ("{esc}[99999999999999999999999Cx\n", "10000\n"),
    ("ab{esc}[20G\r{esc}[0m\n", "19\n"),
    ("\n", "0\n"),
    ("{esc}[0m", "0\n"),
  ])
}

test "with --terminal, a move to another row doesn't end a reported line" with scenarios {
  expect_lines("--terminal --columns", [
    ("{esc}kmake{esc}\\ok\n", "2\n"),
    ("abcde{esc}[Eok\n", "5\n"),
    ("{esc}[30;20Hok\n", "21\n"),
    ("{esc}[1;99999999999999999999H\n", "9998\n"),
    ("漢{esc}[0m{esc}[3b\n", "5\n"),
    ("abc{esc}[5;H\tx", "9\n"),
  ])
}

// --trim

test "the help describes --trim" with scenarios {
  with_tool(() => {
    help = run_command("--help").stdout
    expect help.contains("\n  --trim ") and help.contains("trailing tabs")
  })
}

test "without --trim, trailing tabs make spaces" with scenarios {
  expect_lines("-e 4", [("a\t\n", "a   \n"), ("\t\r\n", "    \r\n"), ("b\t", "b   ")])
}

test "with --trim, trailing tabs make no spaces, and other tabs do" with scenarios {
  expect_lines("--trim --stops 6,12 --every 10", [
    ("LOOP\tMOVE\tA,B\t\n", "LOOP  MOVE  A,B\n"),
    ("\tRTS\t\t\n", "      RTS\n"),
    ("\t\n", "\n"),
    ("漢字\tJMP\t\t; again\t\n", "漢字  JMP             ; again\n"),
  ])
}

test "with --trim, a CR or the end of the input makes a tab trailing too" with scenarios {
  expect_lines("--trim", [("a\t\r\n", "a\r\n"), ("b\t\t\r", "b\r"), ("c\td\t", "c       d")])
}

test "with --trim, spaces stay, and a tab before one isn't trailing" with scenarios {
  expect_lines("--trim -e 4", [
    ("a\t \n", "a    \n"),
    ("b \t\n", "b \n"),
    ("c\t \t\n", "c    \n"),
    ("d\t\u{c}\n", "d   \u{c}\n"),
  ])
}

test "with --trim alone, a color code is text" with scenarios {
  expect_lines("--trim", [
    ("a\t{esc}[m\t\n", "a       {esc}[m\n"),
    ("a\t{esc}[m{esc}[K\n", "a       {esc}[m{esc}[K\n"),
    ("b\t{esc}[0m", "b       {esc}[0m"),
  ])
}

test "with --trim, a line of nothing but tabs leaves its CR and its LF side by side"
    with scenarios {
  expect_lines("--trim", [("a\r\t\n", "a\r\n"), ("b\t\tc\n", "b               c\n"), ("\t\t", "")])
}

test "with --trim, --columns reports a line of nothing but tabs as 0" with scenarios {
  expect_lines("--columns --trim", [
    ("漢字\tx\t\n", "9\n"),
    ("\t\t\n", "0\n"),
    ("ab\r", "2\n"),
    ("\t\n", "0\n"),
    ("\t", "0\n"),
  ])
}

test "with --trim, empty input still has no lines" with scenarios {
  expect_lines("--trim --columns" + each("", " --terminal"), [])
}

// --trim with --terminal

test "--trim works with --terminal" with scenarios {
  expect_lines("--trim --terminal", [
    ("{esc}[31mFAIL{esc}[0m\tx\t\r\n", "{esc}[31mFAIL{esc}[0m    x\r\n"),
    ("10%\t\r100%\tok\t\n", "10%\r100%    ok\n"),
  ])
}

test "with --trim and --terminal, a color code doesn't keep a tab from being trailing"
    with scenarios {
  lines = [
    ("a\t{esc}[0m\n", "a{esc}[0m\n", "1\n"),
    ("a\t{esc}[1;31m\t{esc}[m{esc}[m\r\n", "a{esc}[1;31m{esc}[m{esc}[m\r\n", "1\n"),
    ("a\t{esc}[1m\tb\n", "a       {esc}[1m        b\n", "17\n"),
    ("a\t{esc}[m\t", "a{esc}[m", "1\n"),
  ]
  if each(false, true) {
    expect_lines("--trim --terminal", lines.map(line => (line.0, line.1)))
  } else {
    expect_lines("--trim --terminal --columns", lines.map(line => (line.0, line.2)))
  }
}

test "with --trim and --terminal, a tab before the usual ways to end a color is still trailing"
    with scenarios {
  expect_lines("--trim --terminal", [
    ("a\t{esc}[m{esc}[K\n", "a{esc}[m{esc}[K\n"),
    ("b\t{esc}(B{esc}[m\r\n", "b{esc}(B{esc}[m\r\n"),
    ("c\t{esc}[0K\t\r", "c{esc}[0K\r"),
    ("d\t{esc}[Kx\n", "d       {esc}[Kx\n"),
    ("e\t{esc}[0m", "e{esc}[0m"),
  ])
}

test "with --trim and --terminal, an unlisted or cut-short sequence keeps the tab before it"
    with scenarios {
  whole = ["[00K\n", "[;K\n", "[2D\n", ")B\n", "((B\n", "]0;m\u{7}\n"]
  cut_short = ["[3\n", "\n", "[3{esc}[m\n", "[3", "", "(", "[0"]
  rest = each(whole[..] + cut_short)
  expect_lines("--trim --terminal", [("a\t{esc}{rest}", "a       {esc}{rest}")])
}

test "with --trim and --terminal, each run of tabs is judged by what follows it" with scenarios {
  expect_lines("--trim --terminal", [
    ("a\t{esc}[00K\n", "a       {esc}[00K\n"),
    ("b\t{esc}[1m\t{esc}[0mc\t{esc}[m\t\n", "b       {esc}[1m        {esc}[0mc{esc}[m\n"),
    ("d\t{esc}[3", "d       {esc}[3"),
  ])
}

test "with --trim, trailing tabs add nothing to a capture's furthest column" with scenarios {
  expect_lines("--trim --terminal --columns", [
    ("{esc}[31mFAIL{esc}[0m\tx\t\r\n", "9\n"),
    ("10%\t\r100%\tok\t\n", "10\n"),
    ("abcdefghijk\rab\t\t\n", "11\n"),
    ("\t", "0\n"),
  ])
}

test "with --trim and --terminal, a tab before the end of a color adds nothing to --columns"
    with scenarios {
  expect_lines("--trim --terminal --columns", [
    ("a\t{esc}[m{esc}[K\n", "1\n"),
    ("ab\t{esc}(B{esc}[m\n", "2\n"),
    ("a\t{esc}[1K\n", "8\n"),
    ("a\t{esc}(0\n", "8\n"),
    ("a\t{esc}[E\n", "8\n"),
    ("a\t{esc}[0\n", "8\n"),
    ("abc\t{esc}[0m", "3\n"),
  ])
}

// Byte-order marks

const utf16_refusal =
  "starts with UTF-16's byte-order mark, so convert it first, as with `iconv -f UTF-16 -t UTF-8`\n"

test "UTF-16 is refused" with scenarios {
  with_tool(() => {
    text = "a\tb\nLOOP\tMOVE\n".bytes.flat_map(byte => [byte, 0])
    expect run_command("", input: concat([[0xff, 0xfe], text]))
      == CommandResult { exit_code: 2, stderr: "tabstops: \"standard input\" {utf16_refusal}" }
  })
}

type Arrival = file | at_once | byte_by_byte

// Returns the exit code and the output.
fn run_on_bytes(options: Str, input: [u8], arrival: Arrival) -> (Int?, List<u8>) {
  write_file("bytes", input)
  process = start_command(if arrival is :file { "{options} bytes" } else { options })
  if arrival is not :file {
    for piece in input.chunks(if arrival is :at_once { 100 } else { 1 }) {
      process.type_bytes(piece)
      scenarios.wait(1s)
    }
  }

  process.close_input()
  (process.wait_for_exit(1m), process.stdout_bytes())
}

test "an input is refused as UTF-16 just if it starts with FF FE or FE FF, however it arrives"
    with scenarios {
  (options, arrival) = (each("", "--terminal", "--trim", "--trim --terminal"), each(Arrival.all))
  starts: List<List<u8>> = [[], [0xff], [0xfe], ['a']]
  with_tool(
    () => for first in starts {
      for second in starts {
        for rest in [List<u8>(), [0xff, 0xfe, '\t', 0xfe, 0xff]] {
          input = first + second + rest
          text = run_on_bytes("{options} --every 1", input, arrival)
          report = run_on_bytes("{options} --every 1 --columns", input, arrival)
          if input is [0xff, 0xfe, ..] | [0xfe, 0xff, ..] {
            expect text == (2, []) and report == (2, [])
          } else {
            expect text == (0, input.replace("\t", " "))
            expect report == (0, if input.is_empty() { [] } else { concat(["{input.size}\n"]) })
          }
        }
      }
    }
  )
}

test "an FF or FE that doesn't start the input doesn't wait for the next byte" with scenarios {
  with_tool(() => {
    process = start_command("")
    for byte in [u8(each('a', '\n')), 0xff, 0xfe] {
      process.type_bytes([byte])
      scenarios.wait(1s)
      expect process.stdout_bytes().last() == byte
    }
  })
}

test "UTF-8's own byte-order mark passes through, as do the characters U+FF and U+FE"
    with scenarios {
  expect_lines("", [("\u{feff}a\tb\n", "\u{feff}a       b\n"), ("ÿþ\tb\n", "ÿþ      b\n")])
}
