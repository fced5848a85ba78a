// Returns what's kept of the text, and the part that it stops short of.
fn trimmed(text: Str, output: Output = :text, is_terminal: Bool = false) -> (Text, Text) {
  var kept = List<u8>()
  size = keep(text, output, is_terminal, edit kept)
  (kept.into_text() else panic("what's kept isn't UTF-8"), text[size..])
}

test "tabs before an LF or a CR are left out, and the ending stays" {
  expect trimmed("a\t\nb\t\t\r\n\t\rc") == ("a\nb\r\n\rc", "")
}

test "a tab before anything else is kept" {
  text = "\t\t" + each("a", " ", "\u{0}", "\u{c}", "\u{85}", "\u{1b}[m") + "\n"
  expect trimmed(text, each(Output.all)) == (text, "")
}

test "tabs at the end have to be held, as do those before an ESC in a capture" {
  expect trimmed("a\tb\t\t", each(Output.all)) == ("a\tb", "\t\t")
  expect trimmed("\t") == ("", "\t")
  expect trimmed("") == ("", "")
  expect trimmed("a\t\u{1b}[m\n", is_terminal: true) == ("a", "\t\u{1b}[m\n")
}

test "for a report, a line of nothing but tabs keeps a CR and an LF apart" {
  expect trimmed("a\r\t\t\nb\r\n", :final_columns) == ("a\r\u{0}\u{0}\nb\r\n", "")
}

test "held tabs are only counted, even after a color code" {
  var held = Held {}
  _ = held.read("\t\u{1b}[m", true)
  for _ in 0..1000 { expect held.read("\t\t", true) == 2 }
  expect held.runs.size == 5 and held.state is :waiting(:outside)
}
