// Returns what's kept of the text, and the number of tabs that wait at its end.
fn trimmed(text: Str, output: Output = :text) -> (Text, Size) {
  var kept = List<u8>()
  tabs = keep(text, output, edit kept)
  (kept.into_text() else panic("what's kept isn't UTF-8"), tabs)
}

test "tabs before an LF or a CR are left out, and the ending stays" {
  expect trimmed("a\t\nb\t\t\r\n\t\rc") == ("a\nb\r\n\rc", 0)
}

test "a tab before anything else is kept" {
  text = "\t\t" + each("a", " ", "\u{0}", "\u{c}", "\u{85}", "\u{1b}[m") + "\n"
  expect trimmed(text, each(Output.all)) == (text, 0)
}

test "tabs at the end are counted, and wait" {
  expect trimmed("a\tb\t\t", each(Output.all)) == ("a\tb", 2)
  expect trimmed("\t") == ("", 1)
  expect trimmed("") == ("", 0)
}

test "for a report, a line of nothing but tabs keeps a CR and an LF apart" {
  expect trimmed("a\r\t\t\nb\r\n", :final_columns) == ("a\r\u{0}\nb\r\n", 0)
}
