import ./model { Piece }

test "matches the model, wherever the text is cut in two" (
  first: List<Piece>,
  second: List<Piece>,
  gaps: List<u8>,
  extra_interval: u8,
  reports_columns: Bool,
) {
  listed = model.rising(gaps)
  interval = 1 + Int(extra_interval)
  stops = Stops.of(listed.map(stop => stop), interval) else panic("the stops rise")
  var cursor = Cursor {}, out = List<u8>(), final_columns = List<Column>()
  for text in [model.joined(first), model.joined(second)] {
    expand(text, stops, reports_columns, edit cursor, edit out, edit final_columns)
  }

  expected = model.expansion(first + second, listed, interval)
  expect out == expected.text
  if reports_columns {
    if cursor.unfinished_line() is some(column) { final_columns.push(column) }
    expect final_columns == expected.final_columns
  } else {
    expect final_columns.is_empty()
  }
}

test "runs of every size around a block's, with any piece at either end" {
  stops = Stops.of([40], 7) else panic("one stop is a valid list")
  reports_columns = each(false, true)
  odd_one = each(Piece.all)
  for size in 0..block + 4 {
    filler = List.filled(size, Piece.tilde)
    for run in [[odd_one] + filler, filler + [odd_one]] {
      pieces = [Piece.tab] + run + [Piece.tab, Piece.long_run, Piece.long_run, Piece.lf]
      var cursor = Cursor {}, text = List<u8>(), final_columns = List<Column>()
      expand(
        model.joined(pieces),
        stops,
        reports_columns,
        edit cursor,
        edit text,
        edit final_columns,
      )
      expected = model.expansion(pieces, [40], 7)
      expect text == expected.text
      if reports_columns { expect final_columns == expected.final_columns }
    }
  }
}
