// Where the tab stops are. Columns count from 0, so a stop at 8 leaves 8 columns before it.

pub type Distance = Int where it >= 1

// The listed stops, and then one every `interval` columns after the last of them, or after column 0
// if none is listed.
pub type Stops { listed: List<Distance>, interval: Distance }
  claim is_rising(@listed)

spec fn is_rising(columns: [Distance]) -> Bool {
  every later in 0..columns.size {
    every earlier in 0..later { columns[earlier] < columns[later] }
  }
}

// Returns none unless each listed stop is beyond the one before it.
pub fn Stops.of(listed: [Distance], interval: Distance) -> Stops? {
  claim (result is not none) == is_rising(listed)
  claim if result is some(stops) { stops.listed == listed and stops.interval == interval }

  for at in 1..listed.size {
    if listed[at - 1] >= listed[at] { return none }
  }

  Stops { listed: copy listed, interval }
}

pub spec fn Stops.has(self, column: Int) -> Bool {
  last = @listed.last() else 0
  (any stop in @listed { stop == column }) or column > last and (column - last) % @interval == 0
}

// Returns the first stop that's strictly beyond the column.
pub fn Stops.next_after(self, column: Int) -> Int {
  require column >= 0
  claim result > column and @has(result)
  claim every skipped in column + 1..result { not @has(skipped) }

  last = @listed.last() else 0
  if column < last {
    return @listed[@listed.partition_point(stop => stop <= column)]
  }

  column + (@interval - (column - last) % @interval)
}

// Returns the most spaces that one tab can become.
pub fn Stops.widest_tab(self) -> Distance {
  var widest = @interval, before = 0
  for stop in @listed {
    widest = max(widest, stop - before)
    before = stop
  }

  widest
}
