// Where the tab stops are. Columns count from 0, so a stop at 8 leaves 8 columns before it.

// A tab's spaces have to fit in a list, and no list is longer than this.
pub type Distance = Int where 1 <= it <= 1 << 56

// Nearly every tab is in one of the first columns, where a lookup saves a search or a division.
const cached_columns = 256

// The listed stops, and then one every `interval` columns after the last of them, or after column 0
// if none is listed.
pub type Stops { listed: List<Distance>, interval: Distance, next_stops: List<Int> }
  claim is_rising(@listed)
  claim every column, stop in @next_stops { is_next_stop(@listed, @interval, column, stop) }

spec fn is_rising(columns: [Distance]) -> Bool {
  every later in 0..columns.size {
    every earlier in 0..later { columns[earlier] < columns[later] }
  }
}

spec fn is_stop(listed: [Distance], interval: Distance, column: Int) -> Bool {
  last = listed.last() else 0
  (any stop in listed { stop == column }) or column > last and (column - last) % interval == 0
}

// Whether `stop` is the first stop that's strictly beyond the column.
spec fn is_next_stop(listed: [Distance], interval: Distance, column: Int, stop: Int) -> Bool {
  stop > column
    and is_stop(listed, interval, stop)
    and every skipped in column + 1..stop { not is_stop(listed, interval, skipped) }
}

pub spec fn Stops.is_next_after(self, column: Int, stop: Int) -> Bool {
  is_next_stop(@listed, @interval, column, stop)
}

// Returns none unless each listed stop is beyond the one before it.
pub fn Stops.of(listed: [Distance], interval: Distance) -> Stops? {
  claim (result is not none) == is_rising(listed)
  claim if result is some(stops) { stops.listed == listed and stops.interval == interval }

  for at in 1..listed.size {
    if listed[at - 1] >= listed[at] { return none }
  }

  next_stops = List.filled_by(cached_columns, column => find_next_stop(listed, interval, column))
  Stops { listed: copy listed, interval, next_stops }
}

pub inline fn Stops.next_after(self, column: Int) -> Int {
  require column >= 0
  claim @is_next_after(column, result)

  @next_stops.get(column) else find_next_stop(@listed, @interval, column)
}

fn find_next_stop(listed: [Distance], interval: Distance, column: Int) -> Int {
  require column >= 0
  proved require is_rising(listed)
  claim is_next_stop(listed, interval, column, result)

  last = listed.last() else 0
  if column < last {
    return listed[listed.partition_point(stop => stop <= column)]
  }

  column + (interval - (column - last) % interval)
}

// Returns the most spaces that one tab can become.
pub fn Stops.widest_tab(self) -> Distance {
  var widest = @interval, before = 0
  for stop in @listed {
    widest = max(widest, stop - before)
    before = stop
  }

  widest
}
