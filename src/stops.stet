// Where the tab stops are. Columns count from 0, so a stop at 8 leaves 8 columns before it.

// A tab's spaces have to fit in a list, and no list is longer than this.
pub type Distance = Int where 1 <= it <= 1 << 56

// Nearly every tab is in one of the first columns, where a lookup saves a search or a division.
const cached_columns = 256

// The listed stops, and then one every `interval` columns after the last of them, or after column 0
// if none is listed.
pub type Stops {
  listed: List<Distance>,
  interval: Distance,
  next_stops: List<Int>,
  widest: Distance,
  pub readonly near: NearStops,
}
  claim is_rising(@listed)
  claim has_no_wider_gap(@listed, @widest) and @interval <= @widest
  claim every column, stop in @next_stops { is_next_stop(@listed, @interval, column, stop) }
  claim every column in 0..cached_columns {
    is_near_stop(@listed, @interval, column, @near.next_after(u8(column)))
  }

spec fn is_rising(columns: [Distance]) -> Bool {
  every later in 0..columns.size {
    every earlier in 0..later { columns[earlier] < columns[later] }
  }
}

spec fn has_no_wider_gap(listed: [Distance], widest: Int) -> Bool {
  every at, stop in listed { stop - (listed.get(at - 1) else 0) <= widest }
}

spec fn is_stop(listed: [Distance], interval: Distance, column: Int) -> Bool {
  last = listed.last() else 0
  (any stop in listed { stop == column }) or column > last and (column - last) % interval == 0
}

// Whether `stop` is the first stop that's strictly beyond the column.
spec fn is_next_stop(listed: [Distance], interval: Distance, column: Int, stop: Int) -> Bool {
  stop > column
    and is_stop(listed, interval, stop)
    and every skipped in column + 1..stop { not is_stop(listed, interval, skipped) }
}

spec fn is_near_stop(listed: [Distance], interval: Distance, column: Int, stop: u8) -> Bool {
  stop == far or stop - column <= widest_near_tab and is_next_stop(listed, interval, column, stop)
}

pub spec fn Stops.is_next_after(self, column: Int, stop: Int) -> Bool {
  is_next_stop(@listed, @interval, column, stop)
}

// The first stop that's strictly beyond the column.
pub spec fn Stops.stop_after(self, column: Int) -> Int {
  opaque

  claim @is_next_after(column, result)
  claim if column >= 0 { result - column <= @widest_tab() }

  last = @listed.last() else 0
  if @listed.find_where(stop => stop > column) is some(at) { return @listed[at] }
  if column < last { last + @interval } else { column + @interval - (column - last) % @interval }
}

// Past the listed stops, nothing on the way to the next stop is larger than that stop.
pub proof fn Stops.follows_interval(self, column: Int) {
  spec last = @listed.last() else 0
  claim if column >= last {
    @stop_after(column) == column + (@interval - (column - last) % @interval)
  }
}

// Returns none unless each listed stop is beyond the one before it.
pub fn Stops.of(listed: [Distance], interval: Distance) -> Stops? {
  claim (result is not none) == is_rising(listed)
  claim if result is some(stops) { stops.listed == listed and stops.interval == interval }

  for at in 1..listed.size {
    if listed[at - 1] >= listed[at] { return none }
  }

  next_stops = List.filled_by(cached_columns, column => find_next_stop(listed, interval, column))
  Stops {
    listed: copy listed,
    interval,
    next_stops,
    widest: widest_gap(listed, interval),
    near: NearStops.of(next_stops),
  }
}

pub inline fn Stops.next_after(self, column: Int) -> Int {
  require column >= 0
  claim @is_next_after(column, result)
  claim result == @stop_after(column)

  @next_stops.get(column) else find_next_stop(@listed, @interval, column)
}

fn find_next_stop(listed: [Distance], interval: Distance, column: Int) -> Int {
  require column >= 0
  proved require is_rising(listed)
  claim is_next_stop(listed, interval, column, result)

  last = listed.last() else 0
  if column < last {
    return listed[listed.partition_point(stop => stop <= column)]
  }

  column + (interval - (column - last) % interval)
}

// Returns the most spaces that one tab can become.
pub fn Stops.widest_tab(self) -> Distance { @widest }

fn widest_gap(listed: [Distance], interval: Distance) -> Distance {
  claim has_no_wider_gap(listed, result) and interval <= result

  var widest = interval, before = 0
  for stop in listed {
    widest = max(widest, stop - before)
    before = stop
  }

  widest
}

// In a column that's kept in a byte, this stands for any that doesn't fit.
pub const far: u8 = 255

// A run of up to 64 bytes and a tab this wide still have a size that fits in a byte.
pub const widest_near_tab = 255 - 64

// The next stop after each column that fits in a byte, in tables that a vector can look up.
pub type NearStops { quarters: [[u8; 64]; 4] }

fn NearStops.of(next_stops: [Int]) -> NearStops {
  var quarters = [[far; 64]; 4]
  for column, stop in next_stops {
    if stop < far and stop - column <= widest_near_tab {
      quarters[column / 64][column % 64] = u8(stop)
    }
  }

  NearStops { quarters }
}

pub proof fn near_stop_is_next(stops: Stops, column: u8) {
  spec stop = stops.near.next_after(column)
  claim stop == far or stop == stops.stop_after(column) and stop - column <= widest_near_tab
}

// Returns `far` if the column or the stop is far, or the tab is very wide.
pub inline fn NearStops.next_after(self, column: u8) -> u8 {
  at = Int(column & 63)
  low = if column & 64 != 0 { @quarters[1][at] } else { @quarters[0][at] }
  high = if column & 64 != 0 { @quarters[3][at] } else { @quarters[2][at] }
  if column >= 128 { high } else { low }
}
