import ./helpers { stops_of }

fn with_interval(interval: Int) -> Settings {
  Settings { stops: stops_of([], interval), output: :text }
}

const mebibyte = 1 << 20

test "a file gets a core for each 512 KiB, from two up to eight" {
  sizes = [0, mebibyte - 1, mebibyte, 2 * mebibyte, 100 * mebibyte]
  expect sizes.map(size => plan(with_interval(8), size, true)?.cores else 1) == [1, 1, 2, 4, 8]
}

test "a pipe gets two cores if it's standard input, and one if it's named" {
  expect plan(with_interval(8), none, false)?.cores == 2
  expect plan(with_interval(8), none, true) is none
}

test "stops that are more than 256 columns apart keep text on one core, but not a report" {
  expect plan(with_interval(256), mebibyte, true) == Plan { piece_bytes: 16 << 10, cores: 2 }
  expect plan(with_interval(257), mebibyte, true) is none
  expect plan(Settings { ..with_interval(257), output: :final_columns }, mebibyte, true)
    == Plan { piece_bytes: 128 << 10, cores: 2 }
}
