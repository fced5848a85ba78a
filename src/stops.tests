import ./helpers { stops_of }

test "with no list, the stops are the multiples of the interval" {
  stops = stops_of([], 8)
  expect [0, 1, 7, 8, 15, 16].map(column => stops.next_after(column)) == [8, 8, 8, 16, 16, 24]
}

test "the interval counts from the last listed stop" {
  stops = stops_of([6, 9], 4)
  expect [0, 5, 6, 8, 9, 12, 13].map(column => stops.next_after(column)) == [6, 6, 9, 9, 13, 13, 17]
}

test "stops may be next to each other" {
  stops = stops_of([1, 2], 1)
  expect [0, 1, 2, 3].map(column => stops.next_after(column)) == [1, 2, 3, 4]
}

test "a list that repeats a stop or goes backward is refused" {
  expect Stops.of([4, 4], 8) is none
  expect Stops.of([2, 9, 4], 8) is none
}

test "the widest tab may be the first, a later one or a repeating one" {
  expect stops_of([9, 10], 2).widest_tab() == 9
  expect stops_of([1, 8, 10], 2).widest_tab() == 7
  expect stops_of([1, 2], 5).widest_tab() == 5
}

test "stops carry on past the cached columns" {
  stops = stops_of([255, 256, 300], 7)
  expect [254, 255, 256, 299, 300, 307].map(column => stops.next_after(column))
    == [255, 256, 300, 300, 307, 314]
}

test "a near stop is the next stop, or far if that or its tab is too large for a byte" {
  near = stops_of([3, 195, 254], 8).near
  expect [u8(0), 2, 3, 4, 194, 195, 253, 254, 255].map(column => near.next_after(column))
    == [3, 3, far, 195, 195, 254, 254, far, far]
}
