import ./stream { Priority, Weight }

fn stream(priority: Priority, minimum: Rate, maximum: Rate, weight: Weight) -> PlainStream {
  PlainStream { priority, minimum, maximum, weight }
}

fn rates(streams: [PlainStream], estimate: Rate) -> List<Int> {
  share(streams, estimate).map(grant => Int(grant.rate))
}

test "streams of one priority share by weight" {
  expect rates([stream(0, 0, 9000, 1), stream(0, 0, 9000, 3)], 1000) == [250, 750]
}

test "a minimum lifts a share that's too small, and isn't added to one that isn't" {
  expect rates([stream(0, 400, 9000, 1), stream(0, 0, 9000, 3)], 1000) == [400, 600]
  expect rates([stream(0, 100, 9000, 1), stream(0, 0, 9000, 1)], 1000) == [500, 500]
}

test "what a full stream can't use goes to the others by weight" {
  streams = [stream(0, 0, 100, 6), stream(0, 0, 9000, 1), stream(0, 0, 9000, 2)]
  expect rates(streams, 1000) == [100, 300, 600]
}

test "a lower priority gets its minimum first, and more only once the higher one is full" {
  streams = [stream(255, 10, 500, 1), stream(0, 200, 900, 1000)]
  expect rates(streams, 210) == [10, 200]
  expect rates(streams, 700) == [500, 200]
  expect rates(streams, 701) == [500, 201]
  expect rates(streams, 5000) == [500, 900]
}

test "among equal weights, bits that don't divide evenly go to the earliest streams" {
  expect rates(List.filled(3, stream(0, 0, 9000, 7)), 11) == [4, 4, 3]
}

test "a spare bit goes to the stream that would then have the least for its weight" {
  (light, heavy) = (stream(0, 0, 9000, 1), stream(0, 0, 9000, 3))
  expect rates([light, heavy], 5) == [1, 4]
  expect rates([heavy, light], 5) == [4, 1]

  // The third bit is a tie.
  expect rates([light, heavy], 3) == [1, 2]
  expect rates([heavy, light], 3) == [3, 0]

  // So is the second here, since 2/1000 and 1/999 both round up to 0.002.
  expect rates([stream(0, 0, 9, 1000), stream(0, 0, 9, 999)], 2) == [2, 0]
}

test "a heavy stream can get a spare bit from each light one" {
  streams = List.filled(10, stream(0, 0, 9000, 1)) + [stream(0, 0, 9000, 1000)]
  expect rates(streams, 999).last() == 999  // Its exact share is just over 989.
}

test "the extremes" {
  expect rates([], max_rate) == []
  expect rates([stream(0, 0, max_rate, 1)], 0) == [0]
  expect rates([stream(0, 0, max_rate, 1)], max_rate) == [max_rate]
  expect rates([stream(255, 0, max_rate, 1000), stream(255, 0, max_rate, 1)], max_rate)
    == [999_000_999_001, 999_000_999]
}

type Small = Int where 0 <= it <= 40
data Shape { is_urgent: Bool, minimum: Small, span: Small, weight: Small }

// Starts from the minimums, and hands out one bit at a time. Each goes to the highest priority that
// can use it, and there to the stream that would then have the least for its weight.
fn bit_by_bit(streams: [PlainStream], estimate: Int) -> List<Int> {
  var given = streams.map(stream => Int(stream.minimum))
  while given.sum() < estimate {
    hungry = List.filled_by(streams.size, at => at).filter(at => given[at] < streams[at].maximum)
    next = hungry.min_by(
      at => (-streams[at].priority, F64(given[at] + 1) / F64(streams[at].weight))
    ) else break
    given[next] += 1
  }

  given
}

// The two may round differently, by one bit.
test "sharing agrees with handing out one bit at a time" (shapes: List<Shape>, surplus: u8) {
  streams = shapes.map(shape => {
    stream(
      if shape.is_urgent { 9 } else { 8 },
      shape.minimum,
      shape.minimum + shape.span,
      shape.weight + 1,
    )
  })

  estimate = streams.sum(stream => stream.minimum) + Int(surplus)
  actual = rates(streams, estimate)
  expected = bit_by_bit(streams, estimate)
  expect actual.sum() == expected.sum()
  for at, rate in actual { expect (rate - expected[at]).abs() <= 1 }
}
