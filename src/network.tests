import random

fn triangle(loss: Percent, jitter: Duration) -> Network {
  latencies = Map.of_pairs([(Pair(0, 1), 10ms), (Pair(1, 2), 20ms), (Pair(2, 0), 30ms)])
  Network.new(latencies, loss, jitter, random.new(1))
}

fn thousand_transits(take network: Network) -> List<Duration> {
  List.filled_by(1000, _ => network.transit(0, 1)).filter_map(delay => delay)
}

test "the given share of packets is lost" {
  expect thousand_transits(triangle(0.0, 0s)) == List.filled(1000, 10ms)
  expect 700 < thousand_transits(triangle(25.0, 0s)).size < 800
  expect thousand_transits(triangle(100.0, 0s)).is_empty()
}

test "jitter adds a random delay of up to its length" {
  delays = thousand_transits(triangle(0.0, 5ms))
  expect delays.all(delay => 10ms <= delay <= 15ms)
  expect delays.any(delay => delay < 11ms) and delays.any(delay => delay > 14ms)
}

test "a cut stops packets both ways between two groups, until it's healed" {
  var network = triangle(0.0, 0s)
  network.cut_between(Group { first: 2, last: 2 }, Group { first: 0, last: 1 })
  expect network.transit(1, 0) == 10ms
  expect network.transit(1, 2) is none and network.transit(2, 1) is none

  network.heal_between(Group { first: 1, last: 1 }, Group { first: 2, last: 2 })
  expect network.transit(2, 1) == 20ms
  expect network.transit(2, 0) is none
}
