import random
import ./topology { mesh }

fn triangle(loss: Percent, jitter: Duration) -> Network {
  latencies = Map.of_pairs([(Pair(0, 1), 10ms), (Pair(1, 2), 20ms), (Pair(2, 0), 30ms)])
  Network.new(3, latencies, loss, jitter, random.new(1))
}

fn thousand_transits(take network: Network) -> List<Duration> {
  List.filled_by(1000, _ => network.transit(0, 1)).filter_map(delay => delay)
}

test "the given share of packets is lost" {
  expect thousand_transits(triangle(0.0, 0s)) == List.filled(1000, 10ms)
  expect 700 < thousand_transits(triangle(25.0, 0s)).size < 800
  expect thousand_transits(triangle(100.0, 0s)).is_empty()
}

test "jitter adds a random delay of up to its length" {
  delays = thousand_transits(triangle(0.0, 5ms))
  expect delays.all(delay => 10ms <= delay <= 15ms)
  expect delays.any(delay => delay < 11ms) and delays.any(delay => delay > 14ms)
}

test "a cut stops packets both ways between two groups, until it's healed" {
  var network = triangle(0.0, 0s)
  network.cut_between(Group { first: 2, last: 2 }, Group { first: 0, last: 1 })
  expect network.transit(1, 0) == 10ms
  expect network.transit(1, 2) is none and network.transit(2, 1) is none

  network.heal_between(Group { first: 1, last: 1 }, Group { first: 2, last: 2 })
  expect network.transit(2, 1) == 20ms
  expect network.transit(2, 0) is none
}

type Id = Int where 0 <= it < 40
type Width = Int where 0 <= it < 40
type Change { cuts: Bool, a: (Id, Width), b: (Id, Width) }

// Most groups are narrow, and a few are wide.
fn group(first: Id, width: Width) -> Group {
  Group { first, last: min(first + if width % 4 == 3 { width } else { width % 4 }, 39) }
}

test "a cut or a heal changes just the links between its groups, however wide they are" (
  seed: u8,
  changes: List<Change>,
) {
  var rng = random.new(seed)
  links = mesh(40, 20, edit rng)
  var network = Network.new(40, Map.of(links.keys(), pair => (pair, 1ms)), 0.0, 0s, rng)
  var cut = Set<Pair>()
  if each(false, true) {
    network.cut_between(group(0, 39), group(0, 39))
    cut = copy links
  }

  for change in changes {
    (a, b) = (group(change.a.0, change.a.1), group(change.b.0, change.b.1))
    if change.cuts { network.cut_between(a, b) } else { network.heal_between(a, b) }
    for one in a.first..=a.last {
      for other in b.first..=b.last {
        pair = Pair(one, other)
        if change.cuts and links.has(pair) { cut.add(pair) } else { cut.swap_remove(pair) }
      }
    }

    expect Set.of(network.cut.keys()) == cut
  }
}
