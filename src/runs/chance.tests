// What the seed decides: jitter, loss and who publishes.
import ../simulation { play, triangle }
import ../wire { NodeId }

// Returns the delay of each of 200 messages over one link.
fn delays_with(settings: Str) -> List<Duration> {
  simulation = play("servers 2\nlink 0 1 10ms\nat 0s publish 0 100 times 200 every 1s\n{settings}")
  simulation.tallies.values().flat_map(tally => copy tally.delays)
}

test "the scenario's jitter is added to each packet's delay" {
  expect delays_with("") == List.filled(200, 10ms)

  delays = delays_with("jitter 5ms")
  expect delays.all(delay => 10ms <= delay <= 15ms)
  expect delays.any(delay => delay < 11ms) and delays.any(delay => delay > 14ms)
}

test "the scenario's loss holds up that share of the messages" {
  expect 35 < delays_with(each("loss 25%", "at 0s loss 25%")).count(delay => delay > 10ms) < 65
}

test "the seed decides each packet's fate" {
  setting = each("jitter 5ms", "loss 25%")
  expect delays_with("{setting}\nseed 2") == delays_with("{setting}\nseed 2")
  expect delays_with("{setting}\nseed 2") != delays_with("{setting}\nseed 3")
}

fn publishers_with(seed: Int) -> List<NodeId> {
  simulation = play("servers 4\nseed {seed}\nat 0s crash 1\nat 0s publish any 1 times 30 every 1s")
  simulation.tallies.keys().map(id => id.origin)
}

test "`any` is a running server that the seed chooses" {
  expect publishers_with(1).size == 30 and Set.of(publishers_with(1)) == Set.of([0, 2, 3])
  expect publishers_with(1) != publishers_with(2)
}

test "`any` chooses among the servers that are running at that moment" {
  simulation = play("""
    servers 2
    at 0s publish any 1 times 80 every 1s
    at 19.5s crash 0
    at 39.5s crash 1
    at 39.5s restart 0
    at 59.5s restart 1
    """)
  expect simulation.tallies.keys().map(id => id.origin).chunks(20).map(ids => Set.of(ids))
    == [Set.of([0, 1]), Set.of([1]), Set.of([0]), Set.of([0, 1])]
}

test "a server that's down publishes nothing" {
  expect play("{triangle}at 0s crash 0..2\nat 1s publish {each("0", "any")} 100").tallies.is_empty()
}
