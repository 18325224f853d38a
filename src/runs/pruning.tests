// How a flood becomes a tree.
import ../simulation { play, triangle }
import ../topology { Pair }

test "the first message floods a triangle, and the second follows the tree" {
  simulation = play("{triangle}at 0s publish 0 100 times 2 every 1s")
  expect simulation.tree().branches == Set.of([Pair(0, 1), Pair(1, 2)])

  tallies = simulation.tallies.values()
  expect tallies.map(tally => tally.delays) == [[10ms, 20ms], [10ms, 20ms]]
  expect tallies.map(tally => (tally.bodies, tally.duplicates)) == [(4, 2), (2, 0)]
  expect tallies[1].flood_bodies == 4

  // Each body is confirmed, and on the spare link two announcements cross and are confirmed.
  expect tallies[1].wasted_bytes() == 6 * 16
}

test "a link is a branch if either end sends bodies on it, as long as it works" {
  // A restarted server's end is spare, and the other end hasn't been told.
  restarted = "servers 2\nlink 0 1\nat 0s restart {each(0, 1)}\n"
  expect play(restarted).tree().branches == Set.of([Pair(0, 1)])

  event = each("restart 0..1", "cut 0 1", "crash 0", "crash 1")
  expect play("{restarted}at 1s {event}").tree().branches.is_empty()
}

test "on a steady network, one flood leaves a spanning tree that sends each body once" (seed: u8) {
  simulation = play("""
    servers 40
    mesh 5
    jitter 3ms
    seed {seed}
    at 0s publish any 100
    at 2s publish any 100 times 10 every 5ms
    """)
  expect simulation.tree().describe() == "39 branches over 40 servers"
  for tally in simulation.tallies.values()[1..] {
    expect tally.bodies == 39 and tally.delays.size == 39
  }
}

test "on a lossy network, each body is still sent about once per server" {
  tallies = play("""
    servers 100
    mesh 6
    loss 5%
    seed {each(1..=3)}
    at 0s publish any 100 times 40 every 500ms
    """).tallies
    .values()[1..]
    .map(tally => (tally.bodies, tally.delays.size))
  expect tallies.all(((_, deliveries)) => deliveries == 99)
  expect tallies.sum(((bodies, _)) => bodies) < 39 * 99 * 115 / 100
}
