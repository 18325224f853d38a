// What comes first when a packet and an alarm are due at the same instant.
import ../simulation { Id, Milliseconds, play }
import ../topology { Pair }

test "with `retry` at a round trip, a broken branch mends as it does with time to spare" (
  seed: u8,
  latency: Milliseconds,
  broken: Id,
) {
  ring = """
    servers 7
    mesh 2
    seed {seed}
    latency {latency}ms
    at 0s publish any 100
    at 5s cut {broken} {broken + 1}
    at 10s publish any 100 times 3 every 10s
    """
  simulation = play("{ring}\nretry {latency * 2}ms")
  expect simulation.tree().describe() == "6 branches over 7 servers"
  expect simulation.tallies.values()[2..].map(tally => tally.bodies) == [6, 6]
}

test "an answer at the very end of a wait that has grown is in time" {
  // The first ten requests are lost. The eleventh leaves at 1410ms, and its wait is a round trip.
  simulation = play("""
    servers 2
    link 0 1 10ms
    retry 10ms
    patience 300ms
    at 0s restart 0..1
    at 1s publish 0 100
    at 1s loss 100%
    at 1405ms loss 0%
    """)
  tally = simulation.tallies.values()[0]
  expect tally.delays == [430ms] and tally.bodies == 1
}

test "a packet that was just sent over a link with no latency comes before the next alarm" {
  // Both bodies are lost, and both reminders are due at once. The first brings server 1 the body,
  // which goes all the way round before the second can ring.
  simulation = play("""
    servers 3
    mesh 2
    latency 0s
    loss 100%
    at 0s publish 0 100
    at 0s loss 0%
    """)
  expect simulation.tree().branches == Set.of([Pair(0, 1), Pair(1, 2)])
  expect simulation.tallies.values()[0].duplicates == 1
}
