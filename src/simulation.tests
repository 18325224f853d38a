import ./scenario { parse }

// Runs a scenario to its end, which it has to reach before its limit.
fn play(text: Str) -> Simulation {
  scenario = parse(text) catch e { panic("line {e.line}: {e.message}") }
  var simulation = Simulation.new(scenario)
  if not simulation.run(scenario) { panic("the run didn't settle") }
  simulation
}

const triangle = "servers 3\nlink 0 1 10ms\nlink 1 2 10ms\nlink 0 2 25ms\npatience 100ms\n"

test "the first message floods a triangle, and the second follows the tree" {
  simulation = play("{triangle}at 0s publish 0 100 times 2 every 1s")
  expect simulation.tree().branches == Set.of([Pair(0, 1), Pair(1, 2)])

  tallies = simulation.tallies.values()
  expect tallies.map(tally => tally.delays) == [[10ms, 20ms], [10ms, 20ms]]
  expect tallies.map(tally => (tally.bodies, tally.duplicates)) == [(4, 2), (2, 0)]
  expect tallies[1].flood_bodies == 4

  // Each body is confirmed, and on the spare link two announcements cross and are confirmed.
  expect tallies[1].wasted_bytes() == 6 * 16
}

test "a spare link is grafted in place of a server that has crashed" {
  simulation = play("{triangle}at 0s publish 0 100 times 3 every 1s\nat 500ms crash 1")
  expect simulation.tree()
    == Tree { is_running: [true, false, true], branches: Set.of([Pair(0, 2)]) }

  tallies = simulation.tallies.values()

  // The announcement takes 25ms. After 100ms of patience, the graft and its answer take 50ms.
  expect tallies[1].delays == [175ms] and tallies[2].delays == [25ms]

  // Both neighbors send one body to the dead server, and then give up on it.
  expect tallies[1].lost() == 2 and tallies[2].lost() == 0
}

test "a server that's down publishes nothing" {
  expect play("{triangle}at 0s crash 0..2\nat 1s publish {each("0", "any")} 100").tallies.is_empty()
}

test "a run that can't settle stops at its limit" {
  var simulation = Simulation.new(parse("{triangle}loss 100%"))
  simulation.apply(:publish(0, 100))
  expect not simulation.finish(5s)
  expect simulation.now == 5s
}

test "a body that's lost on a branch is sent again on it, and the tree stays as it was" {
  simulation = play("""
    {triangle}
    at 0s publish 0 100
    at 1s loss 100%
    at 1s publish 1 100
    at 1s loss 0%
    """)
  expect simulation.tree().branches == Set.of([Pair(0, 1), Pair(1, 2)])

  // The reminder leaves after 60ms, and then three packets take 10ms each.
  expect simulation.tallies.values()[1].delays == [90ms, 90ms]
}
