// How messages still arrive, and the tree mends, after losses, cuts, crashes and restarts.
import ../simulation { Simulation, patience_of, play, triangle }
import ../topology { Pair }
import ../tree { Tree }

test "a body that's lost on a branch is sent again on it, and the tree stays as it was" {
  simulation = play("""
    {triangle}
    at 0s publish 0 100
    at 1s loss 100%
    at 1s publish 1 100
    at 1s loss 0%
    """)
  expect simulation.tree().branches == Set.of([Pair(0, 1), Pair(1, 2)])

  // The reminder leaves after 60ms, and then three packets take 10ms each.
  expect simulation.tallies.values()[1].delays == [90ms, 90ms]
}

test "a hub reminds every one of its many neighbors" {
  spokes = List.filled_by(5000, index => "link 0 {index + 1} 10ms").join("\n")
  simulation = play("servers 5001\n{spokes}\nloss 100%\nat 0s publish 0 100\nat 0s loss 0%")

  // The reminders leave after 30ms, and then three packets take 10ms each.
  tally = simulation.tallies.values()[0]
  expect tally.delays == List.filled(5000, 60ms) and tally.lost() == 5000
}

test "a spare link is grafted in place of a server that has crashed" {
  simulation = play("{triangle}at 0s publish 0 100 times 3 every 1s\nat 500ms crash 1")
  expect simulation.tree()
    == Tree { is_running: [true, false, true], branches: Set.of([Pair(0, 2)]) }

  tallies = simulation.tallies.values()

  // The announcement takes 25ms. After 100ms of patience, the graft and its answer take 50ms.
  expect tallies[1].delays == [175ms] and tallies[2].delays == [25ms]

  // Both neighbors send one body to the dead server, and then give up on it.
  expect tallies[1].lost() == 2 and tallies[2].lost() == 0
}

test "a dead server gets no bodies, even while it's being asked for a message that only it has" {
  // The restart makes server 0's links spare, so its last message is only announced.
  simulation = play("""
    {triangle}
    at 0s restart 0
    at 1s publish 0 100
    at 1s crash 0
    at 2s publish 1 100 times 10 every 1s
    """)

  // Both neighbors send one body to the dead server, and then give up on it.
  expect simulation.tallies.values()[1..].map(tally => tally.lost())
    == [2, 0, 0, 0, 0, 0, 0, 0, 0, 0]
}

test "a body that outlives its publisher is still spread" {
  simulation = play(
    "servers 3\nlink 0 1\nlink 1 2\nat 0s publish 0 100\nat 0s crash 0\nat 0s loss 50%\nseed {each(1..9)}"
  )
  expect simulation.servers[2].inbox.handed.size == 1
}

test "a packet that's on its way survives a cut, or its sender's crash" {
  simulation =
    play("servers 2\nlink 0 1 10ms\nat 0s publish 0 100\nat 5ms {each("cut 0 1", "crash 0")}")
  expect simulation.tallies.values()[0].delays == [10ms]
}

test "when every server has restarted, the next message grafts the whole tree" {
  simulation = play("""
    servers 30
    mesh 4
    at 0s publish 0 100
    at 1s restart 0..29
    at 5s publish 0 100 times 2 every 20s
    """)
  expect simulation.tree().describe() == "29 branches over 30 servers"

  tallies = simulation.tallies.values()
  expect tallies[1].delays.all(delay => delay > patience_of(simulation))
  expect tallies[2].bodies == 29 and tallies[2].delays.all(delay => delay < patience_of(simulation))
}

// Server 1 misses a burst of messages, and the publisher restarts before it can catch up.
fn play_backlog(count: Int) -> Simulation {
  play("""
    servers 2
    link 0 1 10ms
    at 0s crash 1
    at 1s publish 0 100 times {count} every 100us
    at 2s restart 0..1
    """)
}

test "a restarted server passes on its whole journal in one go, however long it is" {
  count = each(1, 150, 3000)
  simulation = play_backlog(count)
  expect simulation.servers[1].inbox.handed.size == count

  // It all comes at once. Each end waits 300ms, and the three packets take 10ms each.
  for _, tally in simulation.tallies { expect tally.delays == [2630ms - tally.published_at] }
}
