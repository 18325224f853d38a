// What each message is charged, and what holding it does and doesn't cost.
import ../simulation { only, packets_sent, play, triangle }

test "each packet is charged to its own message, even after later ones are published" {
  simulation = play("""
    servers 2
    link 0 1 10ms
    loss 100%
    at 0s publish 0 100
    at 0s loss 0%
    at 1ms publish 0 200
    """)

  // The first needs a reminder, a request and a second body, which is confirmed at 70ms. By then a
  // second reminder has left, at 60ms, and that's confirmed too.
  expect simulation.tallies.values().map(tally => (tally.bodies, tally.lost(), tally.signals))
    == [(2, 1, 5), (1, 0, 1)]
}

test "each name adds 8 bytes to every copy of a body, and none to a signal" {
  tallies = play("""
    {triangle}
    order causal
    at 0s publish 0 100
    at 0s publish 2 100
    at 1s publish 1 100
    at 2s publish 1 100
    """).tallies
    .values()
  expect tallies.map(tally => tally.body_bytes(3)) == [3 * 116, 3 * 116, 3 * 132, 3 * 124]
  expect tallies.all(tally => tally.signal_bytes() == tally.signals * 16)
}

test "a held message is passed on, isn't lost or wasted, and is delayed until its hand-over" {
  gap = """
    servers 3
    link 0 1 10ms
    link 1 2 10ms
    order causal
    at 0s loss 100%
    at 0s publish 0 100
    at 0s loss 0%
    at 0s publish 0 100
    """

  // The first is sent again after a reminder and a request.
  expect play(gap).tallies.values().map(tally => tally.delays) == [[60ms, 70ms], [60ms, 70ms]]

  // With no reminder, nobody asks for it.
  simulation = play("{gap}\nat 1ms crash 0")
  expect packets_sent(simulation) == [(1, 0), (2, 2)]
  stuck = simulation.tallies.values()[1]
  expect stuck.delays.is_empty() and stuck.lost() == 0 and stuck.wasted_bytes() == 2 * 16
  expect stuck.flood_bodies == 2
}

test "a held message that a trim has kept causes no packet that `order any` wouldn't" {
  gap = """
    servers 2
    link 0 1 10ms
    retry 100ms
    at 0s loss 100%
    at 0s publish 0 100
    at 0s loss 0%
    at 0s publish 0 100
    at 50ms trim 1
    at {each(60ms, 1s)} restart 1
    """
  var causal = play("{gap}\norder causal")
  expect packets_sent(causal) == packets_sent(play(gap))

  // It has been handed over since, so the next trim drops it.
  expect causal.apply(:trim(only(1))) == :trimmed(2, 0)
}
