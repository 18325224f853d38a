// What happens when a run settles, or its time runs out.
import ../scenario { parse }
import ../simulation { Simulation, packets_sent, play, triangle }

test "a run that can't settle stops at its limit" {
  limit = each(5s, 5050ms)
  var simulation = Simulation.new(parse("{triangle}loss 100%"))
  simulation.apply(:publish(0, 100))
  expect not simulation.finish(limit)
  expect simulation.now == limit
}

test "packets still arrive once time is up, but set off no others" {
  scenario = parse("{triangle}settle {each(0s, 9999us)}\nat 0s publish 0 100")
  var simulation = Simulation.new(scenario)
  expect not simulation.run(scenario)
  expect simulation.tallies.values()[0].delays == [10ms, 25ms]
  expect packets_sent(simulation) == [(2, 0)]
}

test "a packet that arrives at the very limit is still passed on" {
  scenario = parse("{triangle}settle 10ms\nat 0s publish 0 100")
  var simulation = Simulation.new(scenario)
  expect not simulation.run(scenario)
  expect simulation.tallies.values()[0].delays == [10ms, 20ms]
}

test "a run that settles in time still answers the packets on their way" {
  // The announcement arrives at 1010ms, and the request that it sets off is lost.
  simulation = play("""
    servers 2
    link 0 1 10ms
    settle {each(0s, 60s)}
    at 0s restart 0
    at 1s publish 0 100
    at 1s crash 0
    """)
  expect packets_sent(simulation) == [(0, 2)] and simulation.now == 1020ms
}
