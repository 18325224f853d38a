// A slow model of the delays on a network with no faults.
import ../simulation { Id, Simulation, play }
import ../wire { NodeId }

// Returns how long the quickest path from a server takes to each of them.
fn quickest_paths(simulation: Simulation, origin: NodeId) -> List<Duration> {
  var best = List.filled(simulation.servers.size, 1h)
  best[origin] = 0s
  for _ in simulation.servers {
    for pair, latency in simulation.network.latencies {
      best[pair.low] = min(best[pair.low], best[pair.high] + latency)
      best[pair.high] = min(best[pair.high], best[pair.low] + latency)
    }
  }

  best
}

test "the flood and the tree that it leaves both take the quickest paths, even years into a run" (
  seed: u8,
  origin: Id,
) {
  simulation = play("servers 20\nmesh 4\nseed {seed}\nat 0s publish {origin} 100 times 2 every 50y")
  tallies = simulation.tallies.values()

  // Each of the 40 links carries the flood both ways, apart from the 19 that brought it first.
  expect tallies.map(tally => (tally.bodies, tally.duplicates)) == [(61, 42), (19, 0)]
  for tally in tallies {
    expect tally.delays == quickest_paths(simulation, origin).sorted()[1..]
    expect tally.flood_bodies == 61
  }
}
