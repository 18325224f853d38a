// A slow model of what a trim drops.
import ../scenario { BodySize }
import ../server { Server }
import ../simulation { Simulation, next_due, run_next }
import ../runs/storms { Gap, Happening, busy_events, stormy }
import ../wire { MessageId, NodeId }

// The slow model of what a server may drop. It watches the packets, and knows nothing of links.
type PlainTrim {
  shown: Set<(NodeId, MessageId)> = Set(),  // By each neighbor, since the server last started.
  retired: Set<MessageId> = Set(),          // A trim has found that every neighbor had shown these.
}

// Runs until this time, and tells each server's model what its neighbors show it.
fn watch_until(edit simulation: Simulation, time: Duration, edit models: List<PlainTrim>) {
  while next_due(simulation) is some(next) and next <= time {
    flight = run_next(edit simulation) else continue
    match flight.packet {
      :full(message) => models[flight.to].shown.add((flight.from, message.id))
      :signal(:announce | :confirm | :prune, id) => models[flight.to].shown.add((flight.from, id))
      :signal(:graft, _) => {}
    }
  }

  simulation.run_until(time)
}

// Returns what a trim should leave in a running server's journal.
fn PlainTrim.trim(edit self, server: Server<BodySize>) -> List<MessageId> {
  ids = server.inbox.journal.keys()
  for id in ids {
    if server.neighbors.all(peer => @shown.has((peer, id))) { @retired.add(id) }
  }

  ids.filter(id => not (@retired.has(id) and server.inbox.handed.any(message => message.id == id)))
}

fn journals(simulation: Simulation) -> List<List<MessageId>> {
  simulation.servers.map(server => server.inbox.journal.keys())
}

test "through any faults, a trim drops just what's been handed over, and shown by every neighbor" (
  seed: u8,
  is_causal: Bool,
  history: List<(Gap, Happening)>,
) {
  var simulation = stormy(seed, if is_causal { "order causal" } else { "order any" })
  var models = List.filled(6, PlainTrim {})
  for (gap, event) in busy_events(history) {
    watch_until(edit simulation, simulation.now + gap, edit models)
    if event is :restart(restarted) {
      for id in restarted.first..=restarted.last { models[id].shown.clear() }
    }

    :trim(group) = event else {
      simulation.apply(event)
      continue
    }

    var expected = journals(simulation), dropped = 0, kept = 0
    for id in group.first..=group.last {
      if not simulation.servers[id].is_running() { continue }
      left = models[id].trim(simulation.servers[id])
      dropped += expected[id].size - left.size
      kept += left.size
      expected[id] = left
    }

    expect simulation.apply(event) == :trimmed(dropped, kept)
    expect journals(simulation) == expected
  }
}
