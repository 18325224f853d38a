// Slow models of when a run ends, and of what still arrives then.
import ../simulation { Milliseconds, Simulation, has_settled, in_flight, packets_sent, patience_of }
import ../runs/storms { Gap, Happening, busy_events, live_through, stormy }

// The slow model of how a run ends. It looks at the whole run once every `patience`.
fn finish_plainly(edit simulation: Simulation, limit: Duration) -> Bool {
  deadline = simulation.now + limit
  while not has_settled(simulation) and simulation.now < deadline {
    simulation.run_until(min(simulation.now + patience_of(simulation), deadline))
  }

  simulation.finish(0s)
}

test "through any faults, a run ends just when a look at all of it every `patience` would end it" (
  seed: u8,
  patience: Milliseconds,
  history: List<(Gap, Happening)>,
  limit: Gap,
) {
  links = each("latency 0s 5ms\njitter 20ms", "latency {patience}ms", "latency 0s")
  var simulation = stormy(seed, "patience {patience}ms", links)
  for (gap, event) in busy_events(history) {
    simulation.run_until(simulation.now + gap)
    simulation.apply(event)
  }

  var plain = copy simulation
  expect simulation.finish(limit * 5ms) == finish_plainly(edit plain, limit * 5ms)
  expect simulation.now == plain.now and packets_sent(simulation) == packets_sent(plain)
}

test "when time runs out, just the packets on their way arrive, and their bodies are handed over" (
  seed: u8,
  history: List<(Gap, Happening)>,
  limit: Gap,
) {
  var simulation = live_through(seed, history).0
  simulation.apply(:publish(none, 100))
  var at_limit = copy simulation
  if limit > 0 { at_limit.run_until(at_limit.now + limit * 1ms) }
  if has_settled(at_limit) { return }

  var end = at_limit.now
  var handed =
    at_limit.servers.map(server => Set.of(server.inbox.handed.map(message => message.id)))
  for flight in in_flight(at_limit) {
    end = max(end, flight.at)
    if flight.packet is :full(message) and at_limit.servers[flight.to].is_running() {
      handed[flight.to].add(message.id)
    }
  }

  _ = simulation.finish(limit * 1ms)
  expect packets_sent(simulation) == packets_sent(at_limit)
  expect simulation.now == end
  expect simulation.servers.map(server => Set.of(server.inbox.handed.map(message => message.id)))
    == handed
}
