// Models of causal order. A slow inbox gives its hand-overs, and `order any` gives its packets.
import ../simulation { Simulation, in_flight, next_due, packets_sent }
import ../runs/storms { Gap, Happening, busy_events, stormy }
import ../wire { MessageId }

// All that each message's publisher had handed over before it.
type Pasts = Map<MessageId, Set<MessageId>>

// The slow model of what a server hands over. It knows whole pasts, and nothing of names.
type PlainInbox { held: List<MessageId> = [], handed: Set<MessageId> = Set() }

fn PlainInbox.add(edit self, arrival: MessageId, pasts: Pasts) {
  @held.push(arrival)
  while @held.find_where(id => @handed.has_all(pasts[id])) is some(place) {
    @handed.add(@held.remove(place))
  }
}

// Gives each server's model the messages that have arrived since the last call, and compares them.
fn agrees(edit models: List<PlainInbox>, simulation: Simulation, pasts: Pasts) -> Bool {
  for id, edit model in models {
    inbox = simulation.servers[id].inbox
    unseen = inbox.held.size + inbox.handed.size - model.held.size - model.handed.size
    for arrival in inbox.journal.keys().last_items(unseen) { model.add(arrival, pasts) }
    if inbox.handed.map(message => message.id) != model.handed.keys() { return false }
  }

  true
}

test "through any faults, names and hand-overs are just what the messages' whole pasts call for" (
  seed: u8,
  history: List<(Gap, Happening)>,
  limit: Gap,
) {
  var simulation = stormy(seed, "order causal"), pasts: Pasts = Map()
  var models = List.filled(6, PlainInbox {})
  for (gap, event) in busy_events(history) {
    simulation.run_until(simulation.now + gap)
    expect agrees(edit models, simulation, pasts)
    if simulation.apply(event) is some(:published(id)) {
      past = models[id.origin].handed
      direct = past.keys().filter(earlier => not past.any(other => pasts[other].has(earlier)))
      expect simulation.servers[id.origin].inbox.journal[id].names()
        == direct.sorted_by(name => name.origin)
      pasts[id] = past
    }
  }

  _ = simulation.finish(limit * 2ms)
  expect agrees(edit models, simulation, pasts)

  // Each first copy has been delivered or is still held.
  for id, tally in simulation.tallies {
    holders = simulation.servers.count(server => server.inbox.held.has(id))
    expect tally.arrivals == tally.delays.size + holders and tally.lost() >= 0
  }
}

// Each packet on its way, without its body.
fn traffic(simulation: Simulation) -> List<Text> {
  in_flight(simulation).map(flight => {
    what = match flight.packet {
      :full(message) => "body {message.id.label()}"
      :signal(kind, id) => "{kind} {id.label()}"
    }

    "{flight.at} {flight.order}: {what} from {flight.from} to {flight.to}"
  })
}

test "the same packets go at the same times under either order" (
  seed: u8,
  history: List<(Gap, Happening)>,
  limit: Gap,
) {
  var plain = stormy(seed, "order any"), causal = stormy(seed, "order causal")
  for (gap, event) in busy_events(history) {
    time = plain.now + gap
    while next_due(plain) is some(next) and next <= time {
      plain.run_until(next)
      causal.run_until(next)
      expect traffic(plain) == traffic(causal)
    }

    plain.run_until(time)
    causal.run_until(time)

    // A trim's counts may differ, since it keeps held messages.
    effects = (plain.apply(event), causal.apply(event))
    expect event is :trim(_) or effects.0 == effects.1
    expect traffic(plain) == traffic(causal)
  }

  expect plain.finish(limit * 2ms) == causal.finish(limit * 2ms)
  expect plain.now == causal.now and packets_sent(plain) == packets_sent(causal)
}
