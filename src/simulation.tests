import ./runs/storms { Gap, Happening, busy_events, live_through, stormy }
import ./scenario { parse }
import ./topology { Group }

// Runs a scenario to its end, which it has to reach before its limit.
pub fn play(text: Str) -> Simulation {
  scenario = parse(text) catch e { panic("line {e.line}: {e.message}") }
  var simulation = Simulation.new(scenario)
  if not simulation.run(scenario) { panic("the run didn't settle") }
  simulation
}

pub const triangle = "servers 3\nlink 0 1 10ms\nlink 1 2 10ms\nlink 0 2 25ms\npatience 100ms\n"

// A short latency or wait.
pub type Milliseconds = Int where 1 <= it <= 50

// Returns how long the quickest path from a server takes to each of them.
fn quickest_paths(simulation: Simulation, origin: NodeId) -> List<Duration> {
  var best = List.filled(simulation.servers.size, 1h)
  best[origin] = 0s
  for _ in simulation.servers {
    for pair, latency in simulation.network.latencies {
      best[pair.low] = min(best[pair.low], best[pair.high] + latency)
      best[pair.high] = min(best[pair.high], best[pair.low] + latency)
    }
  }

  best
}

test "the flood and the tree that it leaves both take the quickest paths, even years into a run" (
  seed: u8,
  origin: Id,
) {
  simulation = play("servers 20\nmesh 4\nseed {seed}\nat 0s publish {origin} 100 times 2 every 50y")
  tallies = simulation.tallies.values()

  // Each of the 40 links carries the flood both ways, apart from the 19 that brought it first.
  expect tallies.map(tally => (tally.bodies, tally.duplicates)) == [(61, 42), (19, 0)]
  for tally in tallies {
    expect tally.delays == quickest_paths(simulation, origin).sorted()[1..]
    expect tally.flood_bodies == 61
  }
}

// One of the first six servers.
pub type Id = Int where 0 <= it < 6

pub fn only(id: Id) -> Group { Group { first: id, last: id } }

pub fn packets_sent(simulation: Simulation) -> List<(Int, Int)> {
  simulation.tallies.values().map(tally => (tally.bodies, tally.signals))
}

test "when time runs out, just the packets on their way arrive, and their bodies are handed over" (
  seed: u8,
  history: List<(Gap, Happening)>,
  limit: Gap,
) {
  var simulation = live_through(seed, history).0
  simulation.apply(:publish(none, 100))
  var at_limit = copy simulation
  if limit > 0 { at_limit.run_until(at_limit.now + limit * 1ms) }
  if at_limit.is_settled() { return }

  var end = at_limit.now
  var handed =
    at_limit.servers.map(server => Set.of(server.inbox.handed.map(message => message.id)))
  for pending in at_limit.agenda.unordered() {
    :packet(_, packet) = pending.input else continue
    end = max(end, pending.at)
    if packet is :full(message) and at_limit.servers[pending.to].is_running() {
      handed[pending.to].add(message.id)
    }
  }

  _ = simulation.finish(limit * 1ms)
  expect packets_sent(simulation) == packets_sent(at_limit)
  expect simulation.now == end
  expect simulation.servers.map(server => Set.of(server.inbox.handed.map(message => message.id)))
    == handed
}

// The slow model of how a run ends. It looks at the whole run once every `patience`.
fn finish_plainly(edit simulation: Simulation, limit: Duration) -> Bool {
  deadline = simulation.now + limit
  while not simulation.is_settled() and simulation.now < deadline {
    simulation.run_until(min(simulation.now + simulation.patience, deadline))
  }

  simulation.finish(0s)
}

test "through any faults, a run ends just when a look at all of it every `patience` would end it" (
  seed: u8,
  patience: Milliseconds,
  history: List<(Gap, Happening)>,
  limit: Gap,
) {
  links = each("latency 0s 5ms\njitter 20ms", "latency {patience}ms", "latency 0s")
  var simulation = stormy(seed, "patience {patience}ms", links)
  for (gap, event) in busy_events(history) {
    simulation.run_until(simulation.now + gap)
    simulation.apply(event)
  }

  var plain = copy simulation
  expect simulation.finish(limit * 5ms) == finish_plainly(edit plain, limit * 5ms)
  expect simulation.now == plain.now and packets_sent(simulation) == packets_sent(plain)
}

// All that each message's publisher had handed over before it.
type Pasts = Map<MessageId, Set<MessageId>>

// The slow model of what a server hands over. It knows whole pasts, and nothing of names.
type PlainInbox { held: List<MessageId> = [], handed: Set<MessageId> = Set() }

fn PlainInbox.add(edit self, arrival: MessageId, pasts: Pasts) {
  @held.push(arrival)
  while @held.find_where(id => @handed.has_all(pasts[id])) is some(place) {
    @handed.add(@held.remove(place))
  }
}

// Gives each server's model the messages that have arrived since the last call, and compares them.
fn agrees(edit models: List<PlainInbox>, simulation: Simulation, pasts: Pasts) -> Bool {
  for id, edit model in models {
    inbox = simulation.servers[id].inbox
    unseen = inbox.held.size + inbox.handed.size - model.held.size - model.handed.size
    for arrival in inbox.journal.keys().last_items(unseen) { model.add(arrival, pasts) }
    if inbox.handed.map(message => message.id) != model.handed.keys() { return false }
  }

  true
}

test "through any faults, names and hand-overs are just what the messages' whole pasts call for" (
  seed: u8,
  history: List<(Gap, Happening)>,
  limit: Gap,
) {
  var simulation = stormy(seed, "order causal"), pasts: Pasts = Map()
  var models = List.filled(6, PlainInbox {})
  for (gap, event) in busy_events(history) {
    simulation.run_until(simulation.now + gap)
    expect agrees(edit models, simulation, pasts)
    if simulation.apply(event) is some(:published(id)) {
      past = models[id.origin].handed
      direct = past.keys().filter(earlier => not past.any(other => pasts[other].has(earlier)))
      expect simulation.servers[id.origin].inbox.journal[id].names()
        == direct.sorted_by(name => name.origin)
      pasts[id] = past
    }
  }

  _ = simulation.finish(limit * 2ms)
  expect agrees(edit models, simulation, pasts)

  // Each first copy has been delivered or is still held.
  for id, tally in simulation.tallies {
    holders = simulation.servers.count(server => server.inbox.held.has(id))
    expect tally.arrivals == tally.delays.size + holders and tally.lost() >= 0
  }
}

// Each packet on its way, without its body.
fn in_flight(simulation: Simulation) -> List<Text> {
  simulation.agenda.unordered().filter_map(pending => {
    (from, what) = match pending.input {
      :packet(sender, :full(message)) => (sender, "body {message.id.label()}")
      :packet(sender, :signal(kind, id)) => (sender, "{kind} {id.label()}")
      else => return none
    }

    "{pending.at} {pending.order}: {what} from {from} to {pending.to}"
  })
}

test "the same packets go at the same times under either order" (
  seed: u8,
  history: List<(Gap, Happening)>,
  limit: Gap,
) {
  var plain = stormy(seed, "order any"), causal = stormy(seed, "order causal")
  for (gap, event) in busy_events(history) {
    time = plain.now + gap
    while plain.agenda.peek()?.at is some(next) and next <= time {
      plain.run_until(next)
      causal.run_until(next)
      expect in_flight(plain) == in_flight(causal)
    }

    plain.run_until(time)
    causal.run_until(time)

    // A trim's counts may differ, since it keeps held messages.
    effects = (plain.apply(event), causal.apply(event))
    expect event is :trim(_) or effects.0 == effects.1
    expect in_flight(plain) == in_flight(causal)
  }

  expect plain.finish(limit * 2ms) == causal.finish(limit * 2ms)
  expect plain.now == causal.now and packets_sent(plain) == packets_sent(causal)
}

// The slow model of what a server may drop. It watches the packets, and knows nothing of links.
type PlainTrim {
  shown: Set<(NodeId, MessageId)> = Set(),  // By each neighbor, since the server last started.
  retired: Set<MessageId> = Set(),          // A trim has found that every neighbor had shown these.
}

// Runs until this time, and tells each server's model what its neighbors show it.
fn watch_until(edit simulation: Simulation, time: Duration, edit models: List<PlainTrim>) {
  while simulation.agenda.peek()?.at is some(next) and next <= time {
    pending = simulation.agenda.pop(is_sooner) else panic("the agenda has a next item")
    match pending.input {
      :packet(from, :full(message)) => models[pending.to].shown.add((from, message.id))
      :packet(from, :signal(:announce | :confirm | :prune, id)) =>
        models[pending.to].shown.add((from, id))
      else => {}
    }

    simulation.dispatch(pending)
  }

  simulation.run_until(time)
}

// Returns what a trim should leave in a running server's journal.
fn PlainTrim.trim(edit self, server: Server<BodySize>) -> List<MessageId> {
  ids = server.inbox.journal.keys()
  for id in ids {
    if server.neighbors.all(peer => @shown.has((peer, id))) { @retired.add(id) }
  }

  ids.filter(id => not (@retired.has(id) and server.inbox.handed.any(message => message.id == id)))
}

fn journals(simulation: Simulation) -> List<List<MessageId>> {
  simulation.servers.map(server => server.inbox.journal.keys())
}

test "through any faults, a trim drops just what's been handed over, and shown by every neighbor" (
  seed: u8,
  is_causal: Bool,
  history: List<(Gap, Happening)>,
) {
  var simulation = stormy(seed, if is_causal { "order causal" } else { "order any" })
  var models = List.filled(6, PlainTrim {})
  for (gap, event) in busy_events(history) {
    watch_until(edit simulation, simulation.now + gap, edit models)
    if event is :restart(restarted) {
      for id in restarted.first..=restarted.last { models[id].shown.clear() }
    }

    :trim(group) = event else {
      simulation.apply(event)
      continue
    }

    var expected = journals(simulation), dropped = 0, kept = 0
    for id in group.first..=group.last {
      if not simulation.servers[id].is_running() { continue }
      left = models[id].trim(simulation.servers[id])
      dropped += expected[id].size - left.size
      kept += left.size
      expected[id] = left
    }

    expect simulation.apply(event) == :trimmed(dropped, kept)
    expect journals(simulation) == expected
  }
}

pub fn patience_of(simulation: Simulation) -> Duration { simulation.patience }

// Returns when the next packet arrives or the next alarm rings.
pub fn next_due(simulation: Simulation) -> Duration? { simulation.agenda.peek()?.at }
