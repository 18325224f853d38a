// Helpers for the tests of whole runs. The examples are in runs/, and the slow models in models/.
import ./scenario { parse }
import ./wire { Packet }

// Runs a scenario to its end, which it has to reach before its limit.
pub fn play(text: Str) -> Simulation {
  scenario = parse(text) catch e { panic("line {e.line}: {e.message}") }
  var simulation = Simulation.new(scenario)
  if not simulation.run(scenario) { panic("the run didn't settle") }
  simulation
}

pub const triangle = "servers 3\nlink 0 1 10ms\nlink 1 2 10ms\nlink 0 2 25ms\npatience 100ms\n"

// A short latency or wait.
pub type Milliseconds = Int where 1 <= it <= 50

// One of the first six servers.
pub type Id = Int where 0 <= it < 6

pub fn only(id: Id) -> Group { Group { first: id, last: id } }

pub fn packets_sent(simulation: Simulation) -> List<(Int, Int)> {
  simulation.tallies.values().map(tally => (tally.bodies, tally.signals))
}

// The rest let those tests see what a Simulation keeps private.

pub fn has_settled(simulation: Simulation) -> Bool { simulation.is_settled() }

pub fn patience_of(simulation: Simulation) -> Duration { simulation.patience }

// Returns when the next packet arrives or the next alarm rings.
pub fn next_due(simulation: Simulation) -> Duration? { simulation.agenda.peek()?.at }

// A packet on its way.
pub data Flight {
  at: Duration,
  order: Int,
  from: NodeId,
  to: NodeId,
  packet: Packet<Stamped<BodySize>>,
}

fn Pending.flight(self) -> Flight? {
  :packet(from, packet) = @input else return none
  Flight { at: @at, order: @order, from, to: @to, packet }
}

pub fn in_flight(simulation: Simulation) -> List<Flight> {
  simulation.agenda.unordered().filter_map(pending => pending.flight())
}

// Runs just the agenda's next item. Returns it if it's a packet.
pub fn run_next(edit simulation: Simulation) -> Flight? {
  pending = simulation.agenda.pop(is_sooner) else panic("the agenda has a next item")
  simulation.dispatch(pending)
  pending.flight()
}
