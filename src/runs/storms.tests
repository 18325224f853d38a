// Random runs of six servers, for the tests of faults and for the slow models.
import ../scenario { BodySize, Event, parse }
import ../simulation { Id, Simulation, only }
import ../topology { Group }

// Short gaps, so that publishers and faults overlap.
pub type Gap = Int where 0 <= it <= 300
type Loss = Int where 0 <= it <= 100

// Any two ids are the ends of a range.
type Servers = one(Id) | range(Id, Id)

pub type Happening =
  | publish(Id)
  | crash(Servers)
  | restart(Servers)
  | trim(Id, Id)  // Always a range, so that many trims find something to drop.
  | cut(Servers, Servers)
  | heal(Servers, Servers)
  | loss(Loss)

fn span(a: Id, b: Id) -> Group { Group { first: min(a, b), last: max(a, b) } }

fn Servers.group(self) -> Group {
  match self {
    :one(id) => only(id)
    :range(a, b) => span(a, b)
  }
}

pub fn Happening.event(self, size: BodySize) -> Event {
  match self {
    :publish(id) => :publish(id, size)
    :crash(servers) => :crash(servers.group())
    :restart(servers) => :restart(servers.group())
    :trim(a, b) => :trim(span(a, b))
    :cut(a, b) => :cut(a.group(), b.group())
    :heal(a, b) => :heal(a.group(), b.group())
    :loss(percent) => :loss(F64(percent))
  }
}

// Starts six servers on a lossy mesh. By default its packets also overtake each other.
pub fn stormy(seed: u8, settings: Str = "", links: Str = "jitter 20ms") -> Simulation {
  text = "servers 6\nmesh 3\nloss 20%\nseed {seed}\n{links}\n{settings}"
  Simulation.new(parse(text) catch e { panic("{e.message}") })
}

// Returns the run so far, and the size of each message that was published in it.
pub fn live_through(seed: u8, history: [(Gap, Happening)]) -> (Simulation, List<BodySize>) {
  var simulation = stormy(seed), published = List<BodySize>()
  for index, (gap, happening) in history {
    simulation.run_until(simulation.now + gap * 1ms)
    if simulation.apply(happening.event(u32(index))) is some(:published(_)) {
      published.push(u32(index))
    }
  }

  simulation.apply(:loss(30.0))
  (simulation, published)
}

// Each happening comes with a message, so that many are on their way at once.
pub fn busy_events(history: [(Gap, Happening)]) -> List<(Duration, Event)> {
  var events = List<(Duration, Event)>()
  for (gap, happening) in history {
    events.push((gap * 200us, Event.publish(none, 1)))
    events.push((0s, happening.event(1)))
  }

  events
}
