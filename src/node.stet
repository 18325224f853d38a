// The rules that each node follows. A node has no clock, disk or socket: its host tells it what
// happened, and carries out the Step that it returns.
import ./search { Search }
import ./wire { Message, MessageId, NodeId, Packet, Signal }

// A branch carries whole messages, and a spare link only their numbers. Each end decides for
// itself.
pub type Role = branch | spare

pub type Interval = Duration where it > 0s

pub data Timing {
  patience: Interval,  // How long the tree gets to bring a message that has been announced.
  retry: Interval,     // How long a neighbor gets to answer. It should exceed a round trip.
}

pub type Task = ask(MessageId)

// The host calls `wake` with the task at that time. It needn't cancel one that's no longer needed.
pub data Alarm { at: Duration, task: Task }

pub data Send<Body> { to: NodeId, packet: Packet<Body> }

pub data Step<Body> {
  delivery: Message<Body>? = none,  // This is for the application.
  sends: List<Send<Body>> = [],
  alarms: List<Alarm> = [],
}

pub type Node<Body> {
  pub readonly id: NodeId,
  pub readonly held: Map<MessageId, Body>,
  pub readonly links: Map<NodeId, Role>,
  pub readonly searches: Map<MessageId, Search>,
  timing: Timing,
  published: Int,
}

// Every link starts as a branch, so the first message is a flood.
pub fn Node.new<Body>(id: NodeId, neighbors: [NodeId], timing: Timing) -> Node<Body> {
  links = Map.of(neighbors, peer => (peer, Role.branch))
  Node { id, held: Map(), links, searches: Map(), timing, published: 0 }
}

pub fn Node.publish<Body: Copy + Owned>(edit self, take body: Body) -> Step<Body> {
  @published += 1
  @accept(Message { id: MessageId { origin: @id, number: @published }, body }, none)
}

pub fn Node.receive<Body: Copy + Owned>(
  edit self,
  from: NodeId,
  packet: Packet<Body>,
  now: Duration,
) -> Step<Body> {
  require @links.has(from)

  match packet {
    :full(message) if @held.has(message.id) => {
      @links[from] = :spare
      Step { sends: [signal(from, :prune, message.id)] }
    }
    :full(message) => {
      @links[from] = :branch
      @accept(message, from)
    }
    :signal(:prune, _) => {
      @links[from] = :spare
      Step {}
    }
    :signal(:announce, id) => @hear_of(id, from, now)
    :signal(:graft, id) => {
      @links[from] = :branch
      body = @held.get(id) else return Step {}
      Step { sends: [Send { to: from, packet: :full(Message { id, body }) }] }
    }
  }
}

pub fn Node.wake<Body>(edit self, task: Task, now: Duration) -> Step<Body> {
  match task {
    :ask(id) => @ask_next(id, now)
  }
}

fn Node.hear_of<Body>(edit self, id: MessageId, announcer: NodeId, now: Duration) -> Step<Body> {
  if @held.has(id) { return Step {} }
  if edit @searches.get(id) is some(search) {
    search.join(announcer)
    return Step {}
  }

  due = now + @timing.patience
  @searches[id] = Search.new(announcer, due)
  Step { alarms: [Alarm { at: due, task: :ask(id) }] }
}

// The message hasn't come in time, so this promotes the link to the next announcer, and asks it.
fn Node.ask_next<Body>(edit self, id: MessageId, now: Duration) -> Step<Body> {
  edit search = @searches.get(id) else return Step {}
  if now < search.due { return Step {} }
  announcer = search.take_turn()
  due = now + @timing.retry
  search.due = due
  @links[announcer] = :branch
  Step { sends: [signal(announcer, :graft, id)], alarms: [Alarm { at: due, task: :ask(id) }] }
}

// Keeps a new message, and passes it on to every neighbor but the one that it came from.
fn Node.accept<Body: Copy + Owned>(edit self, message: Message<Body>, from: NodeId?) -> Step<Body> {
  @held[message.id] = message.body
  @searches.swap_remove(message.id)
  var sends = List<Send<Body>>()
  for peer, role in @links {
    if peer == from { continue }
    sends.push(match role {
      :branch => Send { to: peer, packet: :full(message) }
      :spare => signal(peer, :announce, message.id)
    })
  }

  Step { delivery: message, sends }
}

fn signal<Body>(to: NodeId, kind: Signal, id: MessageId) -> Send<Body> {
  Send { to, packet: :signal(kind, id) }
}
