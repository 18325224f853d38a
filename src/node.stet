// The rules that each node follows. A node has no clock, disk or socket: its host tells it what
// happened, and carries out the Step that it returns.
import ./wire { Message, MessageId, NodeId, Packet, Signal }

// A branch carries whole messages, and a spare link only their numbers. Each end decides for
// itself.
pub type Role = branch | spare

pub data Send<Body> { to: NodeId, packet: Packet<Body> }

pub data Step<Body> {
  delivery: Message<Body>? = none,  // This is for the application.
  sends: List<Send<Body>> = [],
}

pub type Node<Body> {
  pub readonly id: NodeId,
  pub readonly held: Map<MessageId, Body>,
  pub readonly links: Map<NodeId, Role>,
  published: Int,
}

// Every link starts as a branch, so the first message is a flood.
pub fn Node.new<Body>(id: NodeId, neighbors: [NodeId]) -> Node<Body> {
  Node { id, held: Map(), links: Map.of(neighbors, peer => (peer, Role.branch)), published: 0 }
}

pub fn Node.publish<Body: Copy + Owned>(edit self, take body: Body) -> Step<Body> {
  @published += 1
  @accept(Message { id: MessageId { origin: @id, number: @published }, body }, none)
}

pub fn Node.receive<Body: Copy + Owned>(
  edit self,
  from: NodeId,
  packet: Packet<Body>,
) -> Step<Body> {
  require @links.has(from)

  match packet {
    :full(message) if @held.has(message.id) => {
      @links[from] = :spare
      Step { sends: [signal(from, :prune, message.id)] }
    }
    :full(message) => {
      @links[from] = :branch
      @accept(message, from)
    }
    :signal(:prune, _) => {
      @links[from] = :spare
      Step {}
    }
    :signal(:announce, _) => Step {}
  }
}

// Keeps a new message, and passes it on to every neighbor but the one that it came from.
fn Node.accept<Body: Copy + Owned>(edit self, message: Message<Body>, from: NodeId?) -> Step<Body> {
  @held[message.id] = message.body
  var sends = List<Send<Body>>()
  for peer, role in @links {
    if peer == from { continue }
    sends.push(match role {
      :branch => Send { to: peer, packet: :full(message) }
      :spare => signal(peer, :announce, message.id)
    })
  }

  Step { delivery: message, sends }
}

fn signal<Body>(to: NodeId, kind: Signal, id: MessageId) -> Send<Body> {
  Send { to, packet: :signal(kind, id) }
}
