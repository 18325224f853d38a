// A simulated machine: a node, the disk that outlasts it, and the application that it serves.
import ./backlog { Backlog, tracks }
import ./inbox {
  Inbox, Order, covers, goes_next, has_right_names, is_ready, only_drops, right_names_cover,
  saving_keeps_journal, still_covers,
}
import ./link { Timing }
import ./node { Alarm, Node, Step, Task, believes, is_honest, needs, shows, starts_over }
import ./wire { Message, MessageId, NodeId, Packet, Stamped }

pub type Input<Body> = publish(Body) | packet(NodeId, Packet<Stamped<Body>>) | alarm(Task)

pub type Server<Body> {
  pub readonly id: NodeId,
  pub readonly neighbors: List<NodeId>,
  pub readonly node: Node<Stamped<Body>>?,  // This is none while the server is down.
  pub readonly inbox: Inbox<Body>,
  pub readonly backlog: Backlog,
  timing: Timing,
  // These two spare a restart from going through all that has ever been retired.
  // The last node's copy of the inbox's, while the server is down.
  retired: Set<MessageId> = Set(),
  last_retired: Int = 0,  // The highest of the server's own numbers that's retired.
}
  // A running node has just what's in the journal and isn't retired, with the very same bodies.
  claim if @node is some(node) {
    every id: MessageId {
      node.bodies.has(id) == (@inbox.journal.has(id) and not @inbox.retired.has(id))
    }
  }

  claim if @node is some(node) {
    every id: MessageId { node.retired.has(id) == @inbox.retired.has(id) }
  }

  claim if @node is none {
    every id: MessageId { @retired.has(id) == @inbox.retired.has(id) }
  }

  claim every id in @inbox.retired { id.origin != @id or id.number <= @last_retired }
  claim if @node is some(node) {
    every id, body in node.bodies { identical(@inbox.journal[id], body) }
  }

  // No message stays held once all that it names has been handed over.
  claim every id in @inbox.held { not is_ready(@inbox, @inbox.saved[id]) }
  claim tracks(@backlog, @inbox, [])

  // It never holds its own messages, and with `order causal` their names lead to all that they
  // follow.
  claim every id in @inbox.held { id.origin != @id }
  claim every at, message in @inbox.handed {
    if @inbox.order is :causal and message.id.origin == @id { covers(@inbox, at) }
  }

  // A running node has the server's own name and timing, and a link to each of its neighbors.
  claim if @node is some(node) {
    node.id == @id
      and node.timing == @timing
      and every peer: NodeId { node.links.has(peer) == @neighbors.has(peer) }
  }

  // Nothing but a trim takes a message out of the journal, and nothing changes one.
  claim every method {
    every id, body in old @inbox.saved { has_saved(self, id, body) }
  }

  claim every method except [trim] {
    every id, body in old @inbox.journal {
      @inbox.journal.has(id) and identical(@inbox.journal[id], body)
    }
  }

  claim every method except [trim] { identical(@inbox.retired, old @inbox.retired) }

  // A crash or a restart leaves the inbox and its backlog just as they were.
  claim every method except [handle, trim] {
    identical(@inbox, old @inbox) and identical(@backlog, old @backlog)
  }
  claim every method { @inbox.order == old @inbox.order }

  // The record of hand-overs is never cut short or rewritten.
  claim every method {
    (old @inbox.handed).size <= @inbox.handed.size
      and identical(@inbox.handed[..(old @inbox.handed).size], (old @inbox.handed)[..])
  }

pub fn Server.new<Body: Copy + Owned>(
  id: NodeId,
  neighbors: [NodeId],
  timing: Timing,
  order: Order,
) -> Server<Body> {
  claim trusts_nobody(result) and result.inbox.order == order and result.inbox.saved.is_empty()
  claim every alarm: Alarm { not waits_for(result, alarm) }

  node: Node<Stamped<Body>> = Node.new(id, neighbors, timing)
  Server {
    id,
    neighbors: copy neighbors,
    node,
    inbox: Inbox.new(order),
    backlog: Backlog.new(),
    timing,
  }
}

pub fn Server.is_running<Body>(self) -> Bool { @node is not none }

// Returns what's left for the network and the clock to do, or none if the server is down.
pub fn Server.handle<Body: Copy + Owned>(
  edit self,
  input: Input<Body>,
  now: Duration,
) -> Step<Stamped<Body>>? {
  proved require if input is :packet(_, :full(message)) and message.id.origin == @id {
    @inbox.saved.has(message.id)
  }

  // A running server saves every body that's new to it. Unless it has to wait, that's handed over
  // at once, and so is all that the server publishes. Only held messages come after it.
  claim if (old @node) is not none and input is :packet(_, :full(message)) {
    (old @inbox.saved).has(message.id)
      or (identical(@inbox.saved[message.id], message.body)
        and if is_ready(old @inbox, message.body) { goes_next(old @inbox, @inbox, message) })
  }

  claim if (old @node) is not none and input is :publish(body) {
    result?.delivery is some(message)
      and identical(message.body.content, body)
      and has_right_names(old @inbox, message.body)
      and goes_next(old @inbox, @inbox, message)
  }

  // It saves nothing else, and only sends bodies just as they were saved.
  claim every id, body in @inbox.saved {
    (old @inbox.saved).has(id) or brings(input, @id, id, body)
  }

  // It only comes to believe what a packet shows, and only shows what it has saved.
  claim every peer: NodeId, id: MessageId {
    not trusts(self, peer, id)
      or trusts(old self, peer, id)
      or (input is :packet(from, packet) and from == peer and shows(packet, id))
  }

  claim if result is some(step) { shows_only_saved(self, step) }

  // It never sends or announces a message that it has dropped.
  claim if result is some(step) { offers_only_kept(self, step) }

  // At most one link changes its role.
  claim every peer: NodeId {
    sends_bodies(self, peer) == sends_bodies(old self, peer)
      or (result is some(step) and switched_link(input, step) == peer)
  }

  // Each alarm that it waits for is set now, unless it was set before and hasn't just rung.
  claim every alarm: Alarm {
    not waits_for(self, alarm)
      or (result is some(step) and step.alarms.has(alarm))
      or (waits_for(old self, alarm)
        and not (input is :alarm(task) and task == alarm.task and alarm.at <= now))
  }

  edit node = @node else return none
  step = match input {
    :publish(body) => node.publish(@inbox.stamp(body), now)
    :packet(from, packet) => node.receive(from, packet, now)
    :alarm(task) => node.wake(task, now)
  }

  if step.delivery is some(message) {
    spec before = @inbox
    prove brings(input, @id, message.id, message.body)
    @backlog.admit(edit @inbox, message, now)
    proof saving_keeps_journal(before, @inbox, message)
    prove every id, body in @inbox.saved { before.saved.has(id) or brings(input, @id, id, body) }
    proof still_covers(before, @inbox)
    prove if input is :publish(_) and before.order is :causal {
      covers(@inbox, before.handed.size)
    } by {
      right_names_cover(before, @inbox, message)
    }
  }

  proof honest_step_fits_inbox(self, step)
  step
}

// Returns the only neighbor whose link may have changed its role, in the step that an input caused.
// An alarm only changes a role by asking an announcer or reminding a silent neighbor. Either way it
// sends just one packet, over that very link.
pub fn switched_link<Body>(input: Input<Body>, step: Step<Stamped<Body>>) -> NodeId? {
  match input {
    :publish(_) | :packet(_, :signal(:announce | :confirm, _)) => none
    :packet(from, _) => from
    :alarm(_) => step.sends.first()?.to
  }
}

pub fn Server.crash<Body>(edit self) {
  claim trusts_nobody(self)

  if @node.take() is some(node) { @retired = node.into_retired() }
}

// Starts a new node from the journal, and the numbers that the last node had retired. A server
// that's running crashes first.
pub fn Server.restart<Body: Copy + Owned>(edit self, now: Duration) -> Step<Stamped<Body>> {
  claim @node is some(node) and starts_over(node, result, now)
  claim every peer: NodeId, id: MessageId { not trusts(self, peer, id) or @inbox.retired.has(id) }
  claim result.sends.is_empty()
  claim every alarm: Alarm { not waits_for(self, alarm) or result.alarms.has(alarm) }

  @crash()
  retired = replace(edit @retired, Set())
  (node, step) =
    Node.recover(@id, @neighbors, @timing, @inbox.unretired(), retired, @last_retired, now)
  @node = node
  step
}

// Drops from the journal all that has been handed over, and that every neighbor has shown that it
// has. Returns how many that was, or none if the server is down.
pub fn Server.trim<Body>(edit self) -> Size? {
  claim every id: MessageId {
    @inbox.journal.has(id) == ((old @inbox.journal).has(id) and not may_drop(old self, id))
  }

  // The rest of the inbox stays as it was, and so do the node's links and searches.
  claim only_drops(old @inbox, @inbox) and identical(@backlog, old @backlog)
  claim identical(@node?.links, (old @node)?.links)
    and identical(@node?.searches, (old @node)?.searches)
  claim every peer: NodeId, id: MessageId { trusts(self, peer, id) == trusts(old self, peer, id) }
  claim every alarm: Alarm { waits_for(self, alarm) == waits_for(old self, alarm) }

  edit node = @node else return none

  // The node retires a held message too, or its packets would depend on the order.
  retiring = node.trim()
  @last_retired = max(@last_retired, highest_number(retiring, @id))
  @inbox.trim(retiring)
}

// Returns 0 if none of these is from that publisher.
fn highest_number(ids: Set<MessageId>, origin: NodeId) -> Int {
  claim every id in ids { id.origin != origin or id.number <= result }

  var highest = 0
  for id in ids {
    if id.origin == origin { highest = max(highest, id.number) }
  }

  highest
}

// What follows are the terms that the claims above use.

// The input is this very message, or else it has this server publish one.
spec fn brings<Body>(
  input: Input<Body>,
  server: NodeId,
  id: MessageId,
  body: Stamped<Body>,
) -> Bool {
  match input {
    :publish(_) => id.origin == server
    :packet(_, :full(message)) => message.id == id and identical(message.body, body)
    else => false
  }
}

pub spec fn runs<Body>(servers: [Server<Body>], id: NodeId) -> Bool {
  servers.get(id)?.node is not none
}

// The server is running, and acts as if this neighbor has the message.
pub spec fn trusts<Body>(server: Server<Body>, peer: NodeId, id: MessageId) -> Bool {
  server.node is some(node) and believes(node, peer, id)
}

// The server is running, and its end of the link is a branch.
pub spec fn sends_bodies<Body>(server: Server<Body>, peer: NodeId) -> Bool {
  server.node is some(node) and node.links.get(peer)?.role == :branch
}

spec fn trusts_nobody<Body>(server: Server<Body>) -> Bool {
  every peer: NodeId, id: MessageId { not trusts(server, peer, id) }
}

// The server is running, has handed the message over, and has been shown it by every neighbor.
spec fn may_drop<Body>(server: Server<Body>, id: MessageId) -> Bool {
  server.node is not none
    and server.inbox.handed.any(message => message.id == id)
    and every peer in server.neighbors { trusts(server, peer, id) }
}

pub spec fn has_saved<Body>(server: Server<Body>, id: MessageId, body: Stamped<Body>) -> Bool {
  server.inbox.saved.has(id) and identical(server.inbox.saved[id], body)
}

pub spec fn shows_only_saved<Body>(server: Server<Body>, step: Step<Stamped<Body>>) -> Bool {
  every send in step.sends {
    (every id: MessageId { not shows(send.packet, id) or server.inbox.saved.has(id) })
      and if send.packet is :full(message) { has_saved(server, message.id, message.body) }
  }
}

spec fn offers_only_kept<Body>(server: Server<Body>, step: Step<Stamped<Body>>) -> Bool {
  every send in step.sends {
    match send.packet {
      :full(message) => server.inbox.journal.has(message.id)
      :signal(kind, id) => kind is not :announce or server.inbox.journal.has(id)
    }
  }
}

pub spec fn waits_for<Body>(server: Server<Body>, alarm: Alarm) -> Bool {
  server.node is some(node) and needs(node, alarm)
}

proof fn honest_step_fits_inbox<Body>(server: Server<Body>, step: Step<Stamped<Body>>) {
  require server.node is some(node) and is_honest(node, step)
  claim shows_only_saved(server, step) and offers_only_kept(server, step)
}
