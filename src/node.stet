// The rules that each node follows. A node has no clock, disk or socket: its host tells it what
// happened, and carries out the Step that it returns.
part terms/asking, terms/reminding, terms/sending

import ./link { Link, Role, Timing }
import ./search { Search }
import ./wire { Message, MessageId, NodeId, Packet, Signal }

pub type Task = ask(MessageId) | remind(NodeId)

// The host calls `wake` with the task at that time. It needn't cancel one that's no longer needed.
pub data Alarm { at: Duration, task: Task }

pub data Send<Body> { to: NodeId, packet: Packet<Body> }

pub data Step<Body> {
  delivery: Message<Body>? = none,  // Save this before anything else, and then hand it over.
  sends: List<Send<Body>> = [],
  alarms: List<Alarm> = [],
}

pub type Node<Body> {
  pub readonly id: NodeId,
  pub readonly bodies: Map<MessageId, Body>,  // All that it has had, and that isn't retired.
  pub readonly retired: Set<MessageId>,       // A trim has found that every neighbor has these.
  pub readonly links: Map<NodeId, Link>,
  pub readonly searches: Map<MessageId, Search>,
  pub readonly timing: Timing,
  published: Int,
}
  // The next number to publish has never been used.
  claim every id, _ in @bodies { id.origin != @id or id.number <= @published }
  claim every id in @retired { id.origin != @id or id.number <= @published }

  // A retired message is never taken in again, or looked for.
  claim every id in @retired { not @bodies.has(id) and not @searches.has(id) }

  // A node only looks for what it lacks, and only among its neighbors.
  claim every id, search in @searches {
    not @bodies.has(id) and search.line.all(peer => @links.has(peer))
  }

  // It only reminds its neighbors of what it has.
  claim every _, link in @links {
    every id, _ in link.unconfirmed { @bodies.has(id) }
  }

  // A body is never changed, and only a trim retires one.
  claim every method except [trim] {
    every id, body in old @bodies { @bodies.has(id) and identical(@bodies[id], body) }
  }

  claim every method except [trim] { identical(@retired, old @retired) }

  // It never gives up on a message, or on an announcer, until it has the message.
  claim every method {
    every id, search in old @searches {
      @bodies.has(id)
        or (@searches.get(id) is some(still) and search.line.all(peer => still.line.has(peer)))
    }
  }

  // A link is never removed, whatever its role.
  claim every method {
    every peer, _ in old @links { @links.has(peer) }
  }

  // A neighbor that has ignored three reminders doesn't start getting bodies until it's heard from.
  claim every method except [receive] {
    every peer, link in old @links {
      @links[peer].unanswered >= link.unanswered
        and if counts_as_silent(link) and link.role is :spare { @links[peer].role is :spare }
    }
  }

  // While a neighbor hasn't confirmed a message, a reminder is on its way.
  claim every _, link in @links { link.unconfirmed.is_empty() or link.reminder_due is not none }

  // Nothing puts that reminder off until it rings.
  claim every method except [wake, remind] {
    every peer, link in old @links { keeps_pace(link, @links[peer]) }
  }

  // Only a packet from a silent neighbor brings its reminder forward.
  claim every method except [receive, wake, remind] {
    every peer, link in old @links { stays_slow(link, @links[peer]) }
  }

  // Only a packet from the neighbor ends the wait for a confirmation.
  claim every method except [receive] {
    every peer: NodeId, id: MessageId { not awaits(old self, peer, id) or awaits(self, peer, id) }
  }

// Every link starts as a branch, so the first message is a flood.
pub fn Node.new<Body>(id: NodeId, neighbors: [NodeId], timing: Timing) -> Node<Body> {
  claim every _, link in result.links { link.role is :branch }

  links = Map.of(neighbors, peer => (peer, Link.new(:branch)))
  Node { id, bodies: Map(), retired: Set(), links, searches: Map(), timing, published: 0 }
}

// Starts a node again from what its host kept: the bodies that aren't retired, the numbers of those
// that are, and the highest of its own among those. It doesn't know who has what, so it will
// announce every body. The tree has grown around it, so its links start as spares.
pub fn Node.recover<Body: Copy + Owned>(
  id: NodeId,
  neighbors: [NodeId],
  timing: Timing,
  take bodies: Map<MessageId, Body>,
  take retired: Set<MessageId>,
  last_retired: Int,
  now: Duration,
) -> (Node<Body>, Step<Body>) {
  proved require every message_id in retired { not bodies.has(message_id) }
  proved require every message_id in retired {
    message_id.origin != id or message_id.number <= last_retired
  }

  claim result.0.id == id and result.0.timing == timing and identical(result.0.bodies, old bodies)
  claim identical(result.0.retired, old retired)
  claim every peer: NodeId { result.0.links.has(peer) == neighbors.has(peer) }
  claim starts_over(result.0, result.1, now)
  claim every alarm: Alarm { not needs(result.0, alarm) or result.1.alarms.has(alarm) }
  claim result.0.searches.is_empty() and result.1.sends.is_empty()
  claim rings_soon(result.1, now, timing)

  var published = last_retired
  for message_id, _ in bodies {
    if message_id.origin == id { published = max(published, message_id.number) }
  }

  var links = Map<NodeId, Link>(), alarms = List<Alarm>()
  for peer in neighbors {
    // Each link so far waits for every body, and has its alarm.
    invariant every other, link in links { awaits_all(link, other, bodies, alarms, now, timing) }

    var link = Link.new(:spare)
    for message_id, _ in bodies {
      invariant every done, _ in bodies { _rest.has(done) or link.unconfirmed.get(done) == now }

      link.await_confirmation(message_id, now)
    }

    if link.schedule_reminder(now, timing) is some(at) {
      alarms.push(Alarm { at, task: :remind(peer) })
    }

    links[peer] = link
  }

  (Node { id, bodies, retired, links, searches: Map(), timing, published }, Step { alarms })
}

// Ends the node, and gives up its retired numbers without copying them.
pub fn Node.into_retired<Body>(take self) -> Set<MessageId> { take @retired }

pub fn Node.publish<Body: Copy + Owned>(edit self, take body: Body, now: Duration) -> Step<Body> {
  claim wakes_searches(old self, self, result)
  claim rings_soon(result, now, @timing)
  claim every id: MessageId {
    keeps_places(old self, self, id) and keeps_turn(old self, self, id)
  }

  claim passes_on(old self, self, result, none, now) and wakes_links(old self, self, result)
  claim keeps_roles(old self, self, none)
  claim is_honest(self, result)
  claim result.delivery?.id.origin == @id
  claim learns_nothing(old self, self)

  @accept(Message { id: MessageId { origin: @id, number: @published + 1 }, body }, none, now)
}

pub fn Node.receive<Body: Copy + Owned>(
  edit self,
  from: NodeId,
  packet: Packet<Body>,
  now: Duration,
) -> Step<Body> {
  require @links.has(from)

  // Asking for a missing message (terms/asking.stet).
  claim if packet is :signal(:announce, id) and not has_had(old self, id) {
    takes_up_search(old self, self, result, from, id, now)
  }

  claim disturbs_no_search(old self, self, result, from, packet)
  claim uses_up_turns(self, result) and wakes_searches(old self, self, result)

  // Reminding (terms/reminding.stet).
  claim learns_what_is_shown(old self, self, from, packet)
  claim resumes_reminders(old self, self, from, now)
  claim wakes_links(old self, self, result)

  // Sending and pruning (terms/sending.stet).
  claim passes_on(old self, self, result, from, now) and is_honest(self, result)
  claim answers(old self, self, result, from, packet)
  claim sets_role(old self, self, from, packet)

  // Backing off.
  claim rings_soon(result, now, @timing)

  reminder = @links[from].note_packet(packet.confirmed(), now, @timing)
  var step: Step<Body> = match packet {
    :full(message) if not @lacks(message.id) => {
      @links[from].role = :spare
      Step { sends: [signal(from, :prune, message.id)] }
    }
    :full(message) => {
      @links[from].role = :branch
      @accept(message, from, now)
    }
    :signal(:prune, _) => {
      @links[from].role = :spare
      Step {}
    }
    :signal(:announce, id) => @hear_of(id, from, now)
    :signal(:confirm, _) => Step {}
    :signal(:graft, id) => {
      @links[from].role = :branch
      match @bodies.get(id) {
        some(body) => Step { sends: [Send { to: from, packet: :full(Message { id, body }) }] }
        none => Step {}
      }
    }
  }

  if reminder is some(at) { step.alarms.push(Alarm { at, task: :remind(from) }) }
  step
}

pub fn Node.wake<Body>(edit self, task: Task, now: Duration) -> Step<Body> {
  // When a search is due, the first in line is asked, its link is promoted unless it's silent, and
  // it goes to the back. The wait for its answer grows with the count of requests.
  claim if task is :ask(id) and (old @searches).get(id) is some(search) and search.due <= now {
    signals(result, search.line[0], :graft, id)
      and result.sends.size == 1
      and (@links[search.line[0]].role is :branch or counts_as_silent((old @links)[search.line[0]]))
      and @searches[id].line == search.line[1..] + [search.line[0]]
      and @searches[id].has_asked
      and @searches[id].requests == search.requests + 1
      and @searches[id].due == now + @timing.wait_after(@searches[id].requests, @timing.retry)
      and result.alarms.has(Alarm { at: @searches[id].due, task })
  }

  claim wakes_searches(old self, self, result)
  claim rings_soon(result, now, @timing)
  claim uses_up_turns(self, result)
  claim every id: MessageId {
    task == :ask(id) or (keeps_places(old self, self, id) and keeps_turn(old self, self, id))
  }

  claim wakes_links(old self, self, result)
  claim is_honest(self, result) and learns_nothing(old self, self)

  // No alarm sends a body, or hands one over.
  claim result.delivery is none and result.sends.all(send => send.packet is :signal(_, _))

  // An alarm that rings early, or twice, changes nothing.
  claim if task is :ask(id) and (old @searches).get(id) is some(search) and now < search.due {
    identical(self, old self)
  }

  // A reminder that's due is sent, and until then the link is left as it is.
  claim if task is :remind(peer) and (old @links).get(peer) is some(link) {
    if link.reminder_due is some(due) and due <= now and not link.unconfirmed.is_empty() {
      reminds(link, @links[peer], peer, result, now, @timing)
    } else {
      result.sends.is_empty() and @links[peer].role == link.role
    }
  }

  claim every peer, link in old @links { task == :remind(peer) or keeps_pace(link, @links[peer]) }

  // An alarm that has rung is only waited for again if it's set again.
  claim every alarm: Alarm {
    if alarm.task == task and alarm.at <= now and needs(self, alarm) { result.alarms.has(alarm) }
  }

  // No other link changes its role.
  claim keeps_roles(old self, self, match task {
    :ask(id) => (old @searches).get(id)?.line.first()
    :remind(peer) => peer
  })

  match task {
    :ask(id) => @ask_next(id, now)
    :remind(peer) => @remind(peer, now)
  }
}

// Retires each message that every neighbor has shown that it has. Returns their numbers, which the
// host has to keep for `recover`.
pub fn Node.trim<Body>(edit self) -> Set<MessageId> {
  claim every id: MessageId {
    result.has(id) == ((old @bodies).has(id) and awaits_nobody(old self, id))
  }

  claim every id: MessageId {
    @bodies.has(id) == ((old @bodies).has(id) and not result.has(id))
  }

  claim every id: MessageId {
    @retired.has(id) == ((old @retired).has(id) or result.has(id))
  }

  claim every id, body in @bodies { identical((old @bodies)[id], body) }
  claim identical(@links, old @links) and identical(@searches, old @searches)

  retiring = @confirmed_by_all()
  @bodies.retain((id, _) => not retiring.has(id))
  prove every id: MessageId {
    @bodies.has(id) == ((old @bodies).has(id) and not retiring.has(id))
  }

  @retired.add_all(retiring)
  retiring
}

fn Node.confirmed_by_all<Body>(self) -> Set<MessageId> {
  claim every id: MessageId {
    result.has(id) == (@bodies.has(id) and awaits_nobody(self, id))
  }

  var ids = Set<MessageId>()
  for id, _ in @bodies {
    if @links.all((_, link) => not link.unconfirmed.has(id)) { ids.add(id) }
  }

  ids
}

fn Node.lacks<Body>(self, id: MessageId) -> Bool { not @bodies.has(id) and not @retired.has(id) }

fn Node.hear_of<Body>(edit self, id: MessageId, announcer: NodeId, now: Duration) -> Step<Body> {
  claim has_had(old self, id) or takes_up_search(old self, self, result, announcer, id, now)

  if not @lacks(id) { return Step { sends: [signal(announcer, :confirm, id)] } }

  // A branch announces a message only if its body was lost. Asking it at once mends that, before
  // all the nodes further down lose patience and graft.
  was_lost = @links[announcer].role is :branch
  if edit @searches.get(id) is some(search) {
    search.join(announcer)
    if was_lost and not search.has_asked { return @ask(id, announcer, now) }
    at = search.resume_pace(now, @timing) else return Step {}
    return Step { alarms: [Alarm { at, task: :ask(id) }] }
  }

  due = now + @timing.patience
  @searches[id] = Search.new(announcer, due)
  if was_lost {
    @ask(id, announcer, now)
  } else {
    Step { alarms: [Alarm { at: due, task: :ask(id) }] }
  }
}

fn Node.ask_next<Body>(edit self, id: MessageId, now: Duration) -> Step<Body> {
  search = @searches.get(id) else return Step {}
  if now < search.due { return Step {} }
  @ask(id, search.line[0], now)
}

// The message has failed to arrive, so this promotes the link to an announcer, and asks for it.
fn Node.ask<Body>(edit self, id: MessageId, announcer: NodeId, now: Duration) -> Step<Body> {
  @searches[id].await_answer(announcer, now, @timing)
  due = @searches[id].due

  // A silent announcer is probably gone. If it isn't, its answer will promote the link.
  edit link = @links[announcer]
  if not link.is_silent() { link.role = :branch }
  Step { sends: [signal(announcer, :graft, id)], alarms: [Alarm { at: due, task: :ask(id) }] }
}

fn Node.remind<Body>(edit self, peer: NodeId, now: Duration) -> Step<Body> {
  edit link = @links[peer]
  sends: List<Send<Body>> = link.remind(now, @timing).map(id => signal(peer, :announce, id))
  at = link.schedule_reminder(now, @timing) else return Step { sends }
  Step { sends, alarms: [Alarm { at, task: :remind(peer) }] }
}

// Keeps a new message, and tells every neighbor of it.
fn Node.accept<Body: Copy + Owned>(
  edit self,
  message: Message<Body>,
  from: NodeId?,
  now: Duration,
) -> Step<Body> {
  proved require not has_had(self, message.id)
  claim passes_on(old self, self, result, from, now)
  claim wakes_links(old self, self, result)
  claim keeps_roles(old self, self, none) and rings_soon(result, now, @timing)
  claim every peer, link in old @links { peer != from or identical(@links[peer], link) }
  claim every peer: NodeId, id: MessageId {
    not believes(self, peer, id)
      or believes(old self, peer, id)
      or (peer == from and id == message.id)
  }

  @bodies[message.id] = message.body
  if message.id.origin == @id { @published = max(@published, message.id.number) }
  search = @searches.swap_remove(message.id)
  var informed = if search is some(ended) { copy ended.line } else { List<NodeId>() }
  if from is some(sender) { informed.push(sender) }

  sends: List<Send<Body>> = @links.map((peer, link) => match link.role {
    _ if informed.has(peer) => signal(peer, :confirm, message.id)
    :branch => Send { to: peer, packet: :full(message) }
    :spare => signal(peer, :announce, message.id)
  })

  alarms = await_confirmations(edit @links, message.id, informed, now, @timing)
  Step { delivery: message, sends, alarms }
}

// Has every link wait for its neighbor to confirm a message, apart from those that have it.
fn await_confirmations(
  edit links: Map<NodeId, Link>,
  id: MessageId,
  informed: [NodeId],
  now: Duration,
  timing: Timing,
) -> List<Alarm> {
  claim every peer, link in old links {
    links.has(peer)
      and every awaited, _ in link.unconfirmed { links[peer].unconfirmed.has(awaited) }
  }

  claim every peer, link in old links { not informed.has(peer) or identical(links[peer], link) }
  claim every peer, link in links { informed.has(peer) or starts_waiting(link, id, now, timing) }
  claim every peer, link in links {
    if link.reminder_due is some(at) {
      ((old links).get(peer) is some(earlier) and earlier.reminder_due == at)
        or result.has(Alarm { at, task: :remind(peer) })
    }
  }

  var alarms = List<Alarm>()
  for peer, edit link in links {
    if informed.has(peer) { continue }
    link.await_confirmation(id, now)
    if link.schedule_reminder(now, timing) is some(at) {
      alarms.push(Alarm { at, task: :remind(peer) })
    }
  }

  alarms
}

fn signal<Body>(to: NodeId, kind: Signal, id: MessageId) -> Send<Body> {
  Send { to, packet: :signal(kind, id) }
}

// What follows are the terms that several rules' claims share. The others are in terms/, by rule.

spec fn has_had<Body>(node: Node<Body>, id: MessageId) -> Bool {
  node.bodies.has(id) or node.retired.has(id)
}

spec fn signals<Body>(step: Step<Body>, peer: NodeId, kind: Signal, id: MessageId) -> Bool {
  step.sends.any(
    send => send.to == peer and send.packet is :signal(sent, about) and sent == kind and about == id
  )
}

spec fn sends_body<Body>(step: Step<Body>, peer: NodeId, id: MessageId) -> Bool {
  step.sends.any(send => send.to == peer and send.packet is :full(message) and message.id == id)
}

// The node is waiting for this alarm, to go on with a search or to send a reminder.
pub spec fn needs<Body>(node: Node<Body>, alarm: Alarm) -> Bool {
  match alarm.task {
    :ask(id) => node.searches.get(id)?.due == alarm.at
    :remind(peer) => node.links.get(peer)?.reminder_due == alarm.at
  }
}

// No wait is longer than the longest of the three settings.
spec fn rings_soon<Body>(step: Step<Body>, now: Duration, timing: Timing) -> Bool {
  every alarm in step.alarms {
    alarm.at <= now + max(timing.backoff, max(timing.patience, timing.retry))
  }
}
