// What a server has saved, and what it has handed to its application. It outlasts a crash.
import ./wire { Message, MessageId, Stamped }

// This only decides whether a server's own messages have names.
pub type Order = any | causal

pub type Inbox<Body> {
  pub readonly order: Order,
  pub readonly journal: Map<MessageId, Stamped<Body>> = Map(),  // In order of arrival.
  pub readonly handed: List<Message<Body>> = [],  // All that the application has been given.
  pub readonly held: Set<MessageId> = Set(),  // Saved, but not yet handed over.
  frontier: Set<MessageId> = Set(),  // Those that the next message will name.
}
  // The application is never handed the same message twice, even after a restart.
  claim every later in 0..@handed.size {
    every earlier in 0..later { @handed[earlier].id != @handed[later].id }
  }

  // The journal has just what was handed over and what's held, and no message is both.
  claim every message in @handed { @journal.has(message.id) and not @held.has(message.id) }
  claim every id in @held { @journal.has(id) }
  claim every id, _ in @journal { @held.has(id) or @handed.any(message => message.id == id) }

  // Each body is saved just as it was handed over.
  claim every message in @handed { identical(@journal[message.id].content, message.body) }

pub fn Inbox.new<Body>(order: Order) -> Inbox<Body> { Inbox { order } }

// Gives a body that's about to be published its names.
pub fn Inbox.stamp<Body>(self, take content: Body) -> Stamped<Body> {
  Stamped(content, sorted_ids(@frontier))
}

// Does the work of `save` and then `hand_over`, when there's no order to keep.
pub fn Inbox.pass_through<Body: Copy + Owned>(edit self, message: Message<Stamped<Body>>) {
  proved require not @journal.has(message.id)
  proved require @order is :any and message.body.names().is_empty()

  @journal[message.id] = message.body
  @handed.push(Message { id: message.id, body: message.body.content })
}

// The message is held until `hand_over` is called for it.
pub fn Inbox.save<Body: Copy + Owned>(edit self, message: Message<Stamped<Body>>) {
  proved require not @journal.has(message.id)

  @journal[message.id] = message.body
  @held.add(message.id)
}

// Returns the position of a message's first name that hasn't been handed over, from `start` on.
pub fn Inbox.first_gap<Body>(self, id: MessageId, start: Size) -> Size? {
  names = @journal[id].names()
  for at in start..names.size {
    if not @journal.has(names[at]) or @held.has(names[at]) { return at }
  }

  none
}

pub fn Inbox.hand_over<Body: Copy + Owned>(edit self, id: MessageId) {
  proved require @held.has(id)

  @held.swap_remove(id)
  body = @journal[id]
  @handed.push(Message { id, body: body.content })
  if @order is :causal {
    for name in body.names() { @frontier.swap_remove(name) }
    @frontier.add(id)
  }
}

pub fn Inbox.held_by_arrival<Body>(self) -> List<MessageId> {
  @journal.keys().filter(id => @held.has(id))
}

// Returns the messages that the server lacks, and that a held one names.
pub fn Inbox.awaited<Body>(self) -> List<MessageId> {
  var lacking = Set<MessageId>()
  for id in @held {
    for name in @journal[id].names() {
      if not @journal.has(name) { lacking.add(name) }
    }
  }

  sorted_ids(lacking)
}

fn sorted_ids(ids: Set<MessageId>) -> List<MessageId> {
  ids.keys().sorted_by(id => (id.origin, id.number))
}

// What follows are the terms that the claims use.

pub spec fn is_handed<Body>(inbox: Inbox<Body>, id: MessageId) -> Bool {
  inbox.journal.has(id) and not inbox.held.has(id)
}

pub spec fn is_ready<Body>(inbox: Inbox<Body>, body: Stamped<Body>) -> Bool {
  every name in body.names() { is_handed(inbox, name) }
}

// This message was the next to be handed over, and any that came after it had been held.
pub spec fn goes_next<Body>(
  before: Inbox<Body>,
  after: Inbox<Body>,
  message: Message<Stamped<Body>>,
) -> Bool {
  next = before.handed.size
  next < after.handed.size
    and after.handed[next].id == message.id
    and identical(after.handed[next].body, message.body.content)
    and every later in next + 1..after.handed.size { before.held.has(after.handed[later].id) }
}
