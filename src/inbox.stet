// What a server has saved, and what it has handed to its application. It outlasts a crash.
import ./wire { Message, MessageId, Stamped }

// This only decides whether a server's own messages have names.
pub type Order = any | causal

pub type Inbox<Body> {
  pub readonly order: Order,
  pub readonly journal: Map<MessageId, Stamped<Body>> = Map(),  // In order of arrival.
  pub readonly handed: List<Message<Body>> = [],  // All that the application has been given.
  frontier: Set<MessageId> = Set(),  // Those that the next message will name.
}
  // The application is never handed the same message twice, even after a restart.
  claim every later in 0..@handed.size {
    every earlier in 0..later { @handed[earlier].id != @handed[later].id }
  }

  // The journal has just what was handed over.
  claim every message in @handed { @journal.has(message.id) }
  claim every id, _ in @journal { @handed.any(message => message.id == id) }

  // Each body is saved just as it was handed over.
  claim every message in @handed { identical(@journal[message.id].content, message.body) }

pub fn Inbox.new<Body>(order: Order) -> Inbox<Body> { Inbox { order } }

// Gives a body that's about to be published its names.
pub fn Inbox.stamp<Body>(self, take content: Body) -> Stamped<Body> {
  Stamped { content, names: Frozen.of(sorted_ids(@frontier)) }
}

pub fn Inbox.add<Body: Copy + Owned>(edit self, message: Message<Stamped<Body>>) {
  proved require not @journal.has(message.id)

  @journal[message.id] = message.body
  @handed.push(Message { id: message.id, body: message.body.content })
  if @order is :causal {
    for name in message.body.names.value { @frontier.swap_remove(name) }
    @frontier.add(message.id)
  }
}

fn sorted_ids(ids: Set<MessageId>) -> List<MessageId> {
  ids.keys().sorted_by(id => (id.origin, id.number))
}
