// What a server has saved, and what it has handed to its application. It outlasts a crash.
import ./wire { Message, MessageId }

pub type Inbox<Body> {
  pub readonly journal: Map<MessageId, Body> = Map(),  // In order of arrival.
  pub readonly handed: List<Message<Body>> = [],       // All that the application has been given.
}
  // The application is never handed the same message twice, even after a restart.
  claim every later in 0..@handed.size {
    every earlier in 0..later { @handed[earlier].id != @handed[later].id }
  }

  // The journal has just what was handed over.
  claim every message in @handed { @journal.has(message.id) }
  claim every id, _ in @journal { @handed.any(message => message.id == id) }

  // Each body is saved just as it was handed over.
  claim every message in @handed { identical(@journal[message.id], message.body) }

pub fn Inbox.new<Body>() -> Inbox<Body> { Inbox {} }

pub fn Inbox.add<Body: Copy + Owned>(edit self, message: Message<Body>) {
  proved require not @journal.has(message.id)

  @journal[message.id] = message.body
  @handed.push(message)
}
