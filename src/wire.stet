// What nodes say to each other. The rules never look inside a body, so its type is the host's
// choice.

pub type NodeId = Size

// A message's number. Each node counts the messages that it publishes, from 1.
pub data MessageId { origin: NodeId, number: Int }

pub fn MessageId.label(self) -> Text { "{@origin}:{@number}" }

pub data Message<Body> { id: MessageId, body: Body }

// What a server gives its node as a body: the application's own, and the messages that have to be
// handed over before it. Every copy shares the one list.
pub data Stamped<Body> { content: Body, names: Frozen<List<MessageId>> }

// A packet that carries only a message's number.
pub type Signal =
  | announce  // "I have this message. Tell me when you do."
  | confirm   // "I have it too."
  | graft     // "Send me this message, and those that follow it."
  | prune     // "I had it already, so send me only numbers from now on."

pub type Packet<Body> = full(Message<Body>) | signal(Signal, MessageId)

// Returns the message that the packet shows its sender to have.
pub fn Packet.confirmed<Body>(self) -> MessageId? {
  match self {
    :full(message) => message.id
    :signal(:announce | :confirm | :prune, id) => id
    :signal(:graft, _) => none
  }
}
