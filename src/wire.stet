// What nodes say to each other. The rules never look inside a body, so its type is the host's
// choice.

pub type NodeId = Size

// A message's number. Each node counts the messages that it publishes, from 1.
pub data MessageId { origin: NodeId, number: Int }

pub fn MessageId.label(self) -> Text { "{@origin}:{@number}" }

pub data Message<Body> { id: MessageId, body: Body }

// What a server gives its node as a body: the application's own, and the messages that have to be
// handed over before it.
pub type Stamped<Body> {
  pub readonly content: Body,
  // Every copy shares the list, and an empty one isn't made.
  shared_names: Frozen<List<MessageId>>?,
}

pub fn Stamped.new<Body>(take content: Body, take names: List<MessageId>) -> Stamped<Body> {
  Stamped { content, shared_names: if names.is_empty() { none } else { Frozen.of(names) } }
}

pub fn Stamped.names<Body>(self) -> [MessageId] {
  if @shared_names is some(names) { names.value[..] } else { [] }
}

// A packet that carries only a message's number.
pub type Signal =
  | announce  // "I have this message. Tell me when you do."
  | confirm   // "I have it too."
  | graft     // "Send me this message, and whole messages from now on."
  | prune     // "I had it already, so send me only numbers from now on."

pub type Packet<Body> = full(Message<Body>) | signal(Signal, MessageId)

// Returns the message that the packet shows its sender to have.
pub fn Packet.confirmed<Body>(self) -> MessageId? {
  match self {
    :full(message) => message.id
    :signal(:announce | :confirm | :prune, id) => id
    :signal(:graft, _) => none
  }
}
