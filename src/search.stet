// A node's search for one message that it has heard of, but doesn't have.
import ./wire { NodeId }

pub type Search {
  pub readonly line: List<NodeId>,  // The announcers, with the next one to ask at the front.
  pub readonly due: Duration,       // When to ask it.
  pub readonly has_asked: Bool = false,
}
  claim @line.size > 0

pub fn Search.new(announcer: NodeId, due: Duration) -> Search { Search { line: [announcer], due } }

// A new announcer joins the back of the line. One that repeats itself keeps its place.
pub fn Search.join(edit self, announcer: NodeId) {
  if not @line.has(announcer) { @line.push(announcer) }
}

// Returns the announcer whose turn it is, and sends it to the back of the line.
pub fn Search.take_turn(edit self) -> NodeId {
  announcer = @line.remove(0)
  @line.push(announcer)
  announcer
}

pub fn Search.await_answer(edit self, until: Duration) {
  @due = until
  @has_asked = true
}
