// A node's search for one message that it has heard of, but doesn't have.
import ./wire { NodeId }

pub type Search {
  pub readonly line: List<NodeId>,  // The announcers, with the next one to ask at the front.
  pub readonly due: Duration,       // When to ask it.
  pub readonly has_asked: Bool = false,
}
  claim @line.size > 0

pub fn Search.new(announcer: NodeId, due: Duration) -> Search { Search { line: [announcer], due } }

// A new announcer joins the back of the line. One that repeats itself keeps its place.
pub fn Search.join(edit self, announcer: NodeId) {
  if not @line.has(announcer) { @line.push(announcer) }
}

// An announcer that's asked has had its turn, so it goes to the back of the line.
pub fn Search.await_answer(edit self, announcer: NodeId, until: Duration) {
  claim @due == until and @has_asked and @line.last() == announcer
  claim every peer: NodeId { @line.has(peer) == (old @line).has(peer) }
  claim (old @line).find(announcer) is some(place)
    and @line == (old @line)[..place] + (old @line)[place + 1..] + [announcer]

  place = @line.find(announcer) else panic("only an announcer is asked")
  @line.remove(place)
  @line.push(announcer)
  @due = until
  @has_asked = true
}
