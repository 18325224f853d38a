// A node's search for one message that it has heard of, but doesn't have.
import ./link { Timing }
import ./wire { NodeId }

pub type Search {
  pub readonly line: List<NodeId>,  // The announcers, with the next one to ask at the front.
  pub readonly due: Duration,       // When to ask it.
  pub readonly has_asked: Bool = false,
  pub readonly requests: Size = 0,  // Those since the message was last announced.
}
  claim @line.size > 0
  claim @has_asked or @requests == 0

pub fn Search.new(announcer: NodeId, due: Duration) -> Search { Search { line: [announcer], due } }

// A new announcer joins the back of the line. One that repeats itself keeps its place.
pub fn Search.join(edit self, announcer: NodeId) {
  if not @line.has(announcer) { @line.push(announcer) }
}

// Starts the count of requests again. Returns the time for a new alarm, if the next comes sooner.
pub fn Search.resume_pace(edit self, now: Duration, timing: Timing) -> Duration? {
  @requests = 0
  due = now + timing.retry
  if not @has_asked or @due <= due { return none }
  @due = due
  due
}

// An announcer that's asked has had its turn, so it goes to the back of the line.
pub fn Search.await_answer(edit self, announcer: NodeId, now: Duration, timing: Timing) {
  claim @has_asked and @line.last() == announcer
  claim @requests == old @requests + 1 and @due == now + timing.wait_after(@requests, timing.retry)
  claim every peer: NodeId { @line.has(peer) == (old @line).has(peer) }
  claim (old @line).find(announcer) is some(place)
    and @line == (old @line)[..place] + (old @line)[place + 1..] + [announcer]

  place = @line.find(announcer) else panic("only an announcer is asked")
  @line.remove(place)
  @line.push(announcer)
  @requests += 1
  @due = now + timing.wait_after(@requests, timing.retry)
  @has_asked = true
}
