# Notes

## Open questions
None.

## What must always hold
1. No node hands the same message to its application twice, even after a restart.
2. A node that hears of a missing message asks its announcers in turn until it gets it.
3. A demoted link still carries announcements.
4. A duplicate demotes its link, and an announced message that fails to arrive promotes one.
5. Whatever is lost on the way, a message reaches every running server that is connected to a running
   server that has it.
6. Once the flood has been pruned, each body is sent about once per server.
7. A node never gives up on a missing message or a silent neighbor, and no wait is longer than the
   largest of `backoff`, `patience` and `retry`.
8. Once a neighbor is heard from, or a missing message is announced again, its reminders or requests
   are back at full pace.
9. Once time has run out, no packet is sent.
10. With `order causal`, no server hands over a message before one that it follows, even after a
    restart. A message follows all that its publisher had handed over before publishing it.
11. No message stays held once its server has handed over all that it follows.
12. Holding delays no packet: the same packets go at the same times under either order.
13. A server never drops a message that it hasn't handed over, or that one of its neighbors has yet to
    get.
14. Nothing but `trim` takes a message out of a journal.
15. A packet that arrives at the very end of a wait is in time, for `retry`, `patience` and a wait that
    has grown.
16. Once a trim finds that every neighbor has a held message, it's never sent or announced again, and
    the first trim after its hand-over drops it, even after a restart.

## Other rules
- An announcement is repeated until the neighbor confirms that it has the message. A body is only
  sent again when it's asked for.
- A new body promotes the link that brought it, since the other end already treats that as a branch.
  So later messages go whole along it in both directions.
- A branch that announces a message has lost its body, so it's asked at once, if nobody has been yet.
  That counts as its turn.
- A link is also demoted when its neighbor ignores three reminders in a row. For as long as it's
  silent, it then carries reminders of just one number, and new messages' announcements. It's still
  asked for the messages that it announced, but only its answer promotes the link.
- The wait after each of the first ten one-number reminders is `patience`. It doubles for each further
  ten, up to `backoff`, which never shortens a wait. A new message is announced at once, and neither
  counts nor brings the reminder forward.
- Any packet from the neighbor starts that count again. If the wait had grown, the next reminder is
  brought forward to at most `patience` from then.
- The wait after each of the first ten requests for a message is `retry`, whoever is asked, and it
  doubles in the same way. Any announcement of the message starts that count again. If it has been
  asked for, the next request is brought forward to at most `retry` from then. Nobody's turn changes.
- A message is saved before it's handed over, so a crash between the two skips it, and never repeats
  it. The simulated servers do both in one step.
- `trim` drops each message that a running server has handed over, and that every neighbor has shown
  that it has since the server last started. So a node can still answer a neighbor that was away for
  any length of time. Trimming sends no packet, and changes no link's role.
- A server keeps a dropped message's number, even through a crash. A late copy is a duplicate, and an
  announcement of it is confirmed. A late request for it promotes its link, but gets no answer.
- A dropped message still counts as handed over. Nothing waits for it, and the next message names it
  just as if it had been kept.
- One tree serves all publishers. If several publish faster than a message crosses it, their duplicates
  prune a loop in more than one place, and the tree keeps changing.
- Fewer bodies matter more than a shorter delay. So a branch is asked at once even if it first
  announced the message as a spare.
- A restarted node's links are all spare. It announces what's left in its journal, less any that a trim
  kept only because it was held, and hears again of what it was missing. If every server restarts, the
  next message has to graft the whole tree.
- With `order any`, messages are handed over as they arrive. Under either order, a publisher hands over
  its own at once, and they don't follow those that it holds.
- When several held messages are ready, the one that arrived first goes next. That may make more ready,
  at the same instant.
- In every other way a server has a held message. It saves it, confirms it, passes it on and answers
  requests for it, until a trim finds that every neighbor has it. A second copy is a duplicate.
- Held messages, their order of arrival and all that the next message must follow survive a crash.
- A gap causes no request. A node only asks those who announce.
- With `order causal`, a message names all that it follows, less any that another of those follows.
- A message is named `ORIGIN:NUMBER`. A server never uses a number twice, even one that it has dropped.
- A link is shown as a branch if it works and either end sends bodies on it. The timeline lists the
  net change from one event to the next.
- Each packet costs 16 bytes, plus its body and 8 bytes for each name on that body. It's charged to its
  message, whenever it's sent.
- Deliveries, `reached` and the outcome count hand-overs. Deliveries and delays leave out the
  publisher's own, but `reached` counts it. A delay runs until the hand-over, and includes the time
  that a server was down or cut off.
- A held body isn't lost or wasted. Its wait runs from its arrival, through any downtime, and it counts
  as released even if that takes no time. Those still held are counted on every server, running or not.
- The flood in the totals has each server that got a message send it once to its other neighbors, with
  its names, even if that server still holds it.
- At one instant, arriving packets are taken before any request or reminder that's due, even a packet
  just sent over a link with no latency. Otherwise packets go in the order that they were sent, and
  alarms in the order that they were set. Both come before an event at that instant, so a packet that
  the event sends comes after them.
- Events at the same time happen in the order of their lines. A packet that's already on its way
  survives a cut, or its sender's crash.
- A server that's down publishes nothing. Restarting one that's running crashes it first.
- A run ends when nothing more can be spread, or when `settle` runs out. No alarm rings after that,
  but the packets on their way still arrive. Their bodies are handed over or held as usual, and release
  what they make ready. A run in which some servers miss messages still exits with 0.
- If the run had settled, those last packets are answered, even after the limit. If time ran out,
  nothing more is sent, or counted as sent. The flood's figure still counts each server that got a
  message.
- What happens at the very limit is in time, but with `settle 0s`, time runs out with the last event.
- Whether a run can end is checked once every `patience`, so the time of its end may be that much
  later than its last delivery.
- Delays are printed to 0.1ms, so one below 50us shows as `0.0ms`.
- Times go up to 100 years, and a body's size to 2^32 - 1. `link` lines don't count toward the limit on
  a mesh's links.
