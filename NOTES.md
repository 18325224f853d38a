# Notes

## Open questions
None.

## What must always hold
1. No node hands the same message to its application twice, even after a restart.
2. A node that hears of a missing message asks its announcers in turn until it gets it.
3. A duplicate demotes its link, and an announced message that fails to arrive promotes one. A demoted
   link still carries announcements.
4. Whatever is lost on the way, a message reaches every running server that is connected to a running
   server that has it. A node never gives up on a silent neighbor.
5. Once the flood has been pruned, each body is sent about once per server.
6. No wait is longer than the largest of `backoff`, `patience` and `retry`. Once a neighbor is heard
   from, or a missing message is announced again, its reminders or requests are back at full pace.
7. A packet that arrives at the very end of a wait is in time, for `retry`, `patience` and a wait that
   has grown.
8. Once time has run out, no packet is sent, or counted as sent.
9. With `order causal`, a server holds a message just until it has handed over all that the message
   follows, even across a restart. A message follows all that its publisher had handed over before
   publishing it.
10. Holding delays no packet: the same packets go at the same times under either order.
11. Nothing but `trim` takes a message out of a journal, and never one that the server hasn't handed
    over, or that one of its neighbors has yet to get. Once a trim finds that every neighbor has a
    message, it's retired: the server never sends or announces it again, and the first trim that finds
    it handed over drops it, even after a restart. The server keeps its number, and it still counts as
    handed over, so nothing waits for it.

## Other rules
### Servers
- A message is saved before it's handed over, so a crash between the two skips it, and never repeats it.
- A server that's down publishes nothing. Restarting one that's running crashes it first.
- One tree serves all publishers. If several publish faster than a message crosses it, their duplicates
  prune a loop in more than one place, and the tree keeps changing.
- Fewer bodies matter more than a shorter delay. So a branch is asked at once even if it first
  announced the message as a spare. That counts as its turn.
- Bringing a message's requests back to full pace changes nobody's turn.
- A second copy of a held message is a duplicate, and a request for one is answered until it's retired.
  A request for a retired message promotes its link, but gets no answer.

### Time
- At one instant, arriving packets are taken before any request or reminder that's due, even a packet
  just sent over a link with no latency. Otherwise packets go in the order that they were sent, and
  alarms in the order that they were set. Both come before an event at that instant, so a packet that
  the event sends comes after them.
- Events at the same time happen in the order of their lines.
- A packet that's already on its way survives a cut, or its sender's crash.
- A run ends when nothing more can be spread, or when `settle` runs out. That's checked once every
  `patience`, so the time of its end may be that much later than its last delivery.
- No alarm rings after that. The last packets' bodies are handed over or held as usual, and release what
  they make ready. If the run had settled, those packets are answered, even after the limit.
- What happens at the very limit is in time, but with `settle 0s`, time runs out with the last event.

### The report
- A run in which some servers miss messages still exits with 0.
- The timeline lists the tree's net change from one event to the next.
- Each packet costs 16 bytes, besides any body and names. It's charged to its message, whenever it's
  sent.
- Deliveries and delays leave out the publisher's own, but `reached` counts it. A delay includes the
  time that a server was down or cut off. One below 50us shows as `0.0ms`.
- A held body isn't lost or wasted. Its wait runs from its arrival, through any downtime, and it counts
  as released even if that takes no time. Those still held are counted on every server, running or not.
- The flood in the totals has each server that got a message send it once to its other neighbors, with
  its names, even if that server still holds it, or got it after time ran out.
