# Notes

## Open questions
- **Should a node slow down when a neighbor stays silent?** The spec gives no pace, so it never does.
  It sends a reminder every `patience`, and a request every `retry` for each message that it's missing.
  A day with 50 of 500 servers down costs 490 MB of signals. A server that announces 2,000 messages and
  dies is sent 2.8 GB of requests in an hour, which takes a minute to simulate. Backing off would save
  most of that, but a server that came back would take longer to catch up.
- **How large may a scenario be?** The spec gives no limit, so a huge `servers` or `times` is accepted,
  and uses up the machine's memory. A limit would refuse it with a message, but might refuse a run
  that a larger machine could do.
- **What if a server dies between saving a message and handing it over?** The spec forbids a second
  hand-over, so the message is saved first, and such a crash would skip it. Only an application that
  commits together with the journal can have both. The simulated servers do both in one step.
- **When may a node forget a message?** The spec doesn't say, so it never does. That lets it answer a
  neighbor that was away for any length of time, but its journal only grows.
- **Is one tree for all publishers enough?** The spec speaks of one. If several servers publish faster
  than a message crosses it, their duplicates prune a loop in more than one place, and the tree keeps
  changing. With 300 servers and 50 messages a second, that costs 1.1 bodies per delivery, and a
  median delay of about 300ms. A tree for each publisher would avoid it, but would cost a flood for
  each.
- **Do fewer bodies matter more than a shorter delay?** The spec's aim is fewer bodies, so a branch is
  asked at once even if it first announced the message as a spare. Leaving that one to wait its turn
  would give the same run a median delay of about 180ms, but 1.2 bodies per delivery.

## What must always hold
1. No node hands the same message to its application twice, even after a restart.
2. A node that hears of a missing message asks its announcers in turn until it gets it.
3. A demoted link still carries announcements.
4. A duplicate demotes its link, and an announced message that fails to arrive promotes one.
5. Whatever is lost on the way, a message reaches every running server that is connected to a running
   server that has it.
6. Once the flood has been pruned, each body is sent about once per server.

## Other rules
- An announcement is repeated until the neighbor confirms that it has the message. A body is only
  sent again when it's asked for.
- A new body promotes the link that brought it, since the other end already treats that as a branch.
  So later messages go whole along it in both directions.
- A branch that announces a message has lost its body, so it's asked at once, if nobody has been yet.
  That counts as its turn.
- A link is also demoted when its neighbor ignores three reminders in a row. It then carries one
  reminder every `patience`, for as long as it's silent, and new messages' announcements. It's still
  asked for the messages that it announced, but only its answer promotes the link.
- A restarted node's links are all spare. It announces its whole journal again, and hears again of
  what it was missing. If every server restarts, the next message has to graft the whole tree.
- Messages may be handed over in any order, and a publisher hands over its own too.
- A message is named `ORIGIN:NUMBER`. A server never uses a number twice.
- A link is shown as a branch if it works and either end sends bodies on it. The timeline lists the
  net change from one event to the next.
- Each packet costs 16 bytes, plus its body. It's charged to its message, whenever it's sent.
- Deliveries and delays leave out the publisher's own, but `reached` counts it. A delay includes the
  time that a server was down or cut off.
- The flood in the totals has each server that got a message send it once to its other neighbors.
- Events at the same time happen in the order of their lines. A packet that's already on its way
  survives a cut, or its sender's crash.
- A server that's down publishes nothing. Restarting one that's running crashes it first.
- A run ends when nothing more can be spread, or when `settle` runs out. Packets that are on their
  way then still arrive, and so do those that they set off, but no alarm rings. A run in which some
  servers miss messages still exits with 0.
- Whether a run can end is checked once every `patience`, so the time of its end may be that much
  later than its last delivery.
- Delays are printed to 0.1ms, so one below 50us shows as `0.0ms`.
- Times go up to 100 years, a body's size to 2^32 - 1, and counts of servers and repeats to 2^31 - 1.
