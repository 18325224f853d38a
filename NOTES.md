# Notes

## Open questions
- **What if a server dies between saving a message and handing it over?** The spec forbids a second
  hand-over, so the message is saved first, and such a crash would skip it. Only an application that
  commits together with the journal can have both. The simulated servers do both in one step.
- **When may a node forget a message?** The spec doesn't say, so it never does. That lets it answer a
  neighbor that was away for any length of time, but its journal only grows.

## What must always hold
1. No node hands the same message to its application twice, even after a restart.
2. A node that hears of a missing message asks its announcers in turn until it gets it.
3. A demoted link still carries announcements.
4. A duplicate demotes its link, and an announced message that fails to arrive promotes one.
5. Whatever is lost on the way, a message reaches every running server that is connected to a running
   server that has it.
6. Once the flood has been pruned, each body is sent about once per server.
