# Reviews

## 2027-01-06, of 4ae5fa9
I found two bugs, both of speed and only in large scenarios. I saw no wrong answer, lost message or panic.

### What I tried
- About 60 odd inputs and command lines: a byte-order mark, CR LF, no last newline, the edges of numbers,
  times and ranges, a linked file, pipes, and the program's output as its input.
- 6,000 random scenarios of up to 9 servers, with loss, jitter, cuts, crashes, restarts, trims, ties and
  odd timing, under both orders. Once the faults ended, each server had handed over each message once,
  and its trims had dropped each once. A restart then sent nothing. Causal order and names were right,
  both orders had the same trees and packet counts, and a summary had the timeline's totals.
- About 100 larger runs, for time and for bodies per delivery: up to 100,000 servers, a million links
  or 500,000 messages, with rings, full meshes, flapping links and long outages.

### Bug 1: the timeline takes minutes over events that change nothing

    servers 20000
    mesh 6
    at 0s publish 0 100
    at 1s trim 3 times 86400 every 1s

This should take seconds. After the first second no packet is sent, the tree stays as it is, and each
event prints one short line about one server. With `--summary` it takes 0.2 s.

Without it, it took 165 s. With `servers 100000`, `mesh 20` and `times 20000`, I stopped it after 200 s,
at about event 7,300, where the summary takes 7 s. With 500 servers, 86,400 such events take only 1.5 s.

### Bug 2: restarts get slower with every message that has been dropped

    servers 10
    mesh 3
    at 0s publish any 200 times 432000 every 1s
    at 0.5s trim 0..9 times 7200 every 1m
    at 0.6s restart 0..9 times 7200 every 1m

With `--summary`, this should take seconds. Each restart comes just after a trim, so it has next to
nothing to announce, and the restarts add 0.1% to the bytes sent. Without the last line it takes 3 s.

It took 196 s. With half of each count it took 50 s, and with a tenth 1.4 s. README.md warns of the
cost of trimming a long journal, but not of this.

### For the owner to decide
README.md or NOTES.md allows each of these, but they could hurt a user. A `;` here is a line break.

1. **Trimming can make a restarted server much slower to catch up.** In `servers 2; link 0 1 10ms;
   at 0s publish 0 100; at 2s crash 1; at 3s publish 0 100; at 605s restart 1`, server 1 gets 0:2 0.9 s
   after its restart. Add `at 1s trim 0..1`, and that's 19.5 s, as it has nothing to announce. That's
   within `backoff`, but README.md doesn't name it as a cost of trimming.
2. **A message that was held can be dropped after a restart, without a word from the neighbors.** This is
   NOTES.md's open question. In `servers 2; link 0 1 10ms; order causal; at 0s loss 100%;
   at 0s publish 0 1; at 0s loss 0%; at 0s publish 0 1; at 15ms crash 0; at 1s trim 1; at 2s restart 0;
   at 10s crash 0; at 11s restart 1; at 11s trim 1`, the last trim prints `1 dropped, 1 kept`. The
   ticket's words give `0 dropped, 2 kept`. The neighbor does have the message, so nothing is lost.
3. **With `order causal`, one lost message can hold up those after it for good.** End that scenario at
   `at 15ms crash 0`, and server 1 never hands over 0:2. The totals do say `1 still held`.
4. **With several fast publishers, one crash can cost many bodies per server.** `servers 100; mesh 99;
   at 0s publish 0 200; at 5s publish any 200 times 500 every 1ms; at 5.1s crash 0` sends 7.70 bodies
   per delivery, and 1.20 without the crash. A flood sends 99.
5. **After every server restarts, the next message waits `patience` at each hop.** In `servers 300;
   mesh 2; at 0s restart 0..299; at 1s publish 0 200`, time runs out with 77 servers still lacking it.
6. **A long outage can still cost far more than a flood.** `servers 300; mesh 6; at 0s crash 0..29;
   at 1s publish any 100; at 30d restart 0..29` sends 212 MB for one message. A flood sends 174 KB.
7. **Trimming saves the simulator little memory, and is slow behind a dead neighbor.** 1,000 servers and
   2,000 messages take 366 MB, or 325 MB with a trim every ten messages. A day of one message and one
   trim a second takes 35 s with two servers, if one is down.

I couldn't try a crash between saving a message and handing it over, which NOTES.md says would skip it.
The simulator does both in one step.
