# Reviews

## 2027-01-06, of 4ae5fa9
I found two bugs, both of speed and only in large scenarios. I saw no wrong answer, lost message or panic.

### What I tried
- About 60 odd inputs and command lines: a byte-order mark, CR LF, no last newline, the edges of numbers,
  times and ranges, a linked file, pipes, and the program's output as its input.
- 6,000 random scenarios of up to 9 servers, with loss, jitter, cuts, crashes, restarts, trims, ties and
  odd timing, under both orders. Once the faults ended, each server had handed over each message once,
  and its trims had dropped each once. A restart then sent nothing. Causal order and names were right,
  both orders had the same trees and packet counts, and a summary had the timeline's totals.
- About 100 larger runs, for time and for bodies per delivery: up to 100,000 servers, a million links
  or 500,000 messages, with rings, full meshes, flapping links and long outages.

### Bug 1: the timeline takes minutes over events that change nothing

    servers 20000
    mesh 6
    at 0s publish 0 100
    at 1s trim 3 times 86400 every 1s

This should take seconds. After the first second no packet is sent, the tree stays as it is, and each
event prints one short line about one server. With `--summary` it takes 0.2 s.

Without it, it took 165 s. With `servers 100000`, `mesh 20` and `times 20000`, I stopped it after 200 s,
at about event 7,300, where the summary takes 7 s. With 500 servers, 86,400 such events take only 1.5 s.

### Bug 2: restarts get slower with every message that has been dropped

    servers 10
    mesh 3
    at 0s publish any 200 times 432000 every 1s
    at 0.5s trim 0..9 times 7200 every 1m
    at 0.6s restart 0..9 times 7200 every 1m

With `--summary`, this should take seconds. Each restart comes just after a trim, so it has next to
nothing to announce, and the restarts add 0.1% to the bytes sent. Without the last line it takes 3 s.

It took 196 s. With half of each count it took 50 s, and with a tenth 1.4 s. README.md warns of the
cost of trimming a long journal, but not of this.

### For the owner to decide
README.md or NOTES.md allows each of these, but they could hurt a user. A `;` here is a line break.

1. **Trimming can make a restarted server much slower to catch up.** In `servers 2; link 0 1 10ms;
   at 0s publish 0 100; at 2s crash 1; at 3s publish 0 100; at 605s restart 1`, server 1 gets 0:2 0.9 s
   after its restart. Add `at 1s trim 0..1`, and that's 19.5 s, as it has nothing to announce. That's
   within `backoff`, but README.md doesn't name it as a cost of trimming.
2. **A message that was held can be dropped after a restart, without a word from the neighbors.** This is
   NOTES.md's open question. In `servers 2; link 0 1 10ms; order causal; at 0s loss 100%;
   at 0s publish 0 1; at 0s loss 0%; at 0s publish 0 1; at 15ms crash 0; at 1s trim 1; at 2s restart 0;
   at 10s crash 0; at 11s restart 1; at 11s trim 1`, the last trim prints `1 dropped, 1 kept`. The
   ticket's words give `0 dropped, 2 kept`. The neighbor does have the message, so nothing is lost.
3. **With `order causal`, one lost message can hold up those after it for good.** End that scenario at
   `at 15ms crash 0`, and server 1 never hands over 0:2. The totals do say `1 still held`.
4. **With several fast publishers, one crash can cost many bodies per server.** `servers 100; mesh 99;
   at 0s publish 0 200; at 5s publish any 200 times 500 every 1ms; at 5.1s crash 0` sends 7.70 bodies
   per delivery, and 1.20 without the crash. A flood sends 99.
5. **After every server restarts, the next message waits `patience` at each hop.** In `servers 300;
   mesh 2; at 0s restart 0..299; at 1s publish 0 200`, time runs out with 77 servers still lacking it.
6. **A long outage can still cost far more than a flood.** `servers 300; mesh 6; at 0s crash 0..29;
   at 1s publish any 100; at 30d restart 0..29` sends 212 MB for one message. A flood sends 174 KB.
7. **Trimming saves the simulator little memory, and is slow behind a dead neighbor.** 1,000 servers and
   2,000 messages take 366 MB, or 325 MB with a trim every ten messages. A day of one message and one
   trim a second takes 35 s with two servers, if one is down.

I couldn't try a crash between saving a message and handing it over, which NOTES.md says would skip it.
The simulator does both in one step.

## 2027-01-07, of d858f75
I found three bugs: one at the edge of `retry`, and two of speed in large scenarios. I saw no wrong
figure, repeated hand-over or panic. The code is as it was at the last review, so its bugs still stand.
A `;` below is a line break.

### What I tried
- 5,000 random scenarios of up to 14 servers, with every kind of fault and a `settle` from 0s to 1h.
  The timeline's changes added up to each drawing, and to its counts of pieces and loops. The rows
  added up to the totals. Adding `show` and `inbox` changed nothing, and two more hours brought nothing
  that was "out of reach". The 2,500 without `trim` printed just what 1964e36 does, from before `trim`.
- 80 runs of 3,000 messages, to see where the tree ends up. With one publisher, it came back to 1.00
  bodies per delivery after jitter, crashes, restarts, a partition and a spell of loss.
- `retry` around a round trip, long lines of announcers, and about 25 odd times, shares and characters.
- About 30 large runs, for time: stars, two hubs, bursts, a million messages, many names on a message,
  a flapping link and a long `settle`.

### Bug 1: when `retry` is exactly a round trip, a broken branch never mends

    servers 3
    mesh 2
    latency 10ms
    retry 20ms
    at 0s publish 0 100 times 100 every 1s
    at 0.5s cut 0 1

The second message should graft 1-2, and each later one should take 2 bodies and at most 20 ms, as
with `retry 21ms`. Every answer comes within the 20 ms that a neighbor gets, and README.md warns of
duplicates only *below* a round trip. NOTES.md's rule 6 has each body sent about once per server.

Every message from 0:3 to 0:100 took 3 bodies and 240 ms. The run ends with `1 branch over
3 servers, in 2 pieces`. A comment in src/link.stet does say that `retry` should exceed a round trip,
but a user isn't told. Nor does README.md say that a shorter one can keep the tree in pieces for good,
as `retry 19ms` does here.

### Bug 2: a long `settle` takes minutes while next to nothing is sent

    servers 20000
    mesh 6
    at 0s publish 0 100
    at 10s loss 100%
    at 10s publish 19999 100
    settle 1d

With `--summary`, this should take about a second, since only one server sends anything after 10s. With
`at 86410s show; settle 0s` for the last line, the same day gives the same totals in 0.6 s. With server
0 as the second publisher, it takes 0.7 s.

It took 303 s. It needs no loss: `servers 100000; mesh 2; at 0s restart 0..99999; at 1s publish 0 200;
settle 1d` took 64 s, and 0.4 s with `at 1d show` in place of the `settle`.

### Bug 3: one flapping link takes minutes in a large network, even in a summary

    servers 100000
    mesh 20
    at 0s publish 0 100
    at 1s cut 99998 99999 times 86400 every 1s
    at 1.5s heal 99998 99999 times 86400 every 1s

With `--summary`, this should take about the 13 s that it does without the last two lines. Each of
those events changes one link, and sends no packet.

I stopped it after 280 s. With `mesh 6` it took 74 s, where as many `crash` and `loss` events take 2 s.

### For the owner to decide
README.md or NOTES.md allows each of these, but they could hurt a user.

1. **A message can be lost with a publisher that outlived it by many round trips.** In `servers 100;
   mesh 6; at 0s restart 0..99; at 10s publish 0 100; at 10.4s crash 0`, nobody else gets it, as the
   publisher's links are all spare. It needs no restart: in `servers 100; mesh 20; at 2s crash 1..10;
   at 0s publish any 200 times 3000 every 5ms`, no body of 2:5 is sent in the 265 ms before the crash.
2. **One slow link sets the pace of every repair.** In `servers 100; mesh 6; link 0 50 5s;
   at 0s publish 0 100; at 20s crash 1..10; at 21s publish 0 100`, `patience` defaults to 100 s. That's
   over the default `settle`, and 44 servers never get 0:2. Without that link, all have it in 0.6 s.
3. **A server with many announcers can wait several times `backoff` once it's back.** In `servers 200;
   mesh 199; latency 20ms; settle 1h; at 0s restart 1; at 0s publish 0 1; at 1s cut 0 1;
   at 2s publish 0 100; at 2.1s cut 1 0..199; at 1h heal 1 2`, server 1 gets 0:2 63 s after the heal,
   and 6 s after it with `backoff 0s`. The link that works loses nothing.
4. **A burst costs far more than README.md's 10 seconds and 370 MB.** `servers 1000; mesh 6;
   at 0s publish any 100 times 2000 every 0s` takes 59 s and 1.2 GB.
5. **The drawing of a deep tree is huge.** `servers 100000; mesh 2`, with no events, prints 7.5 GB.
6. **The outcome reads as a success when every server is down.** `servers 3; mesh 2;
   at 0s publish 0 100; at 0s crash 0..2` delivers nothing, and says `every running server has every
   message`.
