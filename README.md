# mendcast

Flooding every configuration event to hundreds of servers wastes bandwidth, because each server gets a
copy from each of its neighbors. mendcast has the rules for a broadcast that sends each body about once
per server, and a simulator to try them on. You describe a network and what goes wrong in it, and the
simulator prints the changing tree, the delivery delays and the wasted bytes.

Whole messages go on links that are called *branches*, and only their numbers go on *spare* links. A
duplicate demotes a branch, which prunes the first flood down to a tree. An announced message that fails
to arrive promotes a spare, which mends the tree.

A *server* is a simulated machine, and a *node* is the part of it that follows those rules. The node
lives in memory, so a crash ends it, and a restart makes a new one. The server also has a *journal* of
the messages that it has saved, and an *inbox* that records which of them it has *handed over* to its
application. Those outlast a crash.

## Running it
A *scenario* describes a network, and the events to run over it. This one is scenarios/triangle.txt:

    # Three servers. The first message prunes the flood, and the second mends a cut branch.
    servers 3
    link 0 1 10ms
    link 1 2 10ms
    link 0 2 25ms

    at 0s publish 0 1000
    at 1s cut 1 2
    at 2s publish 0 1000

Build the program, and give it the scenario:

    stet build
    tmp/main scenarios/triangle.txt

It prints this:

    3 servers, 3 links, 0% loss, patience 600ms, retry 60ms

       0.000s  server 0 publishes 0:1, 1,000 bytes
                 dropped 0-2
                 leaving 2 branches over 3 servers
       1.000s  cut between 1 and 2
                 dropped 1-2
                 leaving 1 branch over 3 servers, in 2 pieces
       2.000s  server 0 publishes 0:2, 1,000 bytes
                 added   0-2
                 leaving 2 branches over 3 servers
       3.200s  the run ends
               0
               ├─ 1
               └─ 2

    message      at  reached  median  slowest  bodies  duplicate  lost  wasted bytes
        0:1  0.000s      3/3  10.0ms   20.0ms       4          2     0         2,096
        0:2  2.000s      3/3  10.0ms  675.0ms       4          0     2         2,256

    deliveries  4, of 2 messages
    delay       median 10.0ms, 99th percentile 675.0ms, slowest 675.0ms
    bodies      2.00 per delivery (a flood: 2.00)
    sent        8,416 bytes (a flood: 8,128)
    wasted      4,352 bytes: 2,032 duplicate, 2,032 lost, 288 signals
    tree        2 branches over 3 servers
    outcome     every running server has every message

The *timeline* comes first, and shows each event and how the tree changed after it. A message is named
`ORIGIN:NUMBER`, so 0:2 is server 0's second. Here 0:1 floods the triangle, and its duplicates demote
the slow link 0-2. After the cut, server 2 only hears of 0:2 over that link, so it waits for 600ms and
then asks for it, which makes the link a branch again.

A row for each message follows, and then the totals. Every byte counts as wasted but the first copy that
each server gets. *Signals* are the packets that carry only a number.

The saving shows in a larger run. With `--summary`, the program prints only the totals, and
`tmp/main --summary scenarios/fleet.txt` gives these for a fleet with an outage and a partition:

    500 servers, 1,500 links, 2% loss, patience 539.7ms, retry 53.97ms

    deliveries  149,700, of 300 messages
    delay       median 155.9ms, 99th percentile 17567.1ms, slowest 30967.1ms
    bodies      1.05 per delivery (a flood: 5.01)
    sent        647,294,736 bytes (a flood: 3,013,204,800)
    wasted      46,099,536 bytes: 15,843,120 duplicate, 14,361,216 lost, 15,895,200 signals
    tree        499 branches over 500 servers
    outcome     every running server has every message

A third example, scenarios/mend.txt, crashes a server in the middle of the tree.

The exit code is 1 for a mistake in the scenario, and 2 for a wrong option or a file that can't be read.

## Scenarios
A scenario comes from the named file, or from standard input. The same one always gives the same run.
It begins with `servers`, its other lines may be in any order, and `#` starts a comment.

| Setting | Meaning | Default |
|-|-|-|
| `servers 100` | Servers 0 to 99 | |
| `link 0 1`, `link 0 1 10ms` | A link, with a latency of its own if one is given | |
| `mesh 6` | A ring, plus random links until a server has 6 on average | |
| `latency 10ms`, `latency 5ms 20ms` | Each link's latency, or the range that it's drawn from | `5ms 20ms` |
| `jitter 2ms` | The most that's added to each packet's delay | `0s` |
| `loss 2%` | The share of packets that's lost | `0%` |
| `seed 7` | Decides everything that's random | `1` |
| `retry 50ms` | How long a neighbor gets to answer. It should cover a round trip (see Limits) | The slowest round trip + 10ms |
| `patience 1s` | How long the tree gets to bring a message that has been announced | 10 × `retry` |
| `backoff 1m` | The most that a wait may grow to when nobody answers. It never shortens one, so with `0s` none grows | `20s` |
| `settle 5m` | The longest that servers go on sending after the last event, if the run hasn't settled. Packets on their way still arrive | `60s` |
| `order any`, `order causal` | Whether messages are handed over as they arrive, or in causal order | `any` |

| Event | Meaning |
|-|-|
| `at 1s publish 3 2000` | Server 3 publishes 2,000 bytes. With `any` for 3, a random running server does |
| `at 2s crash 3`, `at 3s restart 3` | A server loses all but its journal and its inbox, or starts again from those |
| `at 4s cut 0 1`, `at 5s heal 0 1` | A link stops carrying packets, or starts again |
| `at 5s trim 3` | Server 3 drops from its journal what it has handed over and all its neighbors have |
| `at 6s loss 30%` | The loss changes |
| `at 7s show` | Draws the tree |
| `at 7s inbox 3` | Lists what server 3 has handed over, what it holds and what those await, even if it's down |

`crash`, `restart`, `trim`, `cut` and `heal` also take ranges, as in `cut 0..49 50..99`. To repeat an
event, end it with words such as `times 100 every 1s`.

A packet that arrives at the very end of a wait is in time, so `retry` may be exactly a round trip.

Nodes back off from an absent server, to save bandwidth. The wait doubles after every ten reminders to a
silent neighbor, and after every ten requests for a missing message, up to `backoff`.

## Causal order
With `order any`, a correction can be handed over before the setting that it corrects. With
`order causal`, a message *follows* every message that its publisher had handed over before publishing
it, and a server *holds* it until it has handed over all of those. When several held messages are
ready, the one that arrived first goes next. Holding delays no packet, since a held message is still
saved, confirmed and passed on.

A message *names* those that it follows directly, and each name adds 8 bytes to every copy of its body.
If many servers publish at once, the next message may name one from each. The timeline shows the names,
and `inbox` shows what a server has handed over, what it holds, and what it lacks that those name:

       0.020s  server 1 publishes 1:1, 100 bytes, after 0:1
       0.035s  the inbox of server 2
               held: 1:1
               awaited: 0:1

Deliveries, `reached` and the outcome count hand-overs, and a delay runs until the hand-over. The totals
also say how often a held message was handed over, and how many are left on all the servers:

    held        1 released, longest wait 40.0ms, 0 still held

## Trimming
A journal grows until it's trimmed, and a restarted server announces what's in it again. `trim` has
each running server in its range drop every message that it has handed over, and that every neighbor
has shown that it has. That includes a neighbor that's down or cut off, and a server that has restarted
has to hear it from each neighbor again. A held message stays, and a server that's down drops nothing.
Trimming sends no packet, and changes no link's role.

The timeline adds up what the event dropped, and what's left in those running servers' journals:

       2.000s  trim 0..49: 1,200 dropped, 3 kept

A message is *retired* once a trim finds that every neighbor has it, and the server never sends or
announces it again. It's *dropped* when it leaves the journal, which is usually in that same trim. A
held message is retired too, so that the same packets go under either order. But it's only dropped by
the first trim after its hand-over, even if the server has restarted since.

A server keeps a dropped message's number, so a late copy is still a duplicate. The message still counts
in `inbox`, the deliveries, `reached` and the outcome.

## Limits
### What a scenario may have
- It may have at most 100,000 servers, and 1,000,000 events, counting repeats. The first line that goes
  over a limit is a mistake.
- A `mesh` may have at most 1,000,000 links, which is servers × degree / 2, rounded down. `link` lines
  don't count toward that.
- Times go up to 100 years, and a body's size goes up to 2^32 - 1 bytes.

### Where a broadcast is slow, costly or stuck
- **A `retry` below a round trip can leave the tree in pieces for good.** Each request is then repeated
  before its answer comes, and the second answer is a duplicate, which demotes the link that was just
  grafted. Messages still arrive, but each one waits `patience` at the break.
- **With `order causal`, if a missing message never comes, those that follow it stay held.** That
  happens if every server that has it stays down or cut off. A gap causes no request, as nodes only ask
  those who announce.
- A publisher with only spare links sends no body until it's asked, so a crash can strand its message.
  After every server restarts, all links are spare, and the next message waits `patience` at each hop.
- One slow link sets the default `retry` and `patience` for all, and can push them past `settle`. A
  single link of 5s makes `patience` 100s, so the run may end before the tree has mended.
- Since nodes back off, a server that comes back may wait up to `backoff` longer, and as much again for
  each packet that's lost. If it has many announcers to ask, that can be several times `backoff`.
- A server that has trimmed may take up to `backoff` to catch up after a restart. It has nothing to
  announce, so its neighbors don't hear that it's back.
- Reminders to a server that stays down can cost far more than a flood. With 30 of 300 servers down for
  30 days, one message costs 212 MB, where a flood sends 174 KB.
- With several fast publishers, one crash can cost several bodies per delivery.

### What the simulator costs
- Memory grows with servers × messages, nothing limits that, and trimming saves little of it. 1,000
  servers and 2,000 messages take about 10 seconds and 370 MB.
- A burst is costly. If those 2,000 messages are published at once, they take about a minute and 1.2 GB.
- The drawing of a deep tree is huge. For a ring of 10,000 servers it's 75 MB, so use `--summary` there.
- The timeline counts the tree's pieces and loops afresh each time that it changes. So use `--summary`
  if a branch flaps thousands of times in a large network.
- Each trim looks through all that's left in the journals. With a dead neighbor that misses 20,000
  messages, 20,000 trims take about 6 seconds.

### What the outcome leaves out
The outcome only counts running servers. So with every server down, it still says that every running
server has every message.

## What's proved
The rules for one server hold for any alarms and any packets from its neighbors, in any order, as long
as nobody forges a message in its name. They're proved for the simulated servers, which can't crash
between saving a message and handing it over. Where a rule says that a node sends something, it's proved
that the node decides to.

### Handing over
- A server never hands its application the same message twice, or uses a number twice, however often it
  trims and restarts.
- A running server saves each body that's new to it, and hands it over at once if it has handed over all
  that the body names. It hands over its own at once.
- No message stays held once its server has handed over all that it names. A crash or a restart changes
  neither what's held, nor its order of arrival, nor what the next message will name.
- With `order causal`, a new message names just those that its publisher has handed over, less any that
  another of those names. With `order any`, it names none.

### Journals
- A trim drops just those messages that a running server has handed over, and of which no neighbor
  still needs reminding. Nothing else takes a message out of a journal.
- A trim sends no packet, hands nothing over, and changes neither a link nor what the next message will
  name. A held message stays held, though it may be retired.
- A server never sends or announces a message that it has dropped, even after a restart. It still
  confirms an announcement of it, and treats a copy as a duplicate.

### Sending and pruning
- A new message goes whole down every branch, and as an announcement over every spare link. A neighbor
  that has already sent or announced it gets a confirmation instead.
- A node sends each neighbor one packet for a new message, and after that sends its body only when
  asked. It sends the very body that it saved, even after a restart, and never announces or
  confirms a message that it hasn't had.
- A duplicate demotes its link, and tells the other end to do the same. A new body or a request promotes
  the link that brought it. Links start as branches, and otherwise change roles only as said below.

### Asking for a missing message
- A running node keeps every announcer of a missing message in a line, with an alarm set, until it
  has the message.
- The first request goes out as soon as a branch announces the message, or else after `patience`.
- When the alarm rings, the node asks the first in line, and promotes that link unless the neighbor is
  silent (see below). Whoever is asked goes to the back, and nobody else's place gets worse.

### Reminding
A *reminder* announces messages again. A neighbor is *silent* once it has ignored three in a row.
- A running node goes on reminding a neighbor of a message until that neighbor shows that it has it.
  That ends the reminders.
- A message is overdue after `retry` on a branch, or `patience` on a spare link. Unless the neighbor is
  silent, a reminder is due within that time of each new message, and other traffic doesn't put it off.
- A reminder announces every message that's overdue, however many there are, and sets the next one.
- A reminder to a silent neighbor announces just one message, and demotes the link. It stays spare until
  the neighbor is heard from.
- A restarted node's links are all spare, and it sets a reminder for each one, of all that's in its
  journal and isn't retired.

### Backing off
- No wait is longer than the largest of `backoff`, `patience` and `retry`.
- A node waits `retry` after each of its first ten requests for a message, and `patience` after each of
  its first ten reminders to a silent neighbor. Later waits are at least that long.
- A new message neither counts as a reminder to a silent neighbor, nor brings one forward. Any packet
  from that neighbor starts the count again, and a wait that had grown then ends within `patience`.
- Any announcement of a missing message starts its count of requests again. If it has been asked for,
  the next request is then due within `retry`. No other packet changes the count or the time.

### A whole run
These hold with any losses, cuts, crashes and restarts.
- With `order causal`, no server hands over a message before one that it follows, even after a restart.
  Every copy of a message has the body and the names that its publisher gave it.
- No server ever drops a message that it hasn't handed over, or that one of its neighbors has yet to
  get.
- No running server is ever wrong to think that a neighbor has had a message.
- A run only counts as *settled* if each running server's messages have been saved by all its running
  neighbors that aren't cut off from it. Some may still be held.
- Up to the last event, each running server's next requests and reminders have their alarms set, for
  just when they're due.
- No alarm rings while a packet that arrives by then has yet to be taken in. So one that arrives at the
  very end of a wait is in time.
- The tree has a link as a branch just when it works and either end sends bodies on it. Each time that
  the timeline looks, it gets that very tree, and is told of a change just when there's one.
- A run starts with its scenario's latencies, loss, jitter, order, `retry`, `patience` and `backoff`.
- The network gives a packet its link's latency plus at most the jitter, and loses one that's sent over
  a cut link.
- Once time has run out on a run that hasn't settled, no packet is sent, or counted as sent.
- A scenario that's accepted is within the limits on servers, mesh links and events.

## What's only tested
### The broadcast
- A message reaches every connected server in the end, despite loss, cuts and crashes. That includes how
  a restarted node catches up, with a backlog of up to 20,000 messages.
- The flood becomes a tree, and each body is sent about once per server. Without loss or jitter, the
  delays are compared with the quickest paths.
- Once a neighbor has shown that it has a message, nothing but a restart starts its reminders again.
- A wait doubles after every ten requests or reminders.
- The same packets go at the same times under either order, with or without trims.
- The ready message that arrived first goes next. Names are sorted, and leave out all that another of
  them follows. Runs with random faults are compared with a slow model of those rules.

### The simulator
- Each packet that a node sends is put on the network. One that isn't lost arrives on time, and is given
  to its node. Loss and jitter come out as they should.
- Alarms ring in order, and go on ringing after the last event.
- Servers get the neighbors that the scenario gives them, and the run gets its `settle`. Each event
  affects just the servers and links that it names.
- A run does settle, and ends at the first check after that. If time runs out instead, the packets on
  their way still arrive, and are handed over.
- Large scenarios in which little happens are quick. test/pace.sh times them.

### Input and output
- A scenario is read as this page describes. One that's right at the limits is accepted, and a refusal
  names the right line.
- The timeline draws the tree and lists its changes correctly. A trim's counts, an inbox's rows, the
  outcome's wording and the numbers in the report are right.

A node checks at run time that a packet or a reminder names one of its neighbors, and panics if not.
Indexes and arithmetic that the compiler can't prove safe are checked at run time too.

## The code
- src/node.stet has the rules, with its links and searches in src/link.stet and src/search.stet. A node
  uses no clock, disk or socket, so another host could run it, with bodies of any type. It knows nothing
  of order, since the names travel inside the body. src/terms/ spells out its claims, rule by rule.
- src/server.stet is the simulated host. Its src/inbox.stet keeps what it has saved and handed over, and
  src/backlog.stet decides when a held message goes.
- src/simulation.stet runs the servers over src/network.stet, and src/tally.stet counts what that costs.
  src/fleet.stet works out the tree. Three modules keep large runs quick: src/watch.stet follows the tree
  for the timeline, src/settling.stet sees when a run can end, and src/publishers.stet chooses for
  `publish any`.
- src/scenario.stet reads a scenario, and src/story.stet prints its run.

A module's own tests are beside it. src/command/ tests what the command prints, src/runs/ tests whole
runs, and src/models/ compares those with slow models. The scripts in test/ run the built program on
large scenarios. To check everything, run `stet prove --thorough` and `stet test --thorough --scripts`.
