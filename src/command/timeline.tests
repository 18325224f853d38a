// How the timeline tells of events, and of the changes to the tree.
import server/scenarios
import ../main { output_of }

with scenarios

test "the timeline names every kind of event, and notices a server that had no branch" {
  events = """
    servers 3
    link 0 1 10ms
    loss 2.5%
    at 0s loss 0%
    at 1s crash 2
    at 2s crash 0..1
    at 3s publish 0 1
    at 3s publish any 1
    at 4s restart 0..2
    at 5s cut 0 1
    at 6s heal 0 1
    """
  expect output_of(events).lines().first_items(15).join("\n") == """
    3 servers, 1 link, 2.5% loss, patience 300ms, retry 30ms

       0.000s  loss becomes 0%
       1.000s  crash 2
                 leaving 1 branch over 2 servers
       2.000s  crash 0..1
                 dropped 0-1
                 leaving 0 branches over 0 servers
       3.000s  server 0 is down, and publishes nothing
       3.000s  every server is down, so nothing is published
       4.000s  restart 0..2
                 leaving 0 branches over 3 servers, in 3 pieces
       5.000s  cut between 0 and 1
       6.000s  heal between 0 and 1
       6.000s  the run ends
    """
}

test "the timeline shows each change to the tree, and none for events that leave it" {
  input = """
    servers 4
    link 0 1 10ms
    link 0 2 10ms
    link 1 2 10ms
    at 0s publish 0 100
    at 1s cut 1 2
    at 2s heal 1 2
    at 3s crash 3
    at 4s cut 0 1
    at 5s heal 0 1
    at 6s loss 100%
    at 6s publish 0 100
    at 6s trim 2 times 3 every 100ms
    at 7s loss 0%
    at 7s trim 2 times 3 every 500ms
    """
  expect output_of(input) == """
    4 servers, 3 links, 0% loss, patience 300ms, retry 30ms

       0.000s  server 0 publishes 0:1, 100 bytes
                 dropped 1-2
                 leaving 2 branches over 4 servers, in 2 pieces
       1.000s  cut between 1 and 2
       2.000s  heal between 1 and 2
       3.000s  crash 3
                 leaving 2 branches over 3 servers
       4.000s  cut between 0 and 1
                 dropped 0-1
                 leaving 1 branch over 3 servers, in 2 pieces
       5.000s  heal between 0 and 1
                 added   0-1
                 leaving 2 branches over 3 servers
       6.000s  loss becomes 100%
       6.000s  server 0 publishes 0:2, 100 bytes
       6.000s  trim 2: 1 dropped, 0 kept
       6.100s  trim 2: 0 dropped, 0 kept
       6.200s  trim 2: 0 dropped, 0 kept
       7.000s  loss becomes 0%
       7.000s  trim 2: 0 dropped, 0 kept
       7.500s  trim 2: 1 dropped, 0 kept
       8.000s  trim 2: 0 dropped, 0 kept
       8.000s  the run ends
               0
               ├─ 1
               └─ 2
               down: 3

    message      at  reached    median   slowest  bodies  duplicate  lost  wasted bytes
        0:1  0.000s      3/4    10.0ms    10.0ms       4          2     0           296
        0:2  6.000s      3/4  1050.0ms  1050.0ms       4          0     2           584

    deliveries  4, of 2 messages
    delay       median 10.0ms, 99th percentile 1050.0ms, slowest 1050.0ms
    bodies      2.00 per delivery (a flood: 2.00)
    sent        1,344 bytes (a flood: 928)
    wasted      880 bytes: 232 duplicate, 232 lost, 416 signals
    tree        2 branches over 3 servers
    outcome     every running server has every message

    """
}

test "the timeline shows loops, and cuts and heals between ranges that overlap" {
  input = """
    servers 5
    link 0 1 10ms
    link 0 2 11ms
    link 1 2 13ms
    link 1 3 17ms
    link 2 3 19ms
    link 3 4 7ms
    at 0s crash 4
    at 0s show
    at 1s cut 1..3 1..3
    at 1s show
    at 2s heal 2..3 0..2
    at 3s publish 3 100
    at 5s restart 4
    """
  expect output_of(input) == """
    5 servers, 6 links, 0% loss, patience 480ms, retry 48ms

       0.000s  crash 4
                 dropped 3-4
                 leaving 5 branches over 4 servers, with 2 loops
       0.000s  the tree
               0
               ├─ 1
               │  └─ 3
               └─ 2
               loops: 1-2 2-3
               down: 4
       1.000s  cut between 1..3 and 1..3
                 dropped 1-2 1-3 2-3
                 leaving 2 branches over 4 servers, in 2 pieces
       1.000s  the tree
               0
               ├─ 1
               └─ 2
               3
               down: 4
       2.000s  heal between 2..3 and 0..2
                 added   1-2 1-3 2-3
                 leaving 5 branches over 4 servers, with 2 loops
       3.000s  server 3 publishes 3:1, 100 bytes
                 dropped 0-2 1-2
                 leaving 3 branches over 4 servers
       5.000s  restart 4
                 added   3-4
                 leaving 4 branches over 5 servers
       5.960s  the run ends
               0
               └─ 1
                  └─ 3
                     ├─ 2
                     └─ 4

    message      at  reached  median   slowest  bodies  duplicate  lost  wasted bytes
        3:1  3.000s      5/5  19.0ms  2613.0ms       9          4     1           868

    deliveries  4, of 1 message
    delay       median 19.0ms, 99th percentile 2613.0ms, slowest 2613.0ms
    bodies      2.25 per delivery (a flood: 2.00)
    sent        1,332 bytes (a flood: 928)
    wasted      868 bytes: 464 duplicate, 116 lost, 288 signals
    tree        4 branches over 5 servers
    outcome     every running server has every message

    """
}
