// What the command prints at the edges of `retry` and `patience`, and when waits grow.
import server/scenarios
import ../main { output_of }

with scenarios

// A round trip takes 20ms, and a branch is cut after the first message.
const broken_branch = """
  servers 3
  link 0 1 10ms
  link 0 2 10ms
  link 1 2 10ms
  at 0s publish 0 100 times 4 every 1s
  at 0.5s cut 0 1
  """

test "a broken branch mends when `retry` is exactly a round trip" {
  expect output_of("{broken_branch}\nretry 20ms") == """
    3 servers, 3 links, 0% loss, patience 200ms, retry 20ms

       0.000s  server 0 publishes 0:1, 100 bytes
                 dropped 1-2
                 leaving 2 branches over 3 servers
       0.500s  cut between 0 and 1
                 dropped 0-1
                 leaving 1 branch over 3 servers, in 2 pieces
       1.000s  server 0 publishes 0:2, 100 bytes
                 added   1-2
                 leaving 2 branches over 3 servers
       2.000s  server 0 publishes 0:3, 100 bytes
       3.000s  server 0 publishes 0:4, 100 bytes
       3.200s  the run ends
               0
               └─ 2
                  └─ 1

    message      at  reached  median  slowest  bodies  duplicate  lost  wasted bytes
        0:1  0.000s      3/3  10.0ms   10.0ms       4          2     0           296
        0:2  1.000s      3/3  10.0ms  240.0ms       4          0     2           744
        0:3  2.000s      3/3  10.0ms   20.0ms       2          0     0            64
        0:4  3.000s      3/3  10.0ms   20.0ms       2          0     0            64

    deliveries  8, of 4 messages
    delay       median 10.0ms, 99th percentile 240.0ms, slowest 240.0ms
    bodies      1.50 per delivery (a flood: 2.00)
    sent        2,096 bytes (a flood: 1,856)
    wasted      1,168 bytes: 232 duplicate, 232 lost, 704 signals
    tree        2 branches over 3 servers
    outcome     every running server has every message

    """
}

test "a `retry` below a round trip leaves the tree in pieces" {
  expect output_of("{broken_branch}\nretry 19ms") == """
    3 servers, 3 links, 0% loss, patience 190ms, retry 19ms

       0.000s  server 0 publishes 0:1, 100 bytes
                 dropped 1-2
                 leaving 2 branches over 3 servers
       0.500s  cut between 0 and 1
                 dropped 0-1
                 leaving 1 branch over 3 servers, in 2 pieces
       1.000s  server 0 publishes 0:2, 100 bytes
       2.000s  server 0 publishes 0:3, 100 bytes
       3.000s  server 0 publishes 0:4, 100 bytes
       3.380s  the run ends
               0
               └─ 2
               1

    message      at  reached  median  slowest  bodies  duplicate  lost  wasted bytes
        0:1  0.000s      3/3  10.0ms   10.0ms       4          2     0           360
        0:2  1.000s      3/3  10.0ms  230.0ms       5          1     2           956
        0:3  2.000s      3/3  10.0ms  230.0ms       3          1     0           292
        0:4  3.000s      3/3  10.0ms  230.0ms       3          1     0           292

    deliveries  8, of 4 messages
    delay       median 10.0ms, 99th percentile 230.0ms, slowest 230.0ms
    bodies      1.88 per delivery (a flood: 2.00)
    sent        2,828 bytes (a flood: 1,856)
    wasted      1,900 bytes: 580 duplicate, 232 lost, 1,088 signals
    tree        1 branch over 3 servers, in 2 pieces
    outcome     every running server has every message

    """
}

test "a body that comes at the very end of `patience` grafts nothing" {
  input = """
    servers 3
    link 0 1 30ms
    link 1 2 30ms
    link 0 2 10ms
    retry 60ms
    patience 50ms
    at 0s publish 1 100
    at 1s publish 0 100
    """
  expect output_of(input) == """
    3 servers, 3 links, 0% loss, patience 50ms, retry 60ms

       0.000s  server 1 publishes 1:1, 100 bytes
                 dropped 0-2
                 leaving 2 branches over 3 servers
       1.000s  server 0 publishes 0:1, 100 bytes
       1.100s  the run ends
               0
               └─ 1
                  └─ 2

    message      at  reached  median  slowest  bodies  duplicate  lost  wasted bytes
        1:1  0.000s      3/3  30.0ms   30.0ms       4          2     0           296
        0:1  1.000s      3/3  30.0ms   60.0ms       2          0     0            96

    deliveries  4, of 2 messages
    delay       median 30.0ms, 99th percentile 60.0ms, slowest 60.0ms
    bodies      1.50 per delivery (a flood: 2.00)
    sent        856 bytes (a flood: 928)
    wasted      392 bytes: 232 duplicate, 0 lost, 160 signals
    tree        2 branches over 3 servers
    outcome     every running server has every message

    """
}

test "an announcer that comes back after an hour is asked again within `retry`" {
  input = """
    servers 2
    link 0 1 10ms
    at 0s restart 0
    at 1s publish 0 100
    at 1s crash 0
    at 1h restart 0
    """
  expect output_of(input) == """
    2 servers, 1 link, 0% loss, patience 300ms, retry 30ms

       0.000s  restart 0
       1.000s  server 0 publishes 0:1, 100 bytes
       1.000s  crash 0
                 dropped 0-1
                 leaving 0 branches over 1 server
    3600.000s  restart 0
                 added   0-1
                 leaving 1 branch over 2 servers
    3600.600s  the run ends
               0
               └─ 1

    message      at  reached       median      slowest  bodies  duplicate  lost  wasted bytes
        0:1  1.000s      2/2  3599360.0ms  3599360.0ms       1          0     0         4,304

    deliveries  1, of 1 message
    delay       median 3599360.0ms, 99th percentile 3599360.0ms, slowest 3599360.0ms
    bodies      1.00 per delivery (a flood: 1.00)
    sent        4,420 bytes (a flood: 116)
    wasted      4,304 bytes: 0 duplicate, 0 lost, 4,304 signals
    tree        1 branch over 2 servers
    outcome     every running server has every message

    """
}

// Server 1 is down for an hour, and misses a message.
const outage = """
  servers 2
  link 0 1 10ms
  at 0s crash 1
  at 1s publish 0 100
  at 1h restart 1
  """

test "a server that comes back after an hour waits for the next slow reminder" {
  expect output_of(outage) == """
    2 servers, 1 link, 0% loss, patience 300ms, retry 30ms

       0.000s  crash 1
                 dropped 0-1
                 leaving 0 branches over 1 server
       1.000s  server 0 publishes 0:1, 100 bytes
    3600.000s  restart 1
                 added   0-1
                 leaving 1 branch over 2 servers
    3602.700s  the run ends
               0
               └─ 1

    message      at  reached       median      slowest  bodies  duplicate  lost  wasted bytes
        0:1  1.000s      2/2  3601450.0ms  3601450.0ms       2          0     1         3,908

    deliveries  1, of 1 message
    delay       median 3601450.0ms, 99th percentile 3601450.0ms, slowest 3601450.0ms
    bodies      2.00 per delivery (a flood: 1.00)
    sent        4,024 bytes (a flood: 116)
    wasted      3,908 bytes: 0 duplicate, 116 lost, 3,792 signals
    tree        1 branch over 2 servers
    outcome     every running server has every message

    """
}

test "with `backoff 0s`, reminders never slow down" {
  expect output_of("{outage}\nbackoff 0s", "-s") == """
    2 servers, 1 link, 0% loss, patience 300ms, retry 30ms

    deliveries  1, of 1 message
    delay       median 3599550.0ms, 99th percentile 3599550.0ms, slowest 3599550.0ms
    bodies      2.00 per delivery (a flood: 1.00)
    sent        192,296 bytes (a flood: 116)
    wasted      192,180 bytes: 0 duplicate, 116 lost, 192,064 signals
    tree        1 branch over 2 servers
    outcome     every running server has every message

    """
}

test "a new message doesn't hurry a slow reminder, but a packet from the neighbor does" {
  input = """
    servers 2
    link 0 1 10ms
    backoff 1m
    at 0s cut 0 1
    at 1s publish 0 100
    at 5m publish 0 100
    at 10m heal 0 1
    at 10m publish 1 100
    """
  expect output_of(input) == """
    2 servers, 1 link, 0% loss, patience 300ms, retry 30ms

       0.000s  cut between 0 and 1
                 dropped 0-1
                 leaving 0 branches over 2 servers, in 2 pieces
       1.000s  server 0 publishes 0:1, 100 bytes
     300.000s  server 0 publishes 0:2, 100 bytes
     600.000s  heal between 0 and 1
                 added   0-1
                 leaving 1 branch over 2 servers
     600.000s  server 1 publishes 1:1, 100 bytes
     600.600s  the run ends
               0
               └─ 1

    message        at  reached      median     slowest  bodies  duplicate  lost  wasted bytes
        0:1    1.000s      2/2  599340.0ms  599340.0ms       2          0     1         1,460
        0:2  300.000s      2/2  300340.0ms  300340.0ms       1          0     0            96
        1:1  600.000s      2/2      10.0ms      10.0ms       1          0     0            16

    deliveries  3, of 3 messages
    delay       median 300340.0ms, 99th percentile 599340.0ms, slowest 599340.0ms
    bodies      1.33 per delivery (a flood: 1.00)
    sent        1,920 bytes (a flood: 348)
    wasted      1,572 bytes: 0 duplicate, 116 lost, 1,456 signals
    tree        1 branch over 2 servers
    outcome     every running server has every message

    """
}

test "over links with no latency, one reminder's answer comes before the next reminder" {
  input = """
    servers 3
    link 0 1 0s
    link 0 2 0s
    link 1 2 0s
    at 0s loss 100%
    at 0s publish 0 100
    at 0s loss 0%
    """
  expect output_of(input) == """
    3 servers, 3 links, 0% loss, patience 100ms, retry 10ms

       0.000s  loss becomes 100%
       0.000s  server 0 publishes 0:1, 100 bytes
       0.000s  loss becomes 0%
                 dropped 0-2
                 leaving 2 branches over 3 servers
       0.100s  the run ends
               0
               └─ 1
                  └─ 2

    message      at  reached  median  slowest  bodies  duplicate  lost  wasted bytes
        0:1  0.000s      3/3  10.0ms   10.0ms       5          1     2           428

    deliveries  2, of 1 message
    delay       median 10.0ms, 99th percentile 10.0ms, slowest 10.0ms
    bodies      2.50 per delivery (a flood: 2.00)
    sent        660 bytes (a flood: 464)
    wasted      428 bytes: 116 duplicate, 232 lost, 80 signals
    tree        2 branches over 3 servers
    outcome     every running server has every message

    """
}
