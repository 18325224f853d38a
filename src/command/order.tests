// What the command prints of hand-overs, under `order any` and `order causal`.
import server/scenarios
import ../main { output_of, triangle }

with scenarios

// Server 2 misses a setting, and gets server 1's correction of it first.
const correction = """
  servers 3
  link 0 1 10ms
  link 1 2 10ms
  at 0s cut 1 2
  at 0s publish 0 100
  at 15ms heal 1 2
  at 20ms publish 1 100
  at 35ms inbox 2
  at 1s inbox 2
  """

test "an inbox shows a correction being handed over before what it corrects" {
  expect output_of(correction) == """
    3 servers, 2 links, 0% loss, patience 300ms, retry 30ms

       0.000s  cut between 1 and 2
                 dropped 1-2
                 leaving 1 branch over 3 servers, in 2 pieces
       0.000s  server 0 publishes 0:1, 100 bytes
       0.015s  heal between 1 and 2
                 added   1-2
                 leaving 2 branches over 3 servers
       0.020s  server 1 publishes 1:1, 100 bytes
       0.035s  the inbox of server 2
               handed: 1:1
       1.000s  the inbox of server 2
               handed: 1:1 0:1
       1.000s  the run ends
               0
               └─ 1
                  └─ 2

    message      at  reached  median  slowest  bodies  duplicate  lost  wasted bytes
        0:1  0.000s      3/3  10.0ms   70.0ms       3          0     1           212
        1:1  0.020s      3/3  10.0ms   10.0ms       2          0     0            32

    deliveries  4, of 2 messages
    delay       median 10.0ms, 99th percentile 70.0ms, slowest 70.0ms
    bodies      1.25 per delivery (a flood: 1.00)
    sent        708 bytes (a flood: 464)
    wasted      244 bytes: 0 duplicate, 116 lost, 128 signals
    tree        2 branches over 3 servers
    outcome     every running server has every message

    """
}

test "with `order causal`, a correction is held until what it corrects has come" {
  expect output_of("{correction}\norder causal") == """
    3 servers, 2 links, 0% loss, patience 300ms, retry 30ms

       0.000s  cut between 1 and 2
                 dropped 1-2
                 leaving 1 branch over 3 servers, in 2 pieces
       0.000s  server 0 publishes 0:1, 100 bytes
       0.015s  heal between 1 and 2
                 added   1-2
                 leaving 2 branches over 3 servers
       0.020s  server 1 publishes 1:1, 100 bytes, after 0:1
       0.035s  the inbox of server 2
               held: 1:1
               awaited: 0:1
       1.000s  the inbox of server 2
               handed: 0:1 1:1
       1.000s  the run ends
               0
               └─ 1
                  └─ 2

    message      at  reached  median  slowest  bodies  duplicate  lost  wasted bytes
        0:1  0.000s      3/3  10.0ms   70.0ms       3          0     1           212
        1:1  0.020s      3/3  10.0ms   50.0ms       2          0     0            32

    deliveries  4, of 2 messages
    delay       median 10.0ms, 99th percentile 70.0ms, slowest 70.0ms
    held        1 released, longest wait 40.0ms, 0 still held
    bodies      1.25 per delivery (a flood: 1.00)
    sent        724 bytes (a flood: 480)
    wasted      244 bytes: 0 duplicate, 116 lost, 128 signals
    tree        2 branches over 3 servers
    outcome     every running server has every message

    """
}

test "an inbox shows what's held, and what that's waiting for" {
  input = """
    servers 2
    link 0 1 10ms
    order causal
    at 0s cut 0 1
    at 0s publish 0 1
    at 0s heal 0 1
    at 0s publish 0 1 times 2 every 0s
    at 10ms publish 1 1
    at 10ms inbox 1
    """
  expect output_of(input).contains("""
       0.010s  the inbox of server 1
               handed: 1:1
               held: 0:2 0:3
               awaited: 0:1
    """)
}

test "an inbox can be repeated, has no row while it's empty, and isn't in a summary" {
  quiet = "servers 1\nat 1s publish 0 1 times 11 every 0s\nat 1s crash 0\n"
  input = "{quiet}at 0s inbox 0 times 2 every 1s"
  whole = output_of(input)
  expect whole.contains("0.000s  the inbox of server 0\n   1.000s  server 0 publishes 0:1,")
  expect whole.lines()[16..20] == [
    "   1.000s  the inbox of server 0",
    "           handed: 0:1 0:2 0:3 0:4 0:5 0:6 0:7 0:8 0:9 0:10",
    "           handed: 0:11",
    "   1.000s  the run ends",
  ]
  expect output_of(input, "-s") == output_of(quiet, "-s")
}

test "a publish line ends with the message's names, even after a restart" {
  input = "{triangle}\norder causal\nat 1s publish 2 5\nat 9s restart 1\nat 9s publish 1 5"
  expect output_of(input).lines().filter(line => line.contains("publishes")) == [
    "   0.000s  server 0 publishes 0:1, 984 bytes",
    "   1.000s  server 0 publishes 0:2, 984 bytes, after 0:1",
    "   1.000s  server 2 publishes 2:1, 5 bytes, after 0:1",
    "   9.000s  server 1 publishes 1:1, 5 bytes, after 0:2 2:1",
  ]
}

test "held messages are released in their order of arrival" {
  input = """
    servers 4
    link 0 1 5ms
    link 1 2 5ms
    link 2 3 10ms
    retry 100ms
    order causal
    at 0s cut 2 3
    at 0s publish 0 50
    at 20ms heal 2 3
    at 20ms publish 1 50 times 10 every 0s
    at 20ms publish 2 50
    at 20ms publish 0 50
    at 50ms inbox 3
    at 2s publish 3 50
    at 2s inbox 3
    """
  expect output_of(input) == """
    4 servers, 3 links, 0% loss, patience 1s, retry 100ms

       0.000s  cut between 2 and 3
                 dropped 2-3
                 leaving 2 branches over 4 servers, in 2 pieces
       0.000s  server 0 publishes 0:1, 50 bytes
       0.020s  heal between 2 and 3
                 added   2-3
                 leaving 3 branches over 4 servers
       0.020s  server 1 publishes 1:1, 50 bytes, after 0:1
       0.020s  server 1 publishes 1:2, 50 bytes, after 1:1
       0.020s  server 1 publishes 1:3, 50 bytes, after 1:2
       0.020s  server 1 publishes 1:4, 50 bytes, after 1:3
       0.020s  server 1 publishes 1:5, 50 bytes, after 1:4
       0.020s  server 1 publishes 1:6, 50 bytes, after 1:5
       0.020s  server 1 publishes 1:7, 50 bytes, after 1:6
       0.020s  server 1 publishes 1:8, 50 bytes, after 1:7
       0.020s  server 1 publishes 1:9, 50 bytes, after 1:8
       0.020s  server 1 publishes 1:10, 50 bytes, after 1:9
       0.020s  server 2 publishes 2:1, 50 bytes, after 0:1
       0.020s  server 0 publishes 0:2, 50 bytes, after 0:1
       0.050s  the inbox of server 3
               held: 2:1 1:1 1:2 1:3 1:4 1:5 1:6 1:7 1:8 1:9
               held: 1:10 0:2
               awaited: 0:1
       2.000s  server 3 publishes 3:1, 50 bytes, after 0:2 1:10 2:1
       2.000s  the inbox of server 3
               handed: 0:1 2:1 1:1 1:2 1:3 1:4 1:5 1:6 1:7 1:8
               handed: 1:9 1:10 0:2 3:1
       3.000s  the run ends
               0
               └─ 1
                  └─ 2
                     └─ 3

    message      at  reached  median  slowest  bodies  duplicate  lost  wasted bytes
        0:1  0.000s      4/4  10.0ms  140.0ms       4          0     1           146
        1:1  0.020s      4/4   5.0ms  120.0ms       3          0     0            48
        1:2  0.020s      4/4   5.0ms  120.0ms       3          0     0            48
        1:3  0.020s      4/4   5.0ms  120.0ms       3          0     0            48
        1:4  0.020s      4/4   5.0ms  120.0ms       3          0     0            48
        1:5  0.020s      4/4   5.0ms  120.0ms       3          0     0            48
        1:6  0.020s      4/4   5.0ms  120.0ms       3          0     0            48
        1:7  0.020s      4/4   5.0ms  120.0ms       3          0     0            48
        1:8  0.020s      4/4   5.0ms  120.0ms       3          0     0            48
        1:9  0.020s      4/4   5.0ms  120.0ms       3          0     0            48
       1:10  0.020s      4/4   5.0ms  120.0ms       3          0     0            48
        2:1  0.020s      4/4  10.0ms  120.0ms       3          0     0            48
        0:2  0.020s      4/4  10.0ms  120.0ms       3          0     0            48
        3:1  2.000s      4/4  15.0ms   20.0ms       3          0     0            48

    deliveries  42, of 14 messages
    delay       median 5.0ms, 99th percentile 140.0ms, slowest 140.0ms
    held        12 released, longest wait 110.0ms, 0 still held
    bodies      1.02 per delivery (a flood: 1.00)
    sent        3,902 bytes (a flood: 3,132)
    wasted      770 bytes: 0 duplicate, 66 lost, 704 signals
    tree        3 branches over 4 servers
    outcome     every running server has every message

    """
}

test "messages stay held if what they follow never comes, even on a server that's down" {
  input = """
    servers 3
    link 0 1 10ms
    link 1 2 10ms
    order causal
    at 0s loss 100%
    at 0s publish 0 1000
    at 0s loss 0%
    at 0s publish 0 1000
    at 1ms crash 0
    at 1s publish 1 1000
    at 2s inbox 2
    at 2s crash 2
    """
  expect output_of(input) == """
    3 servers, 2 links, 0% loss, patience 300ms, retry 30ms

       0.000s  loss becomes 100%
       0.000s  server 0 publishes 0:1, 1,000 bytes
       0.000s  loss becomes 0%
       0.000s  server 0 publishes 0:2, 1,000 bytes, after 0:1
       0.001s  crash 0
                 dropped 0-1
                 leaving 1 branch over 2 servers
       1.000s  server 1 publishes 1:1, 1,000 bytes
       2.000s  the inbox of server 2
               handed: 1:1
               held: 0:2
               awaited: 0:1
       2.000s  crash 2
                 dropped 1-2
                 leaving 0 branches over 1 server
       2.000s  the run ends
               1
               down: 0 2

    message      at  reached  median  slowest  bodies  duplicate  lost  wasted bytes
        0:1  0.000s      1/3       -        -       1          0     1         1,016
        0:2  0.000s      1/3       -        -       2          0     0            32
        1:1  1.000s      2/3  10.0ms   10.0ms       2          0     1         1,128

    deliveries  1, of 3 messages
    delay       median 10.0ms, 99th percentile 10.0ms, slowest 10.0ms
    held        0 released, longest wait -, 2 still held
    bodies      5.00 per delivery (a flood: 5.00)
    sent        5,240 bytes (a flood: 5,096)
    wasted      2,176 bytes: 0 duplicate, 2,032 lost, 144 signals
    tree        0 branches over 1 server
    outcome     1 running server lacks messages that are out of reach

    """
}

test "a crash keeps what's held, and what the next message must follow" {
  input = """
    servers 2
    link 0 1 10ms
    order causal
    at 0s publish 0 100
    at 1s cut 0 1
    at 1s publish 0 100
    at 1001ms heal 0 1
    at 1002ms publish 0 100
    at 1015ms crash 1
    at 1020ms inbox 1
    at 2s cut 0 1
    at 2s restart 0..1
    at 2s publish 1 100
    at 2s inbox 1
    at 3s heal 0 1
    at 6s restart 1
    at 6s publish 1 100
    at 7s inbox 1
    """
  expect output_of(input) == """
    2 servers, 1 link, 0% loss, patience 300ms, retry 30ms

       0.000s  server 0 publishes 0:1, 100 bytes
       1.000s  cut between 0 and 1
                 dropped 0-1
                 leaving 0 branches over 2 servers, in 2 pieces
       1.000s  server 0 publishes 0:2, 100 bytes, after 0:1
       1.001s  heal between 0 and 1
                 added   0-1
                 leaving 1 branch over 2 servers
       1.002s  server 0 publishes 0:3, 100 bytes, after 0:2
       1.015s  crash 1
                 dropped 0-1
                 leaving 0 branches over 1 server
       1.020s  the inbox of server 1
               handed: 0:1
               held: 0:3
               awaited: 0:2
       2.000s  cut between 0 and 1
       2.000s  restart 0..1
                 leaving 0 branches over 2 servers, in 2 pieces
       2.000s  server 1 publishes 1:1, 100 bytes, after 0:1
       2.000s  the inbox of server 1
               handed: 0:1 1:1
               held: 0:3
               awaited: 0:2
       3.000s  heal between 0 and 1
                 added   0-1
                 leaving 1 branch over 2 servers
       6.000s  restart 1
       6.000s  server 1 publishes 1:2, 100 bytes, after 0:3 1:1
       7.000s  the inbox of server 1
               handed: 0:1 1:1 0:2 0:3 1:2
       7.000s  the run ends
               0
               └─ 1

    message      at  reached    median   slowest  bodies  duplicate  lost  wasted bytes
        0:1  0.000s      2/2    10.0ms    10.0ms       1          0     0           208
        0:2  1.000s      2/2  2830.0ms  2830.0ms       2          0     1           364
        0:3  1.002s      2/2  2828.0ms  2828.0ms       1          0     0           208
        1:1  2.000s      2/2  1830.0ms  1830.0ms       1          0     0           160
        1:2  6.000s      2/2    30.0ms    30.0ms       1          0     0            48

    deliveries  5, of 5 messages
    delay       median 1830.0ms, 99th percentile 2830.0ms, slowest 2830.0ms
    held        1 released, longest wait 2818.0ms, 0 still held
    bodies      1.20 per delivery (a flood: 1.00)
    sent        1,608 bytes (a flood: 620)
    wasted      988 bytes: 0 duplicate, 124 lost, 864 signals
    tree        1 branch over 2 servers
    outcome     every running server has every message

    """
}

test "the last packets still release what they make ready" {
  input = """
    servers 3
    link 0 1 10ms
    link 1 2 10ms
    settle 0s
    order causal
    at 0s loss 100%
    at 0s publish 0 1000
    at 0s loss 0%
    at 0s publish 0 1000
    at 55ms inbox 1
    """
  expect output_of(input) == """
    3 servers, 2 links, 0% loss, patience 300ms, retry 30ms

       0.000s  loss becomes 100%
       0.000s  server 0 publishes 0:1, 1,000 bytes
       0.000s  loss becomes 0%
       0.000s  server 0 publishes 0:2, 1,000 bytes, after 0:1
       0.055s  the inbox of server 1
               held: 0:2
               awaited: 0:1
       0.060s  the run ends
               0
               └─ 1
                  └─ 2

    message      at  reached  median  slowest  bodies  duplicate  lost  wasted bytes
        0:1  0.000s      2/3  60.0ms   60.0ms       2          0     1         1,048
        0:2  0.000s      2/3  60.0ms   60.0ms       2          0     0            32

    deliveries  2, of 2 messages
    delay       median 60.0ms, 99th percentile 60.0ms, slowest 60.0ms
    held        1 released, longest wait 50.0ms, 1 still held
    bodies      2.00 per delivery (a flood: 2.00)
    sent        4,144 bytes (a flood: 4,080)
    wasted      1,080 bytes: 0 duplicate, 1,016 lost, 64 signals
    tree        2 branches over 3 servers
    outcome     time ran out, and 1 running server lacks messages

    """
}
