// What the command prints when journals are trimmed.
import server/scenarios { CommandResult, run_command, write_file }
import ../main { output_of, with_tool }

with scenarios

test "a trim waits for each confirmation, and a server with no neighbors waits for nobody" {
  input = """
    servers 3
    link 0 1 10ms
    at 0s publish 0 100
    at 0s publish 2 100
    at 0s trim 0..2 times 4 every 10ms
    """
  expect output_of(input) == """
    3 servers, 1 link, 0% loss, patience 300ms, retry 30ms

       0.000s  server 0 publishes 0:1, 100 bytes
       0.000s  server 2 publishes 2:1, 100 bytes
       0.000s  trim 0..2: 1 dropped, 1 kept
       0.010s  trim 0..2: 1 dropped, 1 kept
       0.020s  trim 0..2: 1 dropped, 0 kept
       0.030s  trim 0..2: 0 dropped, 0 kept
       0.030s  the run ends
               0
               └─ 1
               2

    message      at  reached  median  slowest  bodies  duplicate  lost  wasted bytes
        0:1  0.000s      2/3  10.0ms   10.0ms       1          0     0            16
        2:1  0.000s      1/3       -        -       0          0     0             0

    deliveries  1, of 2 messages
    delay       median 10.0ms, 99th percentile 10.0ms, slowest 10.0ms
    bodies      1.00 per delivery (a flood: 1.00)
    sent        132 bytes (a flood: 116)
    wasted      16 bytes: 0 duplicate, 0 lost, 16 signals
    tree        1 branch over 3 servers, in 2 pieces
    outcome     3 running servers lack messages that are out of reach

    """
}

test "a trim keeps what a dead neighbor lacks, and leaves out a server that's down" {
  input = """
    servers 3
    link 0 1 10ms
    link 1 2 10ms
    at 0s publish 0 100
    at 1s crash 2
    at 1s publish 0 100
    at 2s trim 1..2
    at 3s trim 0
    at 3s trim 2
    """
  expect output_of(input) == """
    3 servers, 2 links, 0% loss, patience 300ms, retry 30ms

       0.000s  server 0 publishes 0:1, 100 bytes
       1.000s  crash 2
                 dropped 1-2
                 leaving 1 branch over 2 servers
       1.000s  server 0 publishes 0:2, 100 bytes
       2.000s  trim 1..2: 1 dropped, 1 kept
       3.000s  trim 0: 2 dropped, 0 kept
       3.000s  trim 2: 0 dropped, 0 kept
       3.000s  the run ends
               0
               └─ 1
               down: 2

    message      at  reached  median  slowest  bodies  duplicate  lost  wasted bytes
        0:1  0.000s      3/3  10.0ms   20.0ms       2          0     0            32
        0:2  1.000s      2/3  10.0ms   10.0ms       2          0     1           292

    deliveries  3, of 2 messages
    delay       median 10.0ms, 99th percentile 20.0ms, slowest 20.0ms
    bodies      1.33 per delivery (a flood: 1.33)
    sent        672 bytes (a flood: 464)
    wasted      324 bytes: 0 duplicate, 116 lost, 208 signals
    tree        1 branch over 2 servers
    outcome     every running server has every message

    """
}

test "a trim keeps a message for a neighbor that's cut off" {
  input = """
    servers 3
    link 0 1 10ms
    link 1 2 10ms
    at 0s cut 1 2
    at 0s publish 0 100
    at 1s trim 0..2
    at 2s heal 1 2
    at 5s trim 0..2
    """
  expect output_of(input) == """
    3 servers, 2 links, 0% loss, patience 300ms, retry 30ms

       0.000s  cut between 1 and 2
                 dropped 1-2
                 leaving 1 branch over 3 servers, in 2 pieces
       0.000s  server 0 publishes 0:1, 100 bytes
       1.000s  trim 0..2: 1 dropped, 1 kept
       2.000s  heal between 1 and 2
                 added   1-2
                 leaving 2 branches over 3 servers
       5.000s  trim 0..2: 2 dropped, 0 kept
       5.000s  the run ends
               0
               └─ 1
                  └─ 2

    message      at  reached  median   slowest  bodies  duplicate  lost  wasted bytes
        0:1  0.000s      3/3  10.0ms  2260.0ms       3          0     1           340

    deliveries  2, of 1 message
    delay       median 10.0ms, 99th percentile 2260.0ms, slowest 2260.0ms
    bodies      1.50 per delivery (a flood: 1.00)
    sent        572 bytes (a flood: 232)
    wasted      340 bytes: 0 duplicate, 116 lost, 224 signals
    tree        2 branches over 3 servers
    outcome     every running server has every message

    """
}

test "a trim keeps a held message until it's handed over" {
  input = """
    servers 2
    link 0 1 10ms
    retry 100ms
    order causal
    at 0s loss 100%
    at 0s publish 0 100
    at 0s loss 0%
    at 0s publish 0 100
    at 0s publish 1 100
    at 50ms trim 1
    at 50ms inbox 1
    at 1s trim 1
    at 1s inbox 1
    """
  expect output_of(input) == """
    2 servers, 1 link, 0% loss, patience 1s, retry 100ms

       0.000s  loss becomes 100%
       0.000s  server 0 publishes 0:1, 100 bytes
       0.000s  loss becomes 0%
       0.000s  server 0 publishes 0:2, 100 bytes, after 0:1
       0.000s  server 1 publishes 1:1, 100 bytes
       0.050s  trim 1: 1 dropped, 1 kept
       0.050s  the inbox of server 1
               handed: 1:1
               held: 0:2
               awaited: 0:1
       1.000s  trim 1: 2 dropped, 0 kept
       1.000s  the inbox of server 1
               handed: 1:1 0:1 0:2
       1.000s  the run ends
               0
               └─ 1

    message      at  reached   median  slowest  bodies  duplicate  lost  wasted bytes
        0:1  0.000s      2/2  130.0ms  130.0ms       2          0     1           164
        0:2  0.000s      2/2  130.0ms  130.0ms       1          0     0            16
        1:1  0.000s      2/2   10.0ms   10.0ms       1          0     0            16

    deliveries  3, of 3 messages
    delay       median 130.0ms, 99th percentile 130.0ms, slowest 130.0ms
    held        1 released, longest wait 120.0ms, 0 still held
    bodies      1.33 per delivery (a flood: 1.00)
    sent        552 bytes (a flood: 356)
    wasted      196 bytes: 0 duplicate, 116 lost, 80 signals
    tree        1 branch over 2 servers
    outcome     every running server has every message

    """
}

test "a restarted server announces only what a trim left, and its inbox still has it all" {
  input = """
    servers 3
    link 0 1 10ms
    link 1 2 10ms
    at 0s publish 0 100 times 3 every 100ms
    at 1s trim 0..2
    at 2s publish 2 100
    at 3s restart 1
    at 4s inbox 1
    """
  expect output_of(input) == """
    3 servers, 2 links, 0% loss, patience 300ms, retry 30ms

       0.000s  server 0 publishes 0:1, 100 bytes
       0.100s  server 0 publishes 0:2, 100 bytes
       0.200s  server 0 publishes 0:3, 100 bytes
       1.000s  trim 0..2: 9 dropped, 0 kept
       2.000s  server 2 publishes 2:1, 100 bytes
       3.000s  restart 1
       4.000s  the inbox of server 1
               handed: 0:1 0:2 0:3 2:1
       4.000s  the run ends
               0
               └─ 1
                  └─ 2

    message      at  reached  median  slowest  bodies  duplicate  lost  wasted bytes
        0:1  0.000s      3/3  10.0ms   20.0ms       2          0     0            32
        0:2  0.100s      3/3  10.0ms   20.0ms       2          0     0            32
        0:3  0.200s      3/3  10.0ms   20.0ms       2          0     0            32
        2:1  2.000s      3/3  10.0ms   20.0ms       2          0     0            96

    deliveries  8, of 4 messages
    delay       median 10.0ms, 99th percentile 20.0ms, slowest 20.0ms
    bodies      1.00 per delivery (a flood: 1.00)
    sent        1,120 bytes (a flood: 928)
    wasted      192 bytes: 0 duplicate, 0 lost, 192 signals
    tree        2 branches over 3 servers
    outcome     every running server has every message

    """
}

test "a restarted server has to hear from each neighbor again before it drops a message" {
  input = """
    servers 3
    link 0 1 10ms
    link 1 2 10ms
    at 0s publish 0 100 times 2 every 0s
    at 1s restart 1
    at 1s trim 1
    at 2s trim 1
    at 3s restart 1
    at 3s trim 1
    """
  expect output_of(input) == """
    3 servers, 2 links, 0% loss, patience 300ms, retry 30ms

       0.000s  server 0 publishes 0:1, 100 bytes
       0.000s  server 0 publishes 0:2, 100 bytes
       1.000s  restart 1
       1.000s  trim 1: 0 dropped, 2 kept
       2.000s  trim 1: 2 dropped, 0 kept
       3.000s  restart 1
       3.000s  trim 1: 0 dropped, 0 kept
       3.000s  the run ends
               0
               └─ 1
                  └─ 2

    message      at  reached  median  slowest  bodies  duplicate  lost  wasted bytes
        0:1  0.000s      3/3  10.0ms   20.0ms       2          0     0            96
        0:2  0.000s      3/3  10.0ms   20.0ms       2          0     0            96

    deliveries  4, of 2 messages
    delay       median 10.0ms, 99th percentile 20.0ms, slowest 20.0ms
    bodies      1.00 per delivery (a flood: 1.00)
    sent        656 bytes (a flood: 464)
    wasted      192 bytes: 0 duplicate, 0 lost, 192 signals
    tree        2 branches over 3 servers
    outcome     every running server has every message

    """
}

test "a trim's counts have commas, and the next message still names a dropped one" {
  input = """
    servers 3
    link 1 2
    order causal
    settle 0s
    at 0s publish 0 1 times 1200 every 0s
    at 0s publish 1 1 times 1000 every 0s
    at 0s trim 0..2
    at 0s restart 0
    at 0s publish 0 1
    """
  stdout = output_of(input)
  expect stdout.contains("   0.000s  trim 0..2: 1,200 dropped, 1,000 kept\n")
  expect stdout.contains("   0.000s  server 0 publishes 0:1201, 1 byte, after 0:1200\n")
}

test "after a trim and two restarts, the next message has a new number and names the last" {
  input = """
    servers 3
    link 0 1 10ms
    link 1 2 10ms
    link 0 2 500ms
    order causal
    at 0s publish 0 100 times 2 every 1ms
    at 2s trim 0..2
    at 3s crash 0
    at 3s trim 0..2
    at 4s restart 0
    at 4s restart 0
    at 5s publish 0 100
    at 30s inbox 0
    """
  expect output_of(input) == """
    3 servers, 3 links, 0% loss, patience 10.1s, retry 1.01s

       0.000s  server 0 publishes 0:1, 100 bytes
       0.001s  server 0 publishes 0:2, 100 bytes, after 0:1
                 dropped 0-2
                 leaving 2 branches over 3 servers
       2.000s  trim 0..2: 6 dropped, 0 kept
       3.000s  crash 0
                 dropped 0-1
                 leaving 1 branch over 2 servers
       3.000s  trim 0..2: 0 dropped, 0 kept
       4.000s  restart 0
                 added   0-1
                 leaving 2 branches over 3 servers
       4.000s  restart 0
       5.000s  server 0 publishes 0:3, 100 bytes, after 0:2
      30.000s  the inbox of server 0
               handed: 0:1 0:2 0:3
      30.000s  the run ends
               0
               └─ 1
                  └─ 2

    message      at  reached  median  slowest  bodies  duplicate  lost  wasted bytes
        0:1  0.000s      3/3  10.0ms   20.0ms       4          2     0           296
        0:2  0.001s      3/3  10.0ms   20.0ms       4          2     0           312
        0:3  5.000s      3/3  30.0ms   40.0ms       2          0     0           128

    deliveries  6, of 3 messages
    delay       median 20.0ms, 99th percentile 40.0ms, slowest 40.0ms
    held        0 released, longest wait -, 0 still held
    bodies      1.67 per delivery (a flood: 2.00)
    sent        1,464 bytes (a flood: 1,456)
    wasted      736 bytes: 480 duplicate, 0 lost, 256 signals
    tree        2 branches over 3 servers
    outcome     every running server has every message

    """
}

test "a message that a trim kept only because it was held is dropped after a restart" {
  input = """
    servers 2
    link 0 1 10ms
    order causal
    at 0s loss 100%
    at 0s publish 0 1
    at 0s loss 0%
    at 0s publish 0 1
    at 15ms crash 0
    at 1s trim 1
    at 2s restart 0
    at 10s crash 0
    at 11s restart 1
    at 11s trim 1
    at 11s inbox 1
    """
  expect output_of(input) == """
    2 servers, 1 link, 0% loss, patience 300ms, retry 30ms

       0.000s  loss becomes 100%
       0.000s  server 0 publishes 0:1, 1 byte
       0.000s  loss becomes 0%
       0.000s  server 0 publishes 0:2, 1 byte, after 0:1
       0.015s  crash 0
                 dropped 0-1
                 leaving 0 branches over 1 server
       1.000s  trim 1: 0 dropped, 1 kept
       2.000s  restart 0
                 added   0-1
                 leaving 1 branch over 2 servers
      10.000s  crash 0
                 dropped 0-1
                 leaving 0 branches over 1 server
      11.000s  restart 1
      11.000s  trim 1: 1 dropped, 1 kept
      11.000s  the inbox of server 1
               handed: 0:1 0:2
      11.000s  the run ends
               1
               down: 0

    message      at  reached    median   slowest  bodies  duplicate  lost  wasted bytes
        0:1  0.000s      2/2  2330.0ms  2330.0ms       2          0     1            65
        0:2  0.000s      2/2  2330.0ms  2330.0ms       1          0     0            48

    deliveries  2, of 2 messages
    delay       median 2330.0ms, 99th percentile 2330.0ms, slowest 2330.0ms
    held        1 released, longest wait 2320.0ms, 0 still held
    bodies      1.50 per delivery (a flood: 1.00)
    sent        155 bytes (a flood: 42)
    wasted      113 bytes: 0 duplicate, 17 lost, 96 signals
    tree        0 branches over 1 server
    outcome     every running server has every message

    """
}

test "a server that has trimmed comes back with nothing to announce, and waits for a reminder" {
  outage = """
    # A server that has trimmed comes back after ten minutes.
    servers 2

    at 605s restart 1  # it has nothing to announce
    at 3s publish 0 100
    at 2s crash 1
    at 1s trim 0..1
    at 0s publish 0 100
    link 0 1 10ms
    """
  with_tool(() => {
    write_file("outage.txt", outage)
    expect run_command("--summary outage.txt") == CommandResult {
      stdout: """
        2 servers, 1 link, 0% loss, patience 300ms, retry 30ms

        deliveries  2, of 2 messages
        delay       median 10.0ms, 99th percentile 621450.0ms, slowest 621450.0ms
        bodies      1.50 per delivery (a flood: 1.00)
        sent        1,772 bytes (a flood: 232)
        wasted      1,540 bytes: 0 duplicate, 116 lost, 1,424 signals
        tree        1 branch over 2 servers
        outcome     every running server has every message

        """,
    }
  })
}
