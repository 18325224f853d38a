// When a run ends, and what its outcome says.
import server/scenarios
import ../main { output_of }

with scenarios

test "a run goes on for as long as `settle` allows, with or without its timeline" {
  (settle, outcome) = each(
    ("80s", "time ran out, and 1 running server lacks messages"),
    ("100s", "every running server has every message"),
  )
  lost = "servers 2\nlink 0 1\nretry 90s\nloss 100%\nat 0s publish 0 1\nat 0s loss 0%"
  expect output_of("{lost}\nsettle {settle}", each("", "--summary"))
    .ends_with("outcome     {outcome}\n")
}

test "with `settle 0s`, a message crosses only the link that it's already on" {
  input = """
    servers 4
    link 0 1 1s
    link 1 2 1s
    link 2 3 1s
    settle 0s
    at 0s publish 0 100
    """
  expect output_of(input) == """
    4 servers, 3 links, 0% loss, patience 20.1s, retry 2.01s

       0.000s  server 0 publishes 0:1, 100 bytes
       1.000s  the run ends
               0
               └─ 1
                  └─ 2
                     └─ 3

    message      at  reached    median   slowest  bodies  duplicate  lost  wasted bytes
        0:1  0.000s      2/4  1000.0ms  1000.0ms       1          0     0             0

    deliveries  1, of 1 message
    delay       median 1000.0ms, 99th percentile 1000.0ms, slowest 1000.0ms
    bodies      1.00 per delivery (a flood: 2.00)
    sent        116 bytes (a flood: 232)
    wasted      0 bytes: 0 duplicate, 0 lost, 0 signals
    tree        3 branches over 4 servers
    outcome     time ran out, and 2 running servers lack messages

    """
}

fn outcome_of(events: Str) -> Text {
  summary = output_of("servers 2\nlink 0 1\n{events}", "--summary")
  lines = summary.lines()
  lines[lines.size - 1]
}

test "the outcome says why a message didn't arrive" {
  expect outcome_of("at 0s cut 0 1\nat 0s publish 0 1")
    == "outcome     1 running server lacks messages that are out of reach"
  expect outcome_of("loss 100%\nat 0s publish 0 1")
    == "outcome     time ran out, and 1 running server lacks messages"
}

test "the outcome counts a server that lacks only one message, and not one that's down" {
  expect outcome_of("at 0s publish 0 1 times 2 every 1s\nat 500ms cut 0 1")
    == "outcome     1 running server lacks messages that are out of reach"
  expect outcome_of("at 0s crash 1\nat 0s publish 0 1")
    == "outcome     every running server has every message"
}

test "with every server down, the outcome says that every running server has every message" {
  input = """
    servers 3
    link 0 1 10ms
    link 1 2 10ms
    at 0s crash 0..1
    at 1s publish any 100
    at 2s crash 2
    at 2s restart 0
    at 3s publish any 50
    at 4s crash 0
    at 5s publish 1 100
    """
  expect output_of(input) == """
    3 servers, 2 links, 0% loss, patience 300ms, retry 30ms

       0.000s  crash 0..1
                 dropped 0-1 1-2
                 leaving 0 branches over 1 server
       1.000s  server 2 publishes 2:1, 100 bytes
       2.000s  crash 2
                 leaving 0 branches over 0 servers
       2.000s  restart 0
                 leaving 0 branches over 1 server
       3.000s  server 0 publishes 0:1, 50 bytes
       4.000s  crash 0
                 leaving 0 branches over 0 servers
       5.000s  server 1 is down, and publishes nothing
       5.000s  the run ends
               down: 0 1 2

    message      at  reached  median  slowest  bodies  duplicate  lost  wasted bytes
        2:1  1.000s      1/3       -        -       1          0     1           212
        0:1  3.000s      1/3       -        -       0          0     0            64

    deliveries  0, of 2 messages
    delay       median -, 99th percentile -, slowest -
    bodies      - per delivery (a flood: -)
    sent        276 bytes (a flood: 182)
    wasted      276 bytes: 0 duplicate, 116 lost, 160 signals
    tree        0 branches over 0 servers
    outcome     every running server has every message

    """
}

test "the outcome counts the spokes of a hub that narrow and wide heals have left cut off" {
  spokes = List.filled_by(200, index => "link 0 {index + 1} 10ms").join("\n")
  events = """
    at 0s cut 0 5..7
    at 0s cut 100..200 0
    at 1s heal 6 0..200
    at 1s heal 0..200 101..200
    at 2s publish 1 100
    """
  expect output_of("servers 201\n{spokes}\n{events}", "-s") == """
    201 servers, 200 links, 0% loss, patience 300ms, retry 30ms

    deliveries  197, of 1 message
    delay       median 20.0ms, 99th percentile 20.0ms, slowest 20.0ms
    bodies      1.02 per delivery (a flood: 1.02)
    sent        26,544 bytes (a flood: 23,200)
    wasted      3,692 bytes: 0 duplicate, 348 lost, 3,344 signals
    tree        197 branches over 201 servers, in 4 pieces
    outcome     3 running servers lack messages that are out of reach

    """
}
