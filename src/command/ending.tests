// When a run ends, and what its outcome says.
import server/scenarios
import ../main { output_of }

with scenarios

test "a run goes on for as long as `settle` allows, with or without its timeline" {
  (settle, outcome) = each(
    ("80s", "time ran out, and 1 running server lacks messages"),
    ("100s", "every running server has every message"),
  )
  lost = "servers 2\nlink 0 1\nretry 90s\nloss 100%\nat 0s publish 0 1\nat 0s loss 0%"
  expect output_of("{lost}\nsettle {settle}", each("", "--summary"))
    .ends_with("outcome     {outcome}\n")
}

test "with `settle 0s`, a message crosses only the link that it's already on" {
  input = """
    servers 4
    link 0 1 1s
    link 1 2 1s
    link 2 3 1s
    settle 0s
    at 0s publish 0 100
    """
  expect output_of(input) == """
    4 servers, 3 links, 0% loss, patience 20.1s, retry 2.01s

       0.000s  server 0 publishes 0:1, 100 bytes
       1.000s  the run ends
               0
               └─ 1
                  └─ 2
                     └─ 3

    message      at  reached    median   slowest  bodies  duplicate  lost  wasted bytes
        0:1  0.000s      2/4  1000.0ms  1000.0ms       1          0     0             0

    deliveries  1, of 1 message
    delay       median 1000.0ms, 99th percentile 1000.0ms, slowest 1000.0ms
    bodies      1.00 per delivery (a flood: 2.00)
    sent        116 bytes (a flood: 232)
    wasted      0 bytes: 0 duplicate, 0 lost, 0 signals
    tree        3 branches over 4 servers
    outcome     time ran out, and 2 running servers lack messages

    """
}

fn outcome_of(events: Str) -> Text {
  summary = output_of("servers 2\nlink 0 1\n{events}", "--summary")
  lines = summary.lines()
  lines[lines.size - 1]
}

test "the outcome says why a message didn't arrive" {
  expect outcome_of("at 0s cut 0 1\nat 0s publish 0 1")
    == "outcome     1 running server lacks messages that are out of reach"
  expect outcome_of("loss 100%\nat 0s publish 0 1")
    == "outcome     time ran out, and 1 running server lacks messages"
}

test "the outcome counts a server that lacks only one message, and not one that's down" {
  expect outcome_of("at 0s publish 0 1 times 2 every 1s\nat 500ms cut 0 1")
    == "outcome     1 running server lacks messages that are out of reach"
  expect outcome_of("at 0s crash 1\nat 0s publish 0 1")
    == "outcome     every running server has every message"
}
