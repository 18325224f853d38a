// These tests run the real main on a simulated machine.
import server/scenarios { CommandResult, run_command, write_file }

pub const triangle = """
  servers 3
  link 0 1 10ms
  link 1 2 10ms
  link 0 2 25ms
  patience 100ms
  at 0s publish 0 984 times 2 every 1s
  at 500ms show
  at 500ms cut 1 2
  """

fn with_tool(scene: fn()) {
  scenarios.run(main, autostart: false, files: [("triangle.txt", triangle)], scene)
}

// Returns what a scenario prints. Its run has to succeed, with nothing on standard error.
pub fn output_of(input: Str, options: Str = "") -> Text {
  var result = CommandResult { exit_code: -1 }
  with_tool(() => { result = run_command(options, input: input) })
  expect result.exit_code == 0 and result.stderr == ""
  result.stdout
}

fn outcome_of(events: Str) -> Text {
  lines = run_command("--summary", input: "servers 2\nlink 0 1\n{events}").stdout
    .lines()
    .map(line => "{line}")
  lines[lines.size - 1]
}

test "a run prints the changing tree, the delays and the waste" with scenarios {
  with_tool(() => {
    expect run_command("triangle.txt") == CommandResult {
      stdout: """
        3 servers, 3 links, 0% loss, patience 100ms, retry 60ms

           0.000s  server 0 publishes 0:1, 984 bytes
                     dropped 0-2
                     leaving 2 branches over 3 servers
           0.500s  the tree
                   0
                   └─ 1
                      └─ 2
           0.500s  cut between 1 and 2
                     dropped 1-2
                     leaving 1 branch over 3 servers, in 2 pieces
           1.000s  server 0 publishes 0:2, 984 bytes
                     added   0-2
                     leaving 2 branches over 3 servers
           1.200s  the run ends
                   0
                   ├─ 1
                   └─ 2

        message      at  reached  median  slowest  bodies  duplicate  lost  wasted bytes
            0:1  0.000s      3/3  10.0ms   20.0ms       4          2     0         2,064
            0:2  1.000s      3/3  10.0ms  175.0ms       4          0     2         2,128

        deliveries  4, of 2 messages
        delay       median 10.0ms, 99th percentile 175.0ms, slowest 175.0ms
        bodies      2.00 per delivery (a flood: 2.00)
        sent        8,192 bytes (a flood: 8,000)
        wasted      4,192 bytes: 2,000 duplicate, 2,000 lost, 192 signals
        tree        2 branches over 3 servers
        outcome     every running server has every message

        """,
    }
  })
}

test "the timeline names every kind of event, and notices a server that had no branch"
    with scenarios {
  events = """
    servers 3
    link 0 1 10ms
    loss 2.5%
    at 0s loss 0%
    at 1s crash 2
    at 2s crash 0..1
    at 3s publish 0 1
    at 3s publish any 1
    at 4s restart 0..2
    at 5s cut 0 1
    at 6s heal 0 1
    """
  with_tool(() => {
    expect run_command("", input: events).stdout.lines().first_items(15).join("\n") == """
      3 servers, 1 link, 2.5% loss, patience 300ms, retry 30ms

         0.000s  loss becomes 0%
         1.000s  crash 2
                   leaving 1 branch over 2 servers
         2.000s  crash 0..1
                   dropped 0-1
                   leaving 0 branches over 0 servers
         3.000s  server 0 is down, and publishes nothing
         3.000s  every server is down, so nothing is published
         4.000s  restart 0..2
                   leaving 0 branches over 3 servers, in 3 pieces
         5.000s  cut between 0 and 1
         6.000s  heal between 0 and 1
         6.000s  the run ends
      """
  })
}

test "a run goes on for as long as `settle` allows, with or without its timeline" with scenarios {
  (settle, outcome) = each(
    ("80s", "time ran out, and 1 running server lacks messages"),
    ("100s", "every running server has every message"),
  )
  lost = "servers 2\nlink 0 1\nretry 90s\nloss 100%\nat 0s publish 0 1\nat 0s loss 0%"
  with_tool(() => {
    expect run_command(each("", "--summary"), input: "{lost}\nsettle {settle}").stdout
      .ends_with("outcome     {outcome}\n")
  })
}

test "a summary has the same totals as the whole run" with scenarios {
  with_tool(() => {
    whole = run_command("triangle.txt").stdout
    summary = run_command("-s -", input: triangle).stdout
    expect summary.lines().size == 9
    expect summary.lines()[1..] == whole.lines().last_items(8)
  })
}

test "the outcome says why a message didn't arrive" with scenarios {
  with_tool(() => {
    expect outcome_of("at 0s cut 0 1\nat 0s publish 0 1")
      == "outcome     1 running server lacks messages that are out of reach"
    expect outcome_of("loss 100%\nat 0s publish 0 1")
      == "outcome     time ran out, and 1 running server lacks messages"
  })
}

test "the outcome counts a server that lacks only one message, and not one that's down"
    with scenarios {
  with_tool(() => {
    expect outcome_of("at 0s publish 0 1 times 2 every 1s\nat 500ms cut 0 1")
      == "outcome     1 running server lacks messages that are out of reach"
    expect outcome_of("at 0s crash 1\nat 0s publish 0 1")
      == "outcome     every running server has every message"
  })
}

test "a bad scenario exits with 1, and a bad command line with 2" with scenarios {
  with_tool(() => {
    expect run_command("", input: "servers 2\nlink 0 2") == CommandResult {
      exit_code: 1,
      stderr: "mendcast: line 2: expected a number from 0 to 1, but found `2`\n",
    }

    write_file("binary.txt", [u8(0xff)])
    expect run_command("binary.txt")
      == CommandResult { exit_code: 1, stderr: "mendcast: the scenario isn't UTF-8\n" }

    expect run_command("nothing.txt") == CommandResult {
      exit_code: 2,
      stderr: "mendcast: \"nothing.txt\": no such file or folder\n",
    }

    expect run_command("--loud").exit_code == 2
  })
}

test "with `settle 0s`, a message crosses only the link that it's already on" with scenarios {
  input = """
    servers 4
    link 0 1 1s
    link 1 2 1s
    link 2 3 1s
    settle 0s
    at 0s publish 0 100
    """
  with_tool(() => {
    expect run_command("", input: input) == CommandResult {
      stdout: """
        4 servers, 3 links, 0% loss, patience 20.1s, retry 2.01s

           0.000s  server 0 publishes 0:1, 100 bytes
           1.000s  the run ends
                   0
                   └─ 1
                      └─ 2
                         └─ 3

        message      at  reached    median   slowest  bodies  duplicate  lost  wasted bytes
            0:1  0.000s      2/4  1000.0ms  1000.0ms       1          0     0             0

        deliveries  1, of 1 message
        delay       median 1000.0ms, 99th percentile 1000.0ms, slowest 1000.0ms
        bodies      1.00 per delivery (a flood: 2.00)
        sent        116 bytes (a flood: 232)
        wasted      0 bytes: 0 duplicate, 0 lost, 0 signals
        tree        3 branches over 4 servers
        outcome     time ran out, and 2 running servers lack messages

        """,
    }
  })
}

test "an oversized scenario is refused, with the limit and the line that goes over it"
    with scenarios {
  (input, message) = each(
    ("servers 100001\n", "line 1: expected a number from 1 to 100000, but found `100001`"),
    (
      "servers 2\nlink 0 1 10ms\nat 0s show times 600000 every 1s\n"
        + "at 0s publish 0 100 times 400001 every 1s\n",
      "line 4: a scenario may have at most 1,000,000 events, counting repeats",
    ),
  )
  with_tool(() => {
    expect run_command("", input: input)
      == CommandResult { exit_code: 1, stderr: "mendcast: {message}\n" }
  })
}

test "an order that isn't `any` or `causal` is a mistake" with scenarios {
  with_tool(() => {
    expect run_command("", input: "servers 2\nlink 0 1\norder total\n") == CommandResult {
      exit_code: 1,
      stderr: "mendcast: line 3: expected `any` or `causal`, but found `total`\n",
    }
  })
}

test "a trim of a server that doesn't exist is a mistake" with scenarios {
  input = """
    servers 2
    link 0 1
    at 1s trim 0..1
    at 2s trim 0..2
    """
  with_tool(() => {
    expect run_command("", input: input) == CommandResult {
      exit_code: 1,
      stderr: "mendcast: line 4: expected a number from 0 to 1, but found `2`\n",
    }
  })
}

test "the timeline shows each change to the tree, and none for events that leave it"
    with scenarios {
  input = """
    servers 4
    link 0 1 10ms
    link 0 2 10ms
    link 1 2 10ms
    at 0s publish 0 100
    at 1s cut 1 2
    at 2s heal 1 2
    at 3s crash 3
    at 4s cut 0 1
    at 5s heal 0 1
    at 6s loss 100%
    at 6s publish 0 100
    at 6s trim 2 times 3 every 100ms
    at 7s loss 0%
    at 7s trim 2 times 3 every 500ms
    """
  with_tool(() => {
    expect run_command("", input: input) == CommandResult {
      stdout: """
        4 servers, 3 links, 0% loss, patience 300ms, retry 30ms

           0.000s  server 0 publishes 0:1, 100 bytes
                     dropped 1-2
                     leaving 2 branches over 4 servers, in 2 pieces
           1.000s  cut between 1 and 2
           2.000s  heal between 1 and 2
           3.000s  crash 3
                     leaving 2 branches over 3 servers
           4.000s  cut between 0 and 1
                     dropped 0-1
                     leaving 1 branch over 3 servers, in 2 pieces
           5.000s  heal between 0 and 1
                     added   0-1
                     leaving 2 branches over 3 servers
           6.000s  loss becomes 100%
           6.000s  server 0 publishes 0:2, 100 bytes
           6.000s  trim 2: 1 dropped, 0 kept
           6.100s  trim 2: 0 dropped, 0 kept
           6.200s  trim 2: 0 dropped, 0 kept
           7.000s  loss becomes 0%
           7.000s  trim 2: 0 dropped, 0 kept
           7.500s  trim 2: 1 dropped, 0 kept
           8.000s  trim 2: 0 dropped, 0 kept
           8.000s  the run ends
                   0
                   ├─ 1
                   └─ 2
                   down: 3

        message      at  reached    median   slowest  bodies  duplicate  lost  wasted bytes
            0:1  0.000s      3/4    10.0ms    10.0ms       4          2     0           296
            0:2  6.000s      3/4  1050.0ms  1050.0ms       4          0     2           584

        deliveries  4, of 2 messages
        delay       median 10.0ms, 99th percentile 1050.0ms, slowest 1050.0ms
        bodies      2.00 per delivery (a flood: 2.00)
        sent        1,344 bytes (a flood: 928)
        wasted      880 bytes: 232 duplicate, 232 lost, 416 signals
        tree        2 branches over 3 servers
        outcome     every running server has every message

        """,
    }
  })
}
