// These tests run the real main on a simulated machine. So do those in command/, which has a file
// for each subject.
import server/scenarios { CommandResult, run_command }

pub const triangle = """
  servers 3
  link 0 1 10ms
  link 1 2 10ms
  link 0 2 25ms
  patience 100ms
  at 0s publish 0 984 times 2 every 1s
  at 500ms show
  at 500ms cut 1 2
  """

pub fn with_tool(scene: fn()) {
  scenarios.run(main, autostart: false, files: [("triangle.txt", triangle)], scene)
}

// Returns what a scenario prints. Its run has to succeed, with nothing on standard error.
pub fn output_of(input: Str, options: Str = "") -> Text {
  var result = CommandResult { exit_code: -1 }
  with_tool(() => { result = run_command(options, input: input) })
  expect result.exit_code == 0 and result.stderr == ""
  result.stdout
}

test "a run prints the changing tree, the delays and the waste" with scenarios {
  with_tool(() => {
    expect run_command("triangle.txt") == CommandResult {
      stdout: """
        3 servers, 3 links, 0% loss, patience 100ms, retry 60ms

           0.000s  server 0 publishes 0:1, 984 bytes
                     dropped 0-2
                     leaving 2 branches over 3 servers
           0.500s  the tree
                   0
                   └─ 1
                      └─ 2
           0.500s  cut between 1 and 2
                     dropped 1-2
                     leaving 1 branch over 3 servers, in 2 pieces
           1.000s  server 0 publishes 0:2, 984 bytes
                     added   0-2
                     leaving 2 branches over 3 servers
           1.200s  the run ends
                   0
                   ├─ 1
                   └─ 2

        message      at  reached  median  slowest  bodies  duplicate  lost  wasted bytes
            0:1  0.000s      3/3  10.0ms   20.0ms       4          2     0         2,064
            0:2  1.000s      3/3  10.0ms  175.0ms       4          0     2         2,128

        deliveries  4, of 2 messages
        delay       median 10.0ms, 99th percentile 175.0ms, slowest 175.0ms
        bodies      2.00 per delivery (a flood: 2.00)
        sent        8,192 bytes (a flood: 8,000)
        wasted      4,192 bytes: 2,000 duplicate, 2,000 lost, 192 signals
        tree        2 branches over 3 servers
        outcome     every running server has every message

        """,
    }
  })
}

test "a summary has the same totals as the whole run" with scenarios {
  with_tool(() => {
    whole = run_command("triangle.txt").stdout
    summary = run_command("-s -", input: triangle).stdout
    expect summary.lines().size == 9
    expect summary.lines()[1..] == whole.lines().last_items(8)
  })
}
