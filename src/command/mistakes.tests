// How the command refuses a bad scenario or command line.
import server/scenarios { CommandResult, run_command, write_file }
import ../main { with_tool }

with scenarios

test "a bad scenario exits with 1, and a bad command line with 2" {
  with_tool(() => {
    expect run_command("", input: "servers 2\nlink 0 2") == CommandResult {
      exit_code: 1,
      stderr: "mendcast: line 2: expected a number from 0 to 1, but found `2`\n",
    }

    write_file("binary.txt", [u8(0xff)])
    expect run_command("binary.txt")
      == CommandResult { exit_code: 1, stderr: "mendcast: the scenario isn't UTF-8\n" }

    expect run_command("nothing.txt") == CommandResult {
      exit_code: 2,
      stderr: "mendcast: \"nothing.txt\": no such file or folder\n",
    }

    expect run_command("--loud").exit_code == 2
  })
}

test "an oversized scenario is refused, with the limit and the line that goes over it" {
  (input, message) = each(
    ("servers 100001\n", "line 1: expected a number from 1 to 100000, but found `100001`"),
    (
      "servers 2\nlink 0 1 10ms\nat 0s show times 600000 every 1s\n"
        + "at 0s publish 0 100 times 400001 every 1s\n",
      "line 4: a scenario may have at most 1,000,000 events, counting repeats",
    ),
  )
  with_tool(() => {
    expect run_command("", input: input)
      == CommandResult { exit_code: 1, stderr: "mendcast: {message}\n" }
  })
}

test "an order that isn't `any` or `causal` is a mistake" {
  with_tool(() => {
    expect run_command("", input: "servers 2\nlink 0 1\norder total\n") == CommandResult {
      exit_code: 1,
      stderr: "mendcast: line 3: expected `any` or `causal`, but found `total`\n",
    }
  })
}

test "a trim of a server that doesn't exist is a mistake" {
  input = """
    servers 2
    link 0 1
    at 1s trim 0..1
    at 2s trim 0..2
    """
  with_tool(() => {
    expect run_command("", input: input) == CommandResult {
      exit_code: 1,
      stderr: "mendcast: line 4: expected a number from 0 to 1, but found `2`\n",
    }
  })
}

test "the first line whose cut or heal names no link is the mistake, and not the earliest event" {
  input = """
    servers 4
    link 0 1
    link 2 3
    at 5s cut 0 1
    at 9s heal 0..1 2..3
    at 1s cut 0 3
    """
  with_tool(() => {
    expect run_command("", input: input) == CommandResult {
      exit_code: 1,
      stderr: "mendcast: line 5: there's no link between 0..1 and 2..3\n",
    }
  })
}
