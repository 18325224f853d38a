import cli
import io
import system
import ./scenario
import ./story

// Runs a scenario's events over a simulated network, and prints the broadcast tree, the delivery
// delays and the wasted bytes. With no FILE, it reads the scenario from standard input.
data Options {
  file: cli.FileOrDash?,
  summary: Bool,  // print only the totals
}

Options is cli.Cli { file as "FILE", summary as "-s --summary" }

fn report_error(exit_code: u8, message: Str) -> u8 {
  io.report(exit_code, "mendcast: {system.unquoted_line(message)}")
}

fn main() -> u8 {
  options = cli.read<Options>("mendcast") catch e { return cli.report(e) }
  input = io.reader_or_stdin(options.file?.path()).read_all() catch e {
    return report_error(2, "{e}")
  }

  text = input.utf8() else return report_error(1, "the scenario isn't UTF-8")
  plan = scenario.parse(text) catch e { return report_error(1, "line {e.line}: {e.message}") }
  story.tell(
    plan,
    if options.summary { :summary } else { :everything },
    line => Console.print(line),
  )
  0
}
