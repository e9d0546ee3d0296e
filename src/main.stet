// reels MACHINE
import cli
import io
import system
import ./machine_file
import ./odds
import ./odds_report
import ./paytable { Paytable }

// Prints a token reel machine's exact odds.
data Options { machine: cli.File }

Options is cli.Cli { machine as "MACHINE" }

const exit_bad_input: u8 = 2

fn main() -> u8 {
  options = cli.read<Options>("reels") catch e { return cli.report(e) }
  text = io.read_text(options.machine.path()) catch e {
    return io.report(exit_bad_input, "reels: {e}")
  }

  machine = machine_file.parse(text) catch mistake {
    return report_mistake(options.machine, mistake)
  }

  table = Paytable(machine)
  Console.print(odds_report.text(table.prizes, odds.count(table)))
  0
}

fn report_mistake(file: cli.File, mistake: machine_file.Mistake) -> u8 {
  line = if mistake.line_number is some(number) { ":{number}" } else { "" }
  message = "{file.text()}{line}: {mistake.problem.message()}"
  io.report(exit_bad_input, "reels: {system.unquoted_line(message)}")
}
