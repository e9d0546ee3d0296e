// reels MACHINE [OPTIONS]
import cli
import io
import system
import ./cabinet { Cabinet }
import ./hardware { OutOfTime }
import ./runner { Runner }
import ./machine { Count, Machine, Positive }
import ./machine_file
import ./odds
import ./odds_report
import ./paytable { Paytable }
import ./session { Plan }
import ./session_report

// Prints a token reel machine's exact odds, and then plays it on a simulated cabinet.
data Options {
  machine: cli.File,         // the strips, prizes and hold rules
  spins: Count = 1_000_000,  // how many spins to play, or 0 for just the odds
  seed: Int = 1,             // the same seed repeats a run
  miss: Positive?,           // have the reel motors miss one step in N, at random
  samples: Count = 12,       // how many spins to show
  faults: Count = 12,        // how many entries of the fault log to show
}

Options is cli.Cli { machine as "MACHINE" }

// The cabinet takes a planned game on trust, so only the runner, which proves it, may give it one.
claim never uses Cabinet.play_planned except [Runner.play_uneventful]
claim never uses Cabinet.play_planned_win except [Runner.play_sure]
claim never uses Cabinet.play_slipping except [Runner.slip]
claim never uses Cabinet.play_lone_slip except [Runner.play_lone_slip]
claim never uses Cabinet.catch_up except [Runner.catch_up]

const exit_jammed: u8 = 1
const exit_bad_input: u8 = 2
const exit_output_lost: u8 = 3

fn main() -> u8 {
  options = cli.read<Options>("reels") catch e { return cli.report(e) }
  text = io.read_text(options.machine.path()) catch e {
    return io.report(exit_bad_input, "reels: {e}")
  }

  machine = machine_file.parse(text) catch mistake {
    return report_mistake(options.machine, mistake)
  }

  print_reports(machine, options) catch e {
    match e {
      io.Error(lost) => io.report(exit_output_lost, "reels: the output is incomplete: {lost}")
      OutOfTime(_) => report_out_of_time()
    }
  }
}

fn print_reports(machine: Machine, options: Options) -> u8 {
  // The odds are counted for the machine that's played.
  claim before odds.count(counted) { counted.is_for(machine) }

  claim before session.run(design, _) { identical(design, machine) }

  table = Paytable(machine)
  exact = odds.count(table)
  io.write_stdout(odds_report.text(table.prizes, exact))
  if options.spins == 0 { return 0 }

  played = session.run(machine, Plan {
    spins: options.spins,
    seed: options.seed,
    miss_one_in: options.miss,
    samples: options.samples,
    log_limit: options.faults,
  })

  for section in session_report.sections(machine, exact, played) { io.write_stdout("\n{section}") }
  if played.cabinet.phase is :out_of_service {
    return io.report(exit_jammed, "reels: a reel jammed, so the cabinet is out of service")
  }

  0
}

fn report_out_of_time() -> u8 {
  years = hardware.max_years.with_commas()
  message = "the run would take over {years} years, so try fewer spins or smaller prizes"
  io.report(exit_bad_input, "reels: {system.unquoted_line(message)}")
}

fn report_mistake(file: cli.File, mistake: machine_file.Mistake) -> u8 {
  line = if mistake.line_number is some(number) { ":{number}" } else { "" }
  message = "{file.text()}{line}: {mistake.problem.message()}"
  io.report(exit_bad_input, "reels: {system.unquoted_line(message)}")
}
