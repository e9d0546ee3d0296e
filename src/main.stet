// reels MACHINE [OPTIONS]
import cli
import io
import system
import ./best_odds
import ./best_play
import ./cabinet { Cabinet }
import ./hardware { OutOfTime }
import ./runner { Runner }
import ./machine { Count, Machine, Positive }
import ./machine_file
import ./odds { Odds }
import ./odds_report
import ./paytable { Paytable }
import ./session { Plan }
import ./session_report

// Prints a token reel machine's exact odds, and then plays it on a simulated cabinet.
data Options {
  machine: cli.File,         // the strips, prizes and hold rules
  spins: Count = 1_000_000,  // how many spins to play, or 0 for just the odds
  seed: Int = 1,             // the same seed repeats a run
  miss: Positive?,           // have the reel motors miss one step in N, at random
  service: Positive?,        // after N void spins in a row, replace the motors that slipped
  samples: Count = 12,       // how many spins to show
  faults: Count = 12,        // how many entries of the fault log to show
  best: Bool,                // give the odds with the best holds and nudges, and play that way
}

Options is cli.Cli { machine as "MACHINE" }

// The methods in cabinet_batches.stet take a planned game on trust, so only the runner, which
// proves it, may give them one.
claim never uses Cabinet.play_planned except [Runner.play_uneventful]
claim never uses Cabinet.play_planned_win except [Runner.play_sure]
claim never uses Cabinet.play_slipping except [Runner.slip]
claim never uses Cabinet.play_lone_slip except [Runner.play_lone_slip]
claim never uses Cabinet.catch_up except [Runner.catch_up]

const exit_jammed: u8 = 1
const exit_bad_input: u8 = 2
const exit_output_lost: u8 = 3

fn main() -> u8 {
  options = cli.read<Options>("reels") catch e { return cli.report(e) }
  text = io.read_text(options.machine.path()) catch e {
    return io.report(exit_bad_input, "reels: {e}")
  }

  machine = machine_file.parse(text) catch mistake {
    return report_mistake(options.machine, mistake)
  }

  print_reports(machine, options) catch e {
    match e {
      io.Error(lost) => io.report(exit_output_lost, "reels: the output is incomplete: {lost}")
      OutOfTime(_) => report_out_of_time()
    }
  }
}

fn print_reports(machine: Machine, options: Options) -> u8 {
  // The odds are counted for the machine that's played.
  claim before odds.count(counted) { counted.is_for(machine) }

  claim before session.run(design, _) { identical(design, machine) }
  claim before session.run_best(design, _, _) { identical(design, machine) }

  table = Paytable(machine)
  exact = odds.count(table)
  io.write_stdout(odds_report.text(table.prizes, exact))
  plan = Plan {
    spins: options.spins,
    seed: options.seed,
    miss_one_in: options.miss,
    service_after: options.service,
    samples: options.samples,
    log_limit: options.faults,
  }

  if options.best { return print_best_play(machine, table, exact, plan) }
  if plan.spins == 0 { return 0 }
  played = session.run(machine, plan)
  print_session(session_report.sections(machine, exact, played), played.cabinet)
}

fn print_best_play(machine: Machine, table: Paytable, exact: Odds, plan: Plan) -> u8 {
  if best_play.is_too_large(machine.strips.size, exact.outcomes) { return report_too_large() }
  player = best_play.find(machine, table)
  best = best_odds.count(machine, table, player)
  io.write_stdout("\n{odds_report.best_play_text(table.prizes, best)}")
  if plan.spins == 0 { return 0 }
  played = session.run_best(machine, plan, player)
  sections = session_report.best_sections(machine, exact, best.odds, played)
  print_session(sections, played.session.cabinet)
}

// Returns the exit code for the state that the cabinet was left in.
fn print_session(sections: [Text], cabinet: Cabinet) -> u8 {
  for section in sections { io.write_stdout("\n{section}") }
  if cabinet.phase is :out_of_service {
    return io.report(exit_jammed, "reels: a reel jammed, so the cabinet is out of service")
  }

  0
}

fn report_too_large() -> u8 {
  limits = "{best_play.max_reels} reels and {best_play.max_outcomes.with_commas()} outcomes"
  message = "this machine is too large for best play, which takes at most {limits}"
  io.report(exit_bad_input, "reels: {system.unquoted_line(message)}")
}

fn report_out_of_time() -> u8 {
  years = hardware.max_years.with_commas()
  message = "the run would take over {years} years, so try fewer spins or smaller prizes"
  io.report(exit_bad_input, "reels: {system.unquoted_line(message)}")
}

fn report_mistake(file: cli.File, mistake: machine_file.Mistake) -> u8 {
  line = if mistake.line_number is some(number) { ":{number}" } else { "" }
  message = "{file.text()}{line}: {mistake.problem.message()}"
  io.report(exit_bad_input, "reels: {system.unquoted_line(message)}")
}
