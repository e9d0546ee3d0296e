// The sample spins, the fault log and the totals of a session.
import big { Integer }
import unicode
import ./fault_log { Event, FaultLog }
import ./figures
import ./game { Game }
import ./hardware { Micros, Sensors }
import ./machine { Machine, Prize, Strip }
import ./odds { Odds }
import ./odds_report
import ./session { BestSession, Session }

pub fn sections(machine: Machine, odds: Odds, session: Session) -> List<Text> {
  opening_sections(machine, odds, session) + [totals(session)]
}

pub fn best_sections(machine: Machine, odds: Odds, best: Odds, played: BestSession) -> List<Text> {
  var texts = opening_sections(machine, odds, played.session)
  if played.session.cabinet.games() > 0 { texts.push(best_play_check(best, played)) }
  texts.push(totals(played.session))
  texts
}

fn opening_sections(machine: Machine, odds: Odds, session: Session) -> List<Text> {
  var texts = List<Text>()
  if not session.samples.is_empty() { texts.push(sample_spins(machine, session)) }
  texts.push(fault_log_text(session.cabinet.log))
  if session.score.base_spins() > 0 { texts.push(odds_check(odds, session)) }
  texts
}

fn sample_spins(machine: Machine, session: Session) -> Text {
  reel_names = List.filled_by(machine.strips.size, index => "Reel {index + 1}")
  var rows: List<List<Text>> = [["Spin", "Took"] + reel_names + ["Result"]]
  for index, played in session.samples {
    var row: List<Text> = [(index + 1).with_commas(), seconds_text(played.duration)]
    for reel, strip in machine.strips { row.push(reel_cell(played, reel, strip)) }
    row.push(result_cell(played, session.cabinet.table.prizes))
    rows.push(row)
  }

  "SAMPLE SPINS, with [held] reels and > nudges\n" + unicode.format_table(rows, [:right, :right])
}

fn reel_cell(played: Game, reel: Int, strip: Strip) -> Text {
  if not played.has_landed() { return "-" }
  stops = played.landing
  if played.holds.has(reel) { return "[{strip[stops[reel]]}]" }
  nudges = played.nudges.count(nudged => nudged == reel)
  List.filled_by(1 + nudges, n => copy strip[(stops[reel] + n) % strip.size]).join(" > ")
}

fn result_cell(played: Game, prizes: [Prize]) -> Text {
  match played.outcome {
    :won(rank) => "wins {prizes[rank].tokens.with_commas()}"
    :lost => "loses"
    :void => "void, token returned"
  }
}

fn fault_log_text(log: FaultLog) -> Text {
  var rows: List<List<Text>> = [["Time", "Spin", "Event"]]
  for entry in log.entries {
    spin = if entry.spin == 0 { "-" } else { entry.spin.with_commas() }
    rows.push([clock_time(entry.at), spin, event_text(entry.event)])
  }

  var text = "FAULT LOG\n"
  if not log.entries.is_empty() { text += unicode.format_table(rows, [:right, :right]) }
  if log.omitted > 0 {
    text += "{log.omitted.with_noun("entry", "entries")} not shown\n"
  } else if log.entries.is_empty() {
    text += "No faults\n"
  }

  text
}

fn event_text(event: Event) -> Text {
  match event {
    :slipped(reel, slip) => {
      readings = "expected {sight(slip.expected)}, saw {sight(slip.seen)}"
      "reel {reel + 1} slipped at step {slip.position}: {readings}"
    }
    :homed(reel) => "reel {reel + 1} is back on its index"
    :jammed(reel) => "reel {reel + 1} can't reach its index, so the cabinet is out of service"
    :refunded => "the spin is void, and its token was returned"
    :hopper_empty(owed) => "the hopper needs a refill, with {owed.with_noun("token")} still to pay"
    :new_motor(reel) => "reel {reel + 1} has a new motor"
    :back_in_service => "the cabinet is back in service"
  }
}

fn sight(sensors: Sensors) -> Str {
  if sensors.at_index { "the index" } else if sensors.at_symbol { "a symbol" } else { "a gap" }
}

fn seconds_text(time: Micros) -> Text { "{(F64(time) / F64(hardware.second)).to_fixed(1)}s" }

fn clock_time(time: Micros) -> Text {
  ms = time / 1000
  seconds = ms / 1000
  minutes = seconds / 60
  whole = "{minutes / 60}:{(minutes % 60).zero_pad(2)}:{(seconds % 60).zero_pad(2)}"
  "{whole}.{(ms % 1000).zero_pad(3)}"
}

fn odds_check(odds: Odds, session: Session) -> Text {
  spins = session.score.base_spins()
  "ODDS CHECK, on {spins.with_noun("landing")} with no reel held, before nudges\n"
    + comparison(session.cabinet.table.prizes, odds, session.score.base_wins(), spins)
}

fn best_play_check(best: Odds, played: BestSession) -> Text {
  cabinet = played.session.cabinet
  games = cabinet.games()
  "BEST PLAY CHECK, on {games.with_noun("game")}\n"
    + comparison(cabinet.table.prizes, best, played.wins, games)
}

fn comparison(prizes: [Prize], odds: Odds, seen: [Int], spins: Int) -> Text {
  var rows: List<List<Text>> = [["Prize", "Expected", "Seen", "Standard errors"]]
  for rank, prize in prizes {
    name = odds_report.prize_name(prize)
    rows.push(comparison_row(name, odds.ways[rank], odds.outcomes, seen[rank], spins))
  }

  rows.push(comparison_row("Any prize", odds.wins, odds.outcomes, seen.sum(), spins))
  unicode.format_table(rows, [:left, :right, :right, :right])
}

fn comparison_row(
  name: Str,
  ways: Integer,
  outcomes: Integer,
  seen: Int,
  spins: Int,
) -> List<Text> {
  chance = ways.divide_to_float(outcomes) else panic("a chance is from 0 to 1")
  expected = chance * F64(spins)
  standard_error = (expected * (1.0 - chance)).sqrt()
  distance = if standard_error > 0.0 {
    distance_text((F64(seen) - expected) / standard_error)
  } else {
    "-"
  }

  [name, figures.quotient(ways.mul_int(spins), outcomes, 1), seen.with_commas(), distance]
}

fn distance_text(standard_errors: F64) -> Text {
  text = standard_errors.to_fixed(1)
  if text == "-0.0" { "0.0" } else { text }
}

fn totals(session: Session) -> Text {
  cabinet = session.cabinet
  completed = cabinet.games()
  paid_back = figures.percent(Integer.from_int(cabinet.tokens_won), Integer.from_int(completed))
  var rows: List<List<Text>> = [
    ["Tokens played", cabinet.hopper.taken_in.with_commas()],
    ["Spins that landed as intended", completed.with_commas()],
    ["Void spins, each refunded", cabinet.void_spins.with_commas()],
    ["Spins with a hold", session.score.held_spins.with_commas()],
    ["Nudges", session.score.nudges.with_commas()],
    ["Tokens won", cabinet.tokens_won.with_commas()],
    ["Return, with holds and nudges", paid_back],
    ["Tokens out of the hopper", cabinet.hopper.paid_out.with_commas()],
    ["Hopper refills", cabinet.hopper.refills.with_commas()],
    ["Reel motor pulses", cabinet.reels.sum(reel => reel.motor.pulses).with_commas()],
    ["Missed steps", cabinet.reels.sum(reel => reel.motor.missed_steps).with_commas()],
  ]

  if cabinet.service_after is not none {
    rows.push(["Motors replaced", cabinet.motors_replaced.with_commas()])
  }

  rows.push(["Time on the cabinet's clock", clock_time(cabinet.now)])
  "TOTALS\n" + unicode.format_table(rows, [:left, :right])
}
