// The tables of exact odds and of best play's.
import big { Integer }
import unicode
import ./best_odds { BestOdds }
import ./figures
import ./machine { Pattern, Prize }
import ./odds { Odds }

pub fn text(prizes: [Prize], odds: Odds) -> Text {
  var rows: List<List<Text>> = [["Prize", "Pays", "Ways", "One in", "Return"]]
  for rank, prize in prizes {
    ways = odds.ways[rank]
    returned = ways.mul_int(prize.tokens)
    rows.push(row(prize_name(prize), prize.tokens.with_commas(), ways, returned, odds.outcomes))
  }

  rows.push(row("Any prize", "", odds.wins, odds.tokens_returned, odds.outcomes))
  outcomes = figures.with_commas(odds.outcomes)
  "EXACT ODDS, without holds or nudges\n"
    + unicode.format_table(rows, [:left, :right, :right, :right, :right])
    + "Equally likely outcomes: {outcomes}\n"
    + "Tokens paid per token played: {figures.with_commas(odds.tokens_returned)} / {outcomes}\n"
}

fn row(name: Str, pays: Str, ways: Integer, returned: Integer, outcomes: Integer) -> List<Text> {
  [
    name,
    pays,
    figures.with_commas(ways),
    one_in(ways, outcomes),
    figures.percent(returned, outcomes),
  ]
}

fn one_in(ways: Integer, outcomes: Integer) -> Text {
  if ways.is_zero() { "never" } else { figures.quotient(outcomes, ways, 2) }
}

pub fn best_play_text(prizes: [Prize], best: BestOdds) -> Text {
  games = best.odds.outcomes
  var rows: List<List<Text>> = [["Prize", "Pays", "One in", "Return"]]
  for rank, prize in prizes {
    wins = best.odds.ways[rank]
    returned = figures.percent(wins.mul_int(prize.tokens), games)
    rows.push([prize_name(prize), prize.tokens.with_commas(), one_in(wins, games), returned])
  }

  tokens = best.odds.tokens_returned
  rows.push(["Any prize", "", one_in(best.odds.wins, games), figures.percent(tokens, games)])
  "BEST PLAY, with holds and nudges\n"
    + unicode.format_table(rows, [:left, :right, :right, :right])
    + "Games with a hold: {figures.percent(best.held_games, games)}\n"
    + if figures.shows_over_100_percent(tokens, games) {
      "This machine can be beaten.\n"
    } else {
      ""
    }
}

// Names a prize as the machine's file does.
pub fn prize_name(prize: Prize) -> Text { prize.patterns.map(pattern_name).join(" ") }

fn pattern_name(pattern: Pattern) -> Text {
  match pattern {
    :anything => "*"
    :one_of(symbols) => symbols.join("|")
  }
}
