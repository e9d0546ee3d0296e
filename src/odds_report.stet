// The table of exact odds.
import big { Integer }
import unicode
import ./figures
import ./machine { Pattern, Prize }
import ./odds { Odds }

pub fn text(prizes: [Prize], odds: Odds) -> Text {
  var rows: List<List<Text>> = [["Prize", "Pays", "Ways", "One in", "Return"]]
  for rank, prize in prizes {
    ways = odds.ways[rank]
    returned = ways.mul_int(prize.tokens)
    rows.push(row(prize_name(prize), prize.tokens.with_commas(), ways, returned, odds.outcomes))
  }

  rows.push(row("Any prize", "", odds.wins, odds.tokens_returned, odds.outcomes))
  outcomes = figures.with_commas(odds.outcomes)
  "EXACT ODDS, without holds or nudges\n"
    + unicode.format_table(rows, [:left, :right, :right, :right, :right])
    + "Equally likely outcomes: {outcomes}\n"
    + "Tokens paid per token played: {figures.with_commas(odds.tokens_returned)} / {outcomes}\n"
}

fn row(name: Str, pays: Str, ways: Integer, returned: Integer, outcomes: Integer) -> List<Text> {
  one_in = if ways.is_zero() { "never" } else { figures.quotient(outcomes, ways, 2) }
  [name, pays, figures.with_commas(ways), one_in, figures.percent(returned, outcomes)]
}

// Names a prize as the machine's file does.
pub fn prize_name(prize: Prize) -> Text { prize.patterns.map(pattern_name).join(" ") }

fn pattern_name(pattern: Pattern) -> Text {
  match pattern {
    :anything => "*"
    :one_of(symbols) => symbols.join("|")
  }
}
