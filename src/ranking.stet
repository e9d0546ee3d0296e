// The ways that a game can end, from the best down, and which of them each line is.
import parallel
import ./grid { Cell, Grid, no_hold }
import ./machine { Prize }
import ./paytable { Rank }

// Tokens, with this many bits after the point. Equal worths are a tie.
pub type Worth = i128
pub const worth_bits = 56

// What a game's last line gives the player. A loss goes by the hold that the player takes after it,
// if holds are offered.
pub type Payoff = prize(Rank) | loss(hold: Cell)

// A payoff's index in `Ranking.payoffs`.
pub type Place = Int

// A hold's worth is how much more it wins in the long run than holding nothing, times the chance
// that it's offered.
pub data GoodHold { hold: Cell, worth: Worth } where worth > 0

pub type Ranking {
  pub readonly payoffs: List<Payoff>,  // The last is the loss with no hold.
  pub readonly tiers: List<u32>,       // by place, and the same for payoffs of equal worth
  places: List<u32>,                   // by cell
}

type Entry { payoff: Payoff, worth: Worth }

// Of holds that gain equally, the player takes the one that's listed first.
pub fn Ranking.new(grid: Grid, prizes: [Prize], holds: [GoodHold]) -> Ranking {
  var entries = holds.map(good => Entry { payoff: :loss(good.hold), worth: good.worth })
  for rank, prize in prizes {
    worth = i128(prize.tokens) * (1 << worth_bits)
    entries.push(Entry { payoff: :prize(rank), worth })
  }

  entries.push(Entry { payoff: :loss(no_hold), worth: 0 })
  parallel.sort_by(edit entries, entry => -entry.worth)

  // A hold is never taken if a part of it does as well.
  var places = List.filled(grid.size(), u32(0))
  place_best_holds(grid, entries, edit places)
  var kept = List<Entry>()
  for place, entry in entries {
    if entry.payoff is :loss(hold) and places[hold] != place { continue }
    kept.push(entry)
  }

  place_best_holds(grid, kept, edit places)
  place_prizes(grid, kept, prizes.size, edit places)
  grid.gather_from_lines(edit places)
  Ranking { payoffs: kept.map(entry => entry.payoff), tiers: tiers_of(kept), places }
}

fn place_best_holds(grid: Grid, entries: [Entry], edit places: [u32]) {
  places.fill(u32.max_value())
  for place, entry in entries {
    if entry.payoff is :loss(hold) { places[hold] = u32(place) }
  }

  grid.spread_from_holds(edit places)
}

fn place_prizes(grid: Grid, entries: [Entry], prize_count: Size, edit places: [u32]) {
  var by_rank = List.filled(prize_count, u32(0))
  for place, entry in entries {
    if entry.payoff is :prize(rank) { by_rank[rank] = u32(place) }
  }

  for cell, edit place in places {
    if grid.winner(cell) is some(rank) { place = by_rank[rank] }
  }
}

fn tiers_of(entries: [Entry]) -> List<u32> {
  var tiers = List<u32>()
  for place, entry in entries {
    is_tied = place > 0 and entry.worth == entries[place - 1].worth
    tiers.push(if is_tied { tiers[place - 1] } else { u32(place) })
  }

  tiers
}

// Returns the place of a line's payoff. If some reels are left to spin, it's the best of any line.
pub fn Ranking.place_of(self, cell: Cell) -> Place { @places[cell] }

pub fn Ranking.tier_of(self, cell: Cell) -> u32 { @tiers[@places[cell]] }

// Lists the holds that the player may take, from the best down to no hold.
pub fn Ranking.holds(self) -> List<Cell> {
  @payoffs.filter_map(payoff => if payoff is :loss(hold) { hold } else { none })
}
