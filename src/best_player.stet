// A player who goes by a ranking of the ways that a game can end. `best_play` finds the best one.
import ./grid { Cell, Grid, no_hold }
import ./machine { Count, Feature }
import ./paytable { Paytable }
import ./ranking { Ranking }
import ./reach { Reach }
import ./strategy { Strategy }

pub data BestPlayer {
  grid: Grid,
  most_nudges: Count,
  reaches: List<Reach>,  // by reel
  ranking: Ranking,
}

// It begins by never holding, and nudging to the largest prize within reach.
pub fn BestPlayer.new(table: Paytable, nudges: Feature) -> BestPlayer {
  grid = Grid(table)
  most_nudges = nudges.most_offered()
  BestPlayer {
    most_nudges,
    reaches: grid.axes.map(axis => Reach(axis.kinds, most_nudges)),
    ranking: Ranking(grid, table.prizes, []),
    grid,
  }
}

pub BestPlayer is Strategy {
  fn choose_holds(self, _table: Paytable, stops: [Int], edit holds: List<Int>) {
    holds.clear()
    :loss(hold) = @ranking.payoffs[@ranking.place_of(@grid.line_at(stops))] else return
    for reel, axis in @grid.axes {
      if axis.is_held_in(hold) { holds.push(reel) }
    }
  }

  fn choose_nudges(self, _table: Paytable, stops: [Int], held: [Bool], edit nudges: List<Int>) {
    var search = Search {
      trying: List.filled(stops.size, 0),
      best: List.filled(stops.size, 0),
      best_tier: @ranking.tier_of(@grid.line_at(stops)),
    }

    @try_moves(stops, held, 0, no_hold, 0, edit search)
    nudges.clear()
    for reel, count in search.best { nudges.grow_by(count, reel) }
  }
}

// The lists have each reel's nudges.
type Search { trying: List<Int>, best: List<Int>, best_tier: u32, best_total: Int = 0 }

// Tries the moves of this reel and the later ones. The earlier ones took `used` nudges to show
// `cell`.
fn BestPlayer.try_moves(
  self,
  stops: [Int],
  held: [Bool],
  reel: Int,
  cell: Cell,
  used: Int,
  edit search: Search,
) {
  if (@ranking.tier_of(cell), used) > (search.best_tier, search.best_total) { return }

  // A tie goes to the way that's tried later, which has more nudges on the left.
  if reel == stops.size {
    search.best.copy_from(search.trying)
    (search.best_tier, search.best_total) = (@ranking.tier_of(cell), used)
    return
  }

  allowed = if held[reel] { 0 } else { @most_nudges - used }
  for move in @reaches[reel].moves_from(stops[reel]) {
    if move.nudges > allowed { break }
    search.trying[reel] = move.nudges
    shown = cell + @grid.axes[reel].offset(move.kind)
    @try_moves(stops, held, reel + 1, shown, used + move.nudges, edit search)
  }
}
