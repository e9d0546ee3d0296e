// Counts exactly how a game with a given hold ends, over all of its landings.
//
// Searching each landing's nudges, as the player does, would take too long. So this stops the
// spinning reels one at a time, from the right. It keeps the best way to nudge the stopped ones,
// for each number of nudges that they may use and each set of kinds that the others may end on. All
// the landings that agree on the stopped reels share that work.
import ./best_player { BestPlayer }
import ./grid { Cell }
import ./machine { Percent }
import ./ranking { Place }
import ./reach { Move, Reach }

// Each landing counts for 100 ways, of which some have nudges on offer.
pub data Prospects { all_ways: Int, ways: Map<Place, Int> }

// Ways to nudge: the index of the line that each ends on, and its cost, which is that line's tier
// and below that the nudges used. They're in two lists so that they can be weighed side by side.
//
// A reel's moves are weighed from the shortest up, after the reels on its right. So the later one
// wins a tie, as it has more nudges on the left.
type Choices { costs: List<Cost>, lines: List<Int> }
type Cost = Int where 0 <= it <= no_choice

const tier_cost = 1 << 32
const no_choice = 1 << 62

// The numbers of nudges that are worth telling apart, for the stopped reels. The others can't take
// so many as to leave fewer, and these have no use for more.
type Budgets { fewest: Int, most: Int }

fn Budgets.size(self) -> Int { @most - @fewest + 1 }

fn Budgets.index(self, nudges: Int) -> Int { min(nudges, @most) - @fewest }

// A spinning reel, with the budgets before and after it's stopped.
type Stage { reel: Int, before: Budgets, after: Budgets }

type Tally { nudge_chance: Percent, is_win: List<Bool>, ways: List<Int> }  // by line

pub fn count(player: BestPlayer, nudge_chance: Percent, hold: Cell) -> Prospects {
  lines = player.grid.lines_from(hold)
  unnudged = Choices {
    costs: lines.map(line => Cost(tier_cost * Int(player.ranking.tier_of(line)))),
    lines: List.filled_by(lines.size, index => index),
  }

  var tally = Tally {
    nudge_chance,
    is_win: lines.map(line => player.grid.winner(line) is not none),
    ways: List.filled(lines.size, 0),
  }

  tally.stop_reels(player, list_stages(player, hold), unnudged, 0, 1)

  var ways = Map<Place, Int>()
  for index, line in lines {
    ways.get_or_insert(player.ranking.place_of(line), 0) += tally.ways[index]
  }

  Prospects { all_ways: tally.ways.sum(), ways }
}

fn list_stages(player: BestPlayer, hold: Cell) -> List<Stage> {
  var spinning = List<Int>()
  for reel, axis in reverse player.grid.axes {
    if not axis.is_held_in(hold) { spinning.push(reel) }
  }

  whole_reach = spinning.sum(reel => player.reaches[reel].farthest)
  var stages = List<Stage>(), before = Budgets { fewest: 0, most: 0 }, stopped_reach = 0
  for reel in spinning {
    stopped_reach += player.reaches[reel].farthest
    most = min(stopped_reach, player.most_nudges)
    always_left = max(player.most_nudges - (whole_reach - stopped_reach), 0)
    after = Budgets { fewest: min(always_left, most), most }
    stages.push(Stage { reel, before, after })
    before = after
  }

  stages
}

// Counts each way for these stages' reels to stop. The choices are by budget, and then by the kinds
// of those reels. The stopped reels' kinds add `line` to a line's index, in this many landings.
fn Tally.stop_reels(
  edit self,
  player: BestPlayer,
  stages: [Stage],
  choices: Choices,
  line: Int,
  landings: Int,
) {
  stage = stages[0]
  reach = player.reaches[stage.reel]
  kind_count = player.grid.axes[stage.reel].kind_count()
  if stages.size == 1 {
    @stop_last_reel(reach, stage, kind_count, choices, line, landings)
    return
  }

  width = choices.costs.size / (stage.before.size() * kind_count)
  size = stage.after.size() * width
  var next = Choices { costs: List.filled(size, Cost(0)), lines: List.filled(size, 0) }
  for outlook in reach.outlooks {
    choose_moves(outlook.moves, stage, kind_count, width, choices, edit next)
    landed = line + outlook.moves[0].kind * width
    @stop_reels(player, stages[1..], next, landed, landings * outlook.stop_count)
  }
}

// Picks the reel's best move for each budget, and each of `width` sets of kinds on its left.
simd fn choose_moves(
  moves: [Move],
  stage: Stage,
  kind_count: Int,
  width: Int,
  choices: Choices,
  edit next: Choices,
) {
  for budget in stage.after.fewest..=stage.after.most {
    row = stage.after.index(budget) * width
    edit costs = next.costs[row..][..width]
    edit lines = next.lines[row..][..width]
    costs.fill(no_choice)
    for move in moves {
      if move.nudges > budget { break }
      start = (stage.before.index(budget - move.nudges) * kind_count + move.kind) * width
      rest_costs = choices.costs[start..][..width]
      rest_lines = choices.lines[start..][..width]
      nudges = u32(move.nudges)
      for at in 0..width {
        (cost, rest, kept) = (rest_costs[at] + nudges, rest_lines[at], lines[at])
        lines[at] = if cost <= costs[at] { rest } else { kept }
        costs[at] = min(cost, costs[at])
      }
    }
  }
}

fn Tally.stop_last_reel(
  edit self,
  reach: Reach,
  stage: Stage,
  kind_count: Int,
  choices: Choices,
  line: Int,
  landings: Int,
) {
  for outlook in reach.outlooks {
    landed = line + outlook.moves[0].kind
    var nudged = landed, least = no_choice
    if not @is_win[landed] {
      for move in outlook.moves {
        at = stage.before.index(stage.after.most - move.nudges) * kind_count + move.kind
        (cost, rest) = (choices.costs[at] + move.nudges, choices.lines[at])
        nudged = if cost <= least { rest } else { nudged }
        least = min(cost, least)
      }
    }

    alike = landings * outlook.stop_count
    @ways[landed] += alike * (100 - @nudge_chance)
    @ways[nudged] += alike * @nudge_chance
  }
}
