import ./machine_file
import ./paytable { Paytable }

const token: Worth = 1 << worth_bits

type Example { grid: Grid, ranking: Ranking, left: Cell, middle: Cell }

// Holding a on the left reel, on the middle one and on both is worth these quarters of a token.
fn example(left_worth: Int, middle_worth: Int, both_worth: Int) -> Example {
  table = Paytable(machine_file.parse("reel a b\n".repeat(3) + "prize 9 a a a\nprize 1 a b b"))
  grid = Grid(table)
  (left, middle) = (grid.axes[0].offset(0), grid.axes[1].offset(0))
  holds = [(left, left_worth), (middle, middle_worth), (left + middle, both_worth)].map(
    ((hold, worth)) => GoodHold { hold, worth: token * worth / 4 }
  )

  Example { ranking: Ranking(grid, table.prizes, holds), grid, left, middle }
}

fn Example.payoff(self, stops: [Int]) -> Payoff {
  @ranking.payoffs[@ranking.place_of(@grid.line_at(stops))]
}

fn Example.tier(self, stops: [Int]) -> u32 { @ranking.tier_of(@grid.line_at(stops)) }

test "a loss ends in its best hold, and a win in its prize even if that's worth less" {
  shown = example(5, 6, 7)
  expect shown.payoff([0, 0, 1]) == :loss(shown.left + shown.middle)
  expect shown.payoff([0, 1, 0]) == :loss(shown.left)
  expect shown.payoff([1, 1, 0]) == :loss(no_hold)
  expect shown.payoff([0, 1, 1]) == :prize(1) and shown.tier([0, 1, 1]) > shown.tier([0, 1, 0])
}

test "of equal holds the first is taken, and one that's no better than its part is dropped" {
  shown = example(5, 5, 5)
  expect shown.payoff([0, 0, 1]) == :loss(shown.left)
  expect not shown.ranking.payoffs.has(:loss(shown.left + shown.middle))
}

test "a hold and a prize of equal worth share a tier" {
  shown = example(4, 3, 7)
  expect shown.tier([0, 1, 0]) == shown.tier([0, 1, 1])
    and shown.tier([0, 1, 1]) < shown.tier([1, 0, 0])
}
