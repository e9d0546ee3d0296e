// A machine's prizes and its player's choices, for lines that are packed into a word.
import ./hold_lookup { HoldLookup }
import ./machine { Count, Machine, Percent }
import ./moves { Circle }
import ./nudge_lookup { NudgeLookup }
import ./packed { Line }
import ./paytable { Paytable }
import ./player { Player }
import ./prize_lookup { PrizeLookup }

// A result is a byte, and one value of it is a loss.
const max_prizes = 255

type Holds = listed(HoldLookup) | weighed(Player, Paytable)

pub type Planner {
  pub readonly stop_counts: List<Int>,
  pub readonly circles: List<Circle>,
  pub readonly hold_chance: Percent,
  pub readonly nudge_chance: Percent,
  pub readonly prizes: PrizeLookup,
  pub readonly tokens: [Count; max_prizes + 1],  // by result
  pub readonly nudges: NudgeLookup,
  holds: Holds,
}

// Returns none if the machine is too large to pack. Its games are then played one at a time.
pub fn for_machine(machine: Machine, table: Paytable, player: Player) -> Planner? {
  require machine.holds.most < machine.strips.size

  stop_counts = table.sieve.stop_counts
  if stop_counts.size > packed.max_reels or table.prizes.size > max_prizes { return none }
  for count in stop_counts {
    if count > packed.max_stops or min(machine.nudges.most, count - 1) > packed.max_nudges {
      return none
    }
  }

  var tokens: [Count; max_prizes + 1] = [0; max_prizes + 1]
  for rank, prize in table.prizes { tokens[rank] = prize.tokens }
  Planner {
    stop_counts,
    circles: stop_counts.map(count => Circle(count)),
    hold_chance: machine.holds.chance,
    nudge_chance: machine.nudges.chance,
    prizes: PrizeLookup(table),
    tokens,
    nudges: NudgeLookup(table, machine.nudges.most),
    holds: if player.hold_sieve is some(rules) {
      :listed(HoldLookup(rules, player.listed_holds))
    } else {
      :weighed(player, table)
    },
  }
}

// Returns 0xff for each reel that the player holds.
pub inline fn Planner.choose_holds(self, line: Line) -> Line {
  match @holds {
    :listed(lookup) => lookup.choose(line)
    :weighed(player, table) => weigh_holds(player, table, line)
  }
}

fn weigh_holds(player: Player, table: Paytable, line: Line) -> Line {
  stops = List.filled_by(table.sieve.stop_counts.size, reel => packed.stop_at(line, reel))
  var holds = List<Int>()
  player.choose_holds(table, stops, edit holds)
  packed.mask_of(holds)
}

pub inline fn Planner.after_nudges(self, line: Line, nudges: Line) -> Line {
  var after: Line = 0
  for reel, stop_count in @stop_counts {
    stop = packed.stop_at(line, reel) + packed.stop_at(nudges, reel)
    after |= packed.only(reel, u8(stop - stop_count * Int(stop >= stop_count)))
  }

  after
}
