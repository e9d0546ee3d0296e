// A machine's prizes and its player's choices, for lines that are packed into a word.
import ./hold_chooser { HoldChooser }
import ./hold_lookup { HoldLookup }
import ./machine { Count, Machine, Percent }
import ./moves { Circle }
import ./nudge_lookup { NudgeLookup, ahead }
import ./packed { Line, byte, holds_at_most, max_reels, max_stops, max_nudges }
import ./paytable { Paytable }
import ./player { Player }
import ./prize_lookup { PrizeLookup }
import ./rules { Rules }

// A result is a byte, and one value of it is a loss.
const max_prizes = 255

pub type Planner {
  pub readonly rules: Frozen<Rules>,
  pub readonly stop_counts: List<Int>,
  pub readonly circles: List<Circle>,
  pub readonly hold_chance: Percent,
  pub readonly nudge_chance: Percent,
  pub readonly prizes: PrizeLookup,
  pub readonly tokens: [Count; max_prizes + 1],  // by result
  pub readonly nudges: NudgeLookup,
  table: Paytable,
  holds: HoldChooser,
  hold_lookup: HoldLookup?,  // a quicker way to the same holds, if they're listed
}
  claim @stop_counts == @rules.sieve.stop_counts and moves.stop_counts_of(@circles) == @stop_counts
  claim @prizes.sieve == @rules.sieve and @nudges.sieve == @rules.sieve
  claim @nudges.most <= @rules.most_nudges
  claim every count in @stop_counts {
    count <= max_stops and min(Int(@nudges.most), count - 1) <= max_nudges
  }
  claim @holds.most_holds() <= @rules.most_holds
  claim if @hold_lookup is some(lookup) {
    every mask in lookup.held { holds_at_most(mask, @rules.most_holds) }
  }

// Whether it has this paytable's masks, and gives each result the same tokens.
pub spec fn Planner.is_for(self, table: Paytable) -> Bool {
  @rules.sieve == table.sieve
    and @tokens.get(table.prizes.size) == 0
    and every rank, prize in table.prizes { @tokens.get(rank) == Int(prize.tokens) }
}

// Returns none if the machine is too large to pack. Its games are then played one at a time.
pub fn for_machine(machine: Machine, table: Paytable, player: Player) -> Planner? {
  require machine.holds.most < machine.strips.size, player.holds.most_holds() <= machine.holds.most
  claim if result is some(planner) {
    planner.is_for(table)
      and planner.rules.most_holds == machine.holds.most
      and planner.rules.most_nudges == machine.nudges.most
  }

  stop_counts = table.sieve.stop_counts
  if stop_counts.size > max_reels or table.prizes.size > max_prizes { return none }
  for count in stop_counts {
    if count > max_stops or min(machine.nudges.most, count - 1) > max_nudges { return none }
  }

  var tokens: [Count; max_prizes + 1] = [0; max_prizes + 1]
  for rank, prize in table.prizes { tokens[rank] = prize.tokens }
  Planner {
    rules: Frozen.of(Rules {
      sieve: table.sieve,
      most_holds: machine.holds.most,
      most_nudges: machine.nudges.most,
    }),
    stop_counts,
    circles: stop_counts.map(count => Circle(count)),
    hold_chance: machine.holds.chance,
    nudge_chance: machine.nudges.chance,
    prizes: PrizeLookup(table),
    tokens,
    nudges: NudgeLookup(table, machine.nudges.most),
    table,
    holds: player.holds,
    hold_lookup: if player.holds is :listed(list) { HoldLookup(list) } else { none },
  }
}

// Returns 0xff for each reel that the player holds.
pub inline fn Planner.choose_holds(self, line: Line) -> Line {
  claim holds_at_most(result, @rules.most_holds)

  if @hold_lookup is some(lookup) { lookup.choose(line) } else { @choose_holds_unpacked(line) }
}

fn Planner.choose_holds_unpacked(self, line: Line) -> Line {
  claim holds_at_most(result, @holds.most_holds())

  stops = List.filled_by(@stop_counts.size, reel => packed.number_at(line, reel))
  var holds = List<Int>()
  @holds.choose(@table, stops, edit holds)
  packed.mask_of(holds)
}

pub inline fn Planner.after_nudges(self, line: Line, nudges: Line) -> Line {
  claim every reel, stop_count in @stop_counts {
    byte(result, reel) == ahead(stop_count, byte(line, reel), byte(nudges, reel))
  }

  var after: Line = 0
  for reel, stop_count in @stop_counts {
    invariant every each in 0..max_reels {
      byte(after, each)
        == if each < reel {
          ahead(@stop_counts[each], byte(line, each), byte(nudges, each))
        } else {
          0
        }
    }

    stop = packed.number_at(line, reel) + packed.number_at(nudges, reel)
    after = packed.with_byte(after, reel, u8(stop - stop_count * Int(stop >= stop_count)))
  }

  after
}
