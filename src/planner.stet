// A machine's prizes and its player's choices, for lines that are packed into a word.
import ./machine { Machine, Percent }
import ./moves { Circle }
import ./packed { Line }
import ./paytable { Paytable }
import ./player { Player }

// A prize's rank, or the number of prizes for a loss.
pub type Result = u16

pub type Planner {
  pub readonly table: Paytable,
  pub readonly stop_counts: List<Int>,
  pub readonly circles: List<Circle>,
  pub readonly hold_chance: Percent,
  pub readonly nudge_chance: Percent,
  pub readonly loss: Result,
  pub readonly tokens: List<Int>,  // by result
  player: Player,
}

// Returns none if the machine is too large to pack. Its games are then played one at a time.
pub fn for_machine(machine: Machine, table: Paytable, player: Player) -> Planner? {
  require machine.holds.most < machine.strips.size

  stop_counts = table.sieve.stop_counts
  if stop_counts.size > packed.max_reels or stop_counts.any(count => count > packed.max_stops) {
    return none
  }

  Planner {
    loss: try u16.of(table.prizes.size),
    table,
    stop_counts,
    circles: stop_counts.map(count => Circle(count)),
    hold_chance: machine.holds.chance,
    nudge_chance: machine.nudges.chance,
    tokens: table.prizes.map(prize => Int(prize.tokens)) + [0],
    player,
  }
}

pub inline fn Planner.result(self, line: Line) -> Result {
  rank = @table.sieve.first_fit(reel => packed.stop_at(line, reel)) else return @loss
  u16(rank)
}

// Returns 0xff for each reel that the player holds.
pub inline fn Planner.choose_holds(self, line: Line) -> Line {
  var holds = List<Int>(), held: Line = 0
  @player.choose_holds(@table, @unpack(line), edit holds)
  for reel in holds { held |= packed.only(reel, 0xff) }
  held
}

// Returns how many nudges the player gives each reel.
pub inline fn Planner.choose_nudges(self, line: Line, held: Line) -> Line {
  var nudges = List<Int>(), counts: Line = 0
  @player.choose_nudges(@table, @unpack(line), @unpack(held).map(byte => byte != 0), edit nudges)
  for reel in nudges { counts += packed.only(reel, 1) }
  counts
}

pub fn Planner.after_nudges(self, line: Line, nudges: Line) -> Line {
  var after: Line = 0
  for reel, stop_count in @stop_counts {
    stop = packed.stop_at(line, reel) + packed.stop_at(nudges, reel)
    after |= packed.only(reel, u8(stop - stop_count * Int(stop >= stop_count)))
  }

  after
}

fn Planner.unpack(self, line: Line) -> List<Int> {
  List.filled_by(@stop_counts.size, reel => packed.stop_at(line, reel))
}
