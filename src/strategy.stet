// The choices that a game asks of its player. A player is told only what it could see from in front
// of the cabinet, and never the game's draw.
import ./paytable { Paytable }

pub trait Strategy {
  // Lists the reels to hold.
  choose_holds(self, table: Paytable, stops: [Int], edit holds: List<Int>)

  // Lists the reel to nudge each time.
  choose_nudges(self, table: Paytable, stops: [Int], held: [Bool], edit nudges: List<Int>)
}
