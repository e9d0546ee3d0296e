// The rules that every game in a batch has to keep.
import ./machine { Count }
import ./prize_lookup { Result, is_result }
import ./packed { Line, Presses, byte_sum, hold_count, is_held, max_reels, byte }
import ./sieve { Sieve }

// All that the rules need to know about a machine. The sieve is its paytable's.
pub data Rules { sieve: Sieve, most_holds: Count, most_nudges: Count }

// Whether each reel has the stop that the line gives it.
pub spec fn Rules.is_line(self, line: Line) -> Bool {
  opaque

  every reel, stop_count in @sieve.stop_counts { byte(line, reel) < stop_count }
}

// All that one game needs to know about the one before.
pub data Ending { line: Line, offers_holds: Bool }

// A game as good motors play it: its luck, the buttons pressed, and how it ends.
pub spec data Play {
  drawn: Line,
  gives_nudges: Bool,
  presses: Presses,
  line: Line,
  outcome: Result,
}

pub spec fn Play.has_holds(self) -> Bool { packed.holds_in(@presses) != 0 }

pub spec fn Play.nudges(self) -> Line { packed.nudges_in(@presses) }

// The line before any nudge.
pub spec fn Play.landing(self, before: Line) -> Line {
  packed.blend(packed.held_mask(@presses), before, @drawn)
}

pub spec fn Rules.allow(self, before: Ending, play: Play) -> Bool {
  opaque

  claim if result { @is_line(play.drawn) and @is_line(play.line) }

  @is_line(play.drawn)
    and @is_line(play.line)
    and @allow_line(before, play)
    and is_result(@sieve, play.line, play.outcome)
    and @allow_holds(before, play)
    and @allow_nudges(before, play)
}

// A held reel ends where it began, and has no nudges. Each other reel ends on the stop that was
// drawn for it, and one further on for each of its own nudges.
pub spec fn Rules.allow_line(self, before: Ending, play: Play) -> Bool {
  every reel in 0..max_reels {
    nudges = byte(play.nudges(), reel)
    stop_count = @sieve.stop_counts.get(reel) else 0
    if stop_count <= 0 {
      nudges == 0
    } else if is_held(play.presses, reel) {
      nudges == 0 and byte(play.line, reel) == byte(before.line, reel)
    } else {
      byte(play.line, reel) == (byte(play.drawn, reel) + nudges) % stop_count
    }
  }
}

pub spec fn Rules.allow_holds(self, before: Ending, play: Play) -> Bool {
  hold_count(play.presses) <= @most_holds and (before.offers_holds or not play.has_holds())
}

// Nudges come only if they were drawn, and the reels have landed on a loss.
pub spec fn Rules.allow_nudges(self, before: Ending, play: Play) -> Bool {
  if play.nudges() == 0 { return true }
  play.gives_nudges
    and is_result(@sieve, play.landing(before.line), @sieve.rule_count)
    and byte_sum(play.nudges(), max_reels) <= @most_nudges
}

// A game without holds doesn't depend on the one before.
pub proof fn only_holds_look_back(rules: Rules, a: Ending, b: Ending, play: Play) {
  about rules.allow(a, play), rules.allow(b, play)
  claim if not play.has_holds() { rules.allow(a, play) == rules.allow(b, play) }

  if not play.has_holds() {
    prove play.landing(a.line) == play.drawn and play.landing(b.line) == play.drawn
  }
}
