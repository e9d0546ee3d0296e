// The rules that every game in a batch has to keep.
import ./machine { Count }
import ./packed { Line, max_nudges, max_reels, max_stops, byte }
import ./sieve { Sieve }

// All that the rules need to know about a machine. The sieve is its paytable's.
pub data Rules { sieve: Sieve, most_holds: Count, most_nudges: Count }

// Whether each reel has the stop that the line gives it.
pub spec fn Rules.is_line(self, line: Line) -> Bool {
  every reel, stop_count in @sieve.stop_counts { byte(line, reel) < stop_count }
}
