// What has gone wrong in the mechanism, and what the controller did about it.
import ./driver { Slip }
import ./hardware { Micros }

pub type Event =
  | slipped(reel: Int, Slip)
  | refunded
  | homed(reel: Int)
  | jammed(reel: Int)
  | hopper_empty(tokens_owed: Int)

pub data Entry { at: Micros, spin: Int, event: Event }

// Keeps the first `limit` entries, and only counts the rest.
pub type FaultLog {
  limit: Int,
  pub readonly entries: List<Entry> = [],
  pub readonly omitted: Int = 0,
}

pub fn FaultLog.new(limit: Int) -> FaultLog { FaultLog { limit } }

pub fn FaultLog.add(edit self, entry: Entry) {
  if @entries.size < @limit { @entries.push(entry) } else { @omitted += 1 }
}

test "a full log counts what it leaves out" {
  var log = FaultLog(2)
  for spin in 1..=5 { log.add(Entry { at: 0, spin, event: :refunded }) }
  expect log.entries.map(entry => entry.spin) == [1, 2] and log.omitted == 3
}
