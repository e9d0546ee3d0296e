// What has gone wrong in the mechanism, and what the controller did about it.
import ./driver { Slip }
import ./hardware { Micros }

pub type Event =
  | slipped(reel: Int, Slip)
  | refunded
  | homed(reel: Int)
  | jammed(reel: Int)
  | hopper_empty(tokens_owed: Int)
  | new_motor(reel: Int)
  | back_in_service

pub data Entry { at: Micros, spin: Int, event: Event }

// Keeps the first `limit` entries, and only counts the rest.
pub type FaultLog {
  limit: Int,
  pub readonly entries: List<Entry> = [],
  pub readonly omitted: Int = 0,
}

pub fn FaultLog.new(limit: Int) -> FaultLog { FaultLog { limit } }

pub fn FaultLog.add(edit self, entry: Entry) {
  if @is_full() { @omitted += 1 } else { @entries.push(entry) }
}

pub fn FaultLog.is_full(self) -> Bool { @entries.size >= @limit }

// Counts entries that there's no room for, so that they needn't be worked out.
pub fn FaultLog.omit(edit self, count: Int) {
  require @is_full()

  @omitted += count
}

test "a full log counts what it leaves out" {
  var log = FaultLog(2)
  for spin in 1..=5 { log.add(Entry { at: 0, spin, event: :refunded }) }
  expect log.entries.map(entry => entry.spin) == [1, 2] and log.omitted == 3
}
