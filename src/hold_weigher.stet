// Chooses holds by weighing what they'd gain for each prize in turn.
import ./aim { Aim }
import ./machine { Count }
import ./paytable { Paytable, Rank }

pub data HoldWeigher {
  most_holds: Count,
  aims: List<Aim>,  // by rank
}

// The prize whose holds gain most, of those weighed so far. A gain of 0 never takes the lead.
pub type Leader {
  rank: Rank,
  gain: F64,
  spare: List<Int>,  // for the next prize's holds, so that each needn't allocate
}

pub inline fn Leader.new() -> Leader { Leader { rank: 0, gain: 0.0, spare: [] } }

// Of equal gains, the one for the prize that ranks higher wins.
pub fn Leader.loses_to(self, rank: Rank, gain: F64) -> Bool {
  gain > @gain or (gain == @gain and rank < @rank)
}

pub fn HoldWeigher.choose(self, table: Paytable, stops: [Int], edit best: List<Int>) {
  claim best.size <= @most_holds

  best.clear()
  var leader = Leader()
  for rank in 0..@aims.size { @weigh(table, rank, stops, edit leader, edit best) }
}

// Weighs one prize. If it takes the lead, its holds become the best.
pub inline fn HoldWeigher.weigh(
  self,
  table: Paytable,
  rank: Rank,
  stops: [Int],
  edit leader: Leader,
  edit best: List<Int>,
) {
  claim best.size <= max(old best.size, @most_holds)

  // Of the reels that fit already, those least likely to fit again are the ones to keep.
  aim = @aims[rank]
  edit holds = leader.spare
  holds.clear()
  for reel in aim.worth_holding {
    if holds.size < @most_holds and table.fits(rank, reel, stops[reel]) { holds.push(reel) }
  }

  if holds.is_empty() { return }
  gain = aim.gain(holds)
  if leader.loses_to(rank, gain) {
    (leader.rank, leader.gain) = (rank, gain)
    swap(edit best, edit leader.spare)
  }
}
