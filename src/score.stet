// What a session counts besides the cabinet's own meters. It leaves out void spins.
import ./paytable { Rank }

pub type Score {
  pub readonly held_spins: Int = 0,
  pub readonly nudges: Int = 0,

  // The spins that the exact odds describe, which are those that landed with no reel held. They're
  // counted by their prize's rank before any nudge, and then come the losses.
  landings: List<Int>,
}

pub fn Score.new(prize_count: Size) -> Score { Score { landings: List.filled(prize_count + 1, 0) } }

pub fn Score.base_spins(self) -> Int { @landings.sum() }

pub fn Score.base_wins(self) -> [Int] { @landings[..@landings.size - 1] }

// These take a negative count for something that was planned and then didn't happen.
pub fn Score.add_held_spins(edit self, count: Int) { @held_spins += count }

pub fn Score.add_nudges(edit self, count: Int) { @nudges += count }

pub fn Score.add_landings(edit self, rank_or_loss: Rank, count: Int) {
  @landings[rank_or_loss] += count
}

pub fn Score.add(edit self, other: Score) {
  @held_spins += other.held_spins
  @nudges += other.nudges
  for rank, count in other.landings { @landings[rank] += count }
}
