// A simulated player, who chooses holds and nudges. It's sensible, but not the best possible.
//
// It does its thinking before the first game, so that a choice takes only a few lookups.
import ./machine { Count }
import ./paytable { Paytable, Rank }
import ./sieve { Sieve, word_bits }
import ./strategy { Strategy }

// The ways to hold double with each reel. Past this many, they're weighed game by game instead.
pub const default_most_listed = 2048

// A prize, as something to hold reels for.
type Aim {
  tokens: F64,
  chances: List<F64>,        // that a spinning reel fits it, by reel
  worth_holding: List<Int>,  // the reels that may or may not fit, with the least likely first
  unheld_chance: F64,
}

// The reels to hold for a prize, if those fit it and the ones that were passed over don't.
type Hold { rank: Rank, reels: List<Int>, passed_over: List<Int>, gain: F64 }

// The most that holds could gain for a prize, by the number of "misfits", or reels that don't fit
// it. More misfits never raise it. There's none for a misfit on every reel, which gains nothing,
// and is what the spare bits in a mask's last word have.
type Ceilings = List<F64>

pub type Player {
  pub readonly most_holds: Count,
  most_nudges: Int,
  aims: List<Aim>,  // by rank

  // Every way to hold, from the greatest gain down, and the lines that each is for.
  pub readonly listed_holds: List<List<Int>>,
  pub readonly hold_sieve: Sieve?,

  // If the holds aren't listed, these rule out most prizes without weighing them.
  prize_ceilings: List<Ceilings>,  // by rank
  word_ceilings: List<Ceilings>,   // the highest of those, for each word of a mask

  // The prizes that a reel could fit if it got all the nudges.
  in_reach: Sieve,
}
  claim every reels in @listed_holds { reels.size <= @most_holds }

pub fn Player.new(
  table: Paytable,
  most_holds: Count,
  most_nudges: Int,
  most_listed: Int = default_most_listed,
) -> Player {
  claim result.most_holds == most_holds

  aims = List.filled_by(table.prizes.size, rank => Aim(table, rank))
  holds = list_holds(aims, most_holds, most_listed)
  var ceilings = List<Ceilings>()
  if holds is none { ceilings = aims.map(aim => aim.ceilings(most_holds)) }
  Player {
    most_holds,
    most_nudges,
    aims,
    listed_holds: if holds is some(listed) { listed.map(hold => hold.reels) } else { [] },
    hold_sieve: holds.map(listed => hold_sieve(table, listed)),
    word_ceilings: ceilings.chunks(word_bits).map(word => highest_of(word)),
    prize_ceilings: ceilings,
    in_reach: table.sieve.looking_ahead(most_nudges),
  }
}

fn Aim.new(table: Paytable, rank: Rank) -> Aim {
  reels = List.filled_by(table.sieve.stop_counts.size, reel => reel)
  chances = reels.map(reel => chance_of_fit(table, rank, reel))
  Aim {
    tokens: F64(table.prizes[rank].tokens),
    worth_holding: reels.filter(reel => 0.0 < chances[reel] < 1.0).sorted_by(reel => chances[reel]),
    unheld_chance: chance_of_prize(chances, []),
    chances,
  }
}

fn chance_of_fit(table: Paytable, rank: Rank, reel: Int) -> F64 {
  stop_count = table.sieve.stop_counts[reel]
  var fitting = 0
  for stop in 0..stop_count { fitting += Int(table.fits(rank, reel, stop)) }
  F64(fitting) / F64(stop_count)
}

fn chance_of_prize(chances: [F64], holds: [Int]) -> F64 {
  var product = 1.0
  for reel, chance in chances {
    if not holds.has(reel) { product *= chance }
  }

  product
}

// Returns what these holds add to the prize's expected value.
fn Aim.gain(self, holds: [Int]) -> F64 {
  (chance_of_prize(@chances, holds) - @unheld_chance) * @tokens
}

// This multiplies in the same order as `gain`, so that it rounds the same way. A ceiling that was a
// little low would change a choice, and one that was a little high would have every tie weighed.
fn Aim.ceilings(self, most_holds: Count) -> Ceilings {
  // The best chance that the reels so far all fit, by how many of them may be held.
  var best = List.filled(min(most_holds, @worth_holding.size) + 1, 1.0)
  for chance in @chances {
    for held in reverse 0..best.size {
      best[held] *= chance
      if held > 0 and chance > 0.0 { best[held] = max(best[held], best[held - 1]) }
    }
  }

  List.filled_by(@chances.size, misfits => {
    held = min(@worth_holding.size - misfits, most_holds)
    if held > 0 { (best[held] - @unheld_chance) * @tokens } else { 0.0 }
  })
}

fn highest_of(prizes: [Ceilings]) -> Ceilings {
  var highest = copy prizes[0]
  for ceilings in prizes {
    for misfits, ceiling in ceilings { highest[misfits] = max(highest[misfits], ceiling) }
  }

  highest
}

// Lists the holds that gain anything, best first. Returns none if there are too many ways to hold.
fn list_holds(aims: [Aim], most: Count, most_listed: Int) -> List<Hold>? {
  claim if result is some(holds) {
    every hold in holds { hold.reels.size <= most }
  }

  var listed = List<Hold>()
  for rank, aim in aims {
    var holds: List<Hold> = [Hold { rank, reels: [], passed_over: [], gain: 0.0 }]
    for reel in aim.worth_holding {
      for index in 0..holds.size {
        if holds[index].reels.size == most { continue }
        reels = holds[index].reels + [reel]
        holds.push(Hold { ..holds[index], gain: aim.gain(reels), reels })
        holds[index].passed_over.push(reel)
      }

      if listed.size + holds.size > most_listed { return none }
    }

    holds.retain(hold => hold.gain > 0.0)
    listed.append(holds)
  }

  // The sort is stable, so of equal gains the larger prize comes first.
  listed.sort_by(hold => -hold.gain)
  listed
}

fn hold_sieve(table: Paytable, holds: [Hold]) -> Sieve {
  Sieve(table.sieve.stop_counts, holds.size, (index, reel, stop) => {
    hold = holds[index]
    not if table.fits(hold.rank, reel, stop) {
      hold.passed_over.has(reel)
    } else {
      hold.reels.has(reel)
    }
  })
}

pub Player is Strategy {
  // Lists the reels to hold. It aims at the one prize whose expected value holds would raise most.
  fn choose_holds(self, table: Paytable, stops: [Int], edit best: List<Int>) {
    claim best.size <= @most_holds

    best.clear()
    if @hold_sieve is some(listed) {
      if listed.first_fit(reel => stops[reel]) is some(index) { best.extend(@listed_holds[index]) }
    } else {
      @weigh_holds(table, stops, edit best)
    }
  }

  // Lists the reel to nudge each time, to reach the largest prize that's within reach.
  fn choose_nudges(self, table: Paytable, stops: [Int], held: [Bool], edit nudges: List<Int>) {
    for index in 0..@in_reach.word_count {
      var candidates = u64.max_value()
      for reel, stop in stops {
        candidates &= if held[reel] {
          table.sieve.word(reel, stop, index)
        } else {
          @in_reach.word(reel, stop, index)
        }
      }

      while candidates != 0 {
        if @plan_nudges(table, sieve.lowest_rule(index, candidates), stops, edit nudges) { return }
        candidates &= candidates - 1
      }
    }

    nudges.clear()
  }
}

// The prize whose holds gain most, of those weighed so far. A gain of 0 never takes the lead.
type Leader { rank: Rank = 0, gain: F64 = 0.0 }

// Of equal gains, the one for the prize that ranks higher wins.
fn Leader.loses_to(self, rank: Rank, gain: F64) -> Bool {
  gain > @gain or (gain == @gain and rank < @rank)
}

fn Player.weigh_holds(self, table: Paytable, stops: [Int], edit best: List<Int>) {
  var holds = List<Int>()
  @each_contender(table, stops, (rank, edit leader) => {
    // Of the reels that fit already, those least likely to fit again are the ones to keep.
    aim = @aims[rank]
    holds.clear()
    for reel in aim.worth_holding {
      if holds.size < @most_holds and table.fits(rank, reel, stops[reel]) { holds.push(reel) }
    }

    if holds.is_empty() { return }
    gain = aim.gain(holds)
    if leader.loses_to(rank, gain) {
      leader = Leader { rank, gain }
      swap(edit best, edit holds)
    }
  })
}

// Calls `weigh` for each prize that might take the lead. In each word of a mask, those with the
// fewest misfits come first, since they're likely to rule out the rest.
inline fn Player.each_contender(self, table: Paytable, stops: [Int], weigh: fn(Rank, edit Leader)) {
  var leader = Leader {}

  // With more reels than a word has prizes, counting misfits can take longer than it saves.
  if stops.size > min(@aims.size, word_bits) {
    for rank in 0..@aims.size { weigh(rank, edit leader) }
    return
  }

  var partial = List.filled(stops.size, u64(0))
  for index, ceilings in @word_ceilings {
    for misfits, ceiling in ceilings {
      if not leader.loses_to(index * word_bits, ceiling) { break }
      var prizes = table.sieve.with_misfits(misfits, stops, index, edit partial)
      while prizes != 0 {
        rank = sieve.lowest_rule(index, prizes)
        if leader.loses_to(rank, @prize_ceilings[rank][misfits]) { weigh(rank, edit leader) }
        prizes &= prizes - 1
      }
    }
  }
}

// Each reel can reach the prize by itself. Returns whether there are nudges enough for them all.
fn Player.plan_nudges(
  self,
  table: Paytable,
  rank: Rank,
  stops: [Int],
  edit nudges: List<Int>,
) -> Bool {
  nudges.clear()
  for reel, first_stop in stops {
    var stop = first_stop
    while not table.fits(rank, reel, stop) {
      if nudges.size == @most_nudges { return false }
      nudges.push(reel)
      stop = if stop + 1 == table.sieve.stop_counts[reel] { 0 } else { stop + 1 }
    }
  }

  true
}
