// Chooses holds by looking them up, in a list of every way to hold that's made before the first
// game.
import ./aim { Aim }
import ./machine { Count }
import ./paytable { Paytable, Rank }
import ./sieve { Sieve }

// The reels to hold for a prize, if those fit it and the ones that were passed over don't.
type Hold { rank: Rank, reels: List<Int>, passed_over: List<Int>, gain: F64 }

pub type HoldList {
  pub readonly most_holds: Count,
  pub readonly holds: List<List<Int>>,  // the reels of each, from the greatest gain down
  pub readonly sieve: Sieve,            // the lines that each is for
}
  claim every reels in @holds { reels.size <= @most_holds }

// Returns none if there are more than `most_listed` ways to hold.
pub fn for_aims(table: Paytable, aims: [Aim], most_holds: Count, most_listed: Int) -> HoldList? {
  claim if result is some(list) { list.most_holds == most_holds }

  listed = try list_holds(aims, most_holds, most_listed)
  HoldList { most_holds, holds: listed.map(hold => hold.reels), sieve: hold_sieve(table, listed) }
}

pub inline fn HoldList.choose(self, stops: [Int], edit best: List<Int>) {
  claim best.size <= @most_holds

  best.clear()
  if @sieve.first_fit(reel => stops[reel]) is some(index) { best.extend(@holds[index]) }
}

// Lists the holds that gain anything, best first. Returns none if there are too many ways to hold.
fn list_holds(aims: [Aim], most: Count, most_listed: Int) -> List<Hold>? {
  claim if result is some(holds) {
    every hold in holds { hold.reels.size <= most }
  }

  var listed = List<Hold>()
  for rank, aim in aims {
    var holds: List<Hold> = [Hold { rank, reels: [], passed_over: [], gain: 0.0 }]
    for reel in aim.worth_holding {
      for index in 0..holds.size {
        if holds[index].reels.size == most { continue }
        reels = holds[index].reels + [reel]
        holds.push(Hold { ..holds[index], gain: aim.gain(reels), reels })
        holds[index].passed_over.push(reel)
      }

      if listed.size + holds.size > most_listed { return none }
    }

    holds.retain(hold => hold.gain > 0.0)
    listed.append(holds)
  }

  // The sort is stable, so of equal gains the larger prize comes first.
  listed.sort_by(hold => -hold.gain)
  listed
}

fn hold_sieve(table: Paytable, holds: [Hold]) -> Sieve {
  Sieve(table.sieve.stop_counts, holds.size, (index, reel, stop) => {
    hold = holds[index]
    not if table.fits(hold.rank, reel, stop) {
      hold.passed_over.has(reel)
    } else {
      hold.reels.has(reel)
    }
  })
}
