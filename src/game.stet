// One game, as a simulated player plays it.
part proofs/game

import random
import ./best_player { BestPlayer }
import ./cabinet { Cabinet, Draw, Outcome, all_passed, fail_just_if_missed, held_stay, shows }
import ./hardware { Micros, OutOfTime }
import ./machine { Feature }
import ./paytable { Paytable, Rank }
import ./reel { has_missed }
import ./strategy { Strategy }

// One of these is used for game after game, so that playing allocates nothing.
pub data Game {
  draw: Draw,
  holds: List<Int> = [],    // the reels that were held
  landing: List<Int> = [],  // the stops before any nudge, unless a reel slipped on its way there
  landed_on: Rank? = none,  // the prize for those stops
  nudges: List<Int> = [],   // the reel that each one moved
  outcome: Outcome = :lost,
  duration: Micros = 0,
}

pub fn Game.has_landed(self) -> Bool { not @landing.is_empty() }

// Draws the next game, unless this one was void. A long move is likelier to slip than a short one,
// so dropping a void game would change the odds.
//
// Every game takes the same random numbers, so a seed's draws don't depend on holds or faults.
pub fn Game.redraw(edit self, cabinet: Cabinet, edit rng: random.Rng) {
  claim if old @outcome is :void { identical(self, old self) and identical(rng, old rng) }

  if @outcome is :void { return }
  for index, reel in cabinet.reels { @draw.stops[index] = rng.below(reel.driver.stop_count) }
  @draw.gives_nudges = is_offered(cabinet.nudges, edit rng)
  @draw.gives_holds = is_offered(cabinet.holds, edit rng)
}

fn is_offered(feature: Feature, edit rng: random.Rng) -> Bool { rng.below(100) < feature.chance }

// Whether the reels that are still held are this game's if it was void, and otherwise none.
pub spec fn Game.has_left_holds(self, cabinet: Cabinet) -> Bool {
  every i, is_held in cabinet.held { is_held == (@outcome is :void and @holds.has(i)) }
}

// Plays the game's draw, and fills in the rest of it. A game that was void keeps its holds.
pub fn Game.play(edit self, edit cabinet: Cabinet, player: any Strategy) {
  proved require @has_left_holds(cabinet)
  claim cabinet.has_design_of(old cabinet)
  claim if succeeds { @has_left_holds(cabinet) }

  // A game is void exactly when some motor misses a step in it.
  claim if succeeds {
    (@outcome is :void) == any i, reel in cabinet.reels { has_missed(reel, (old cabinet.reels)[i]) }
  } else {
    not cabinet.has_time_to_settle()
  }

  // Its first try has no more holds than were on offer, and the others have those same holds.
  claim if old @outcome is :void {
    @holds == old @holds
  } else {
    @holds.size <= old cabinet.holds_left <= cabinet.holds.most
  }

  // Only a loss puts any on offer for the next game.
  claim if cabinet.holds_left > 0 { @draw.gives_holds and @outcome is :lost }

  // Its nudges are within the limit, and come only after landing on a loss.
  claim @nudges.size <= cabinet.nudges.most
  claim if not @nudges.is_empty() { @draw.gives_nudges and @has_landed() and @landed_on is none }

  // A held reel gets no pulse. Unless the game is void, each other reel ends on the stop that was
  // drawn for it, and one further on for each of its own nudges.
  claim every i, reel in cabinet.reels {
    if @holds.has(i) {
      identical(reel, (old cabinet.reels)[i])
    } else if succeeds and @outcome is not :void {
      shows(reel, (@draw.stops[i] + @nudges.count_of(i)) % reel.driver.stop_count)
    }
  }

  // One token goes in. What comes out is the prize that's showing, or that token if it's void.
  claim cabinet.hopper.taken_in == old cabinet.hopper.taken_in + 1 and @draw == old @draw
  claim if succeeds {
    paid = cabinet.hopper.paid_out - old cabinet.hopper.paid_out
    match @outcome {
      :won(rank) =>
        cabinet.table.pays(rank, cabinet.stops) and paid == cabinet.table.tokens_for(rank)
      :lost => cabinet.table.is_loss(cabinet.stops) and paid == 0
      :void => paid == 1
    }
  }

  started_at = cabinet.now
  if @outcome is not :void { press_holds(edit cabinet, player, edit @holds) }
  cabinet.spin(@draw)
  @landing.clear()
  @landed_on = none
  if cabinet.has_passed_checks() {
    for stop in cabinet.stops { @landing.push(stop) }
    @landed_on = cabinet.prize_showing
  }

  press_nudges(edit cabinet, player, edit @nudges)
  if not cabinet.has_time_to_settle() { fail OutOfTime {} }
  @outcome = cabinet.settle()
  @duration = cabinet.now - started_at
}

fn press_holds(edit cabinet: Cabinet, player: any Strategy, edit holds: List<Int>) {
  claim holds.size == old cabinet.holds_left - cabinet.holds_left
  claim cabinet.has_design_of(old cabinet) and identical(cabinet.reels, old cabinet.reels)
  claim every i, is_held in cabinet.held { is_held == (holds.has(i) or (old cabinet.held)[i]) }

  holds.clear()
  if cabinet.holds_left == 0 { return }
  player.choose_holds(cabinet.table, cabinet.stops, edit holds)
  holds.retain(reel => cabinet.hold(reel))
}

// Whether each reel is one stop further on for each of its nudges, unless some reel has slipped.
spec fn has_had_nudges(before: Cabinet, after: Cabinet, nudges: [Int]) -> Bool {
  after.reels.size == before.reels.size
    and if all_passed(after.reels) {
      every i, reel in after.reels {
        after.stops[i] == (before.stops[i] + nudges.count_of(i)) % reel.driver.stop_count
      }
    }
}

fn press_nudges(edit cabinet: Cabinet, player: any Strategy, edit nudges: List<Int>) {
  claim nudges.size == old cabinet.nudges_left - cabinet.nudges_left
  claim nudges.is_empty() or not cabinet.reels.is_empty()
  claim cabinet.has_design_of(old cabinet)
    and cabinet.loss_gives_holds == old cabinet.loss_gives_holds
  claim if all_passed(old cabinet.reels) {
    fail_just_if_missed(old cabinet.reels, cabinet.reels)
  } else {
    identical(cabinet, old cabinet)
  }

  claim has_had_nudges(old cabinet, cabinet, nudges)
  claim cabinet.held == old cabinet.held
    and held_stay(cabinet.held, old cabinet.reels, cabinet.reels)

  // They go by the line and the held reels alone, and not by whether holds will follow. They stop
  // early only at one that the cabinet refuses.
  claim if old cabinet.nudges_left > 0 {
    wanted = nudges_on_sight(player, old cabinet.table, old cabinet.stops, old cabinet.held)
    nudges == wanted.first_items(nudges.size)
      and if wanted.get(nudges.size) is some(reel) {
        cabinet.nudges_left == 0 or cabinet.held.get(reel) == true or not all_passed(cabinet.reels)
      }
  }

  nudges.clear()
  if cabinet.nudges_left == 0 { return }
  player.choose_nudges(cabinet.table, cabinet.stops, cabinet.held, edit nudges)

  // After a slip, the rest are refused.
  var made = 0
  while made < nudges.size {
    invariant has_had_nudges(old cabinet, cabinet, nudges[..made])

    reel = nudges[made]
    if not cabinet.nudge(reel) { break }

    proof next_stop(
      (old cabinet.stops)[reel] + nudges[..made].count_of(reel),
      cabinet.reels[reel].driver.stop_count,
    )

    made += 1
  }

  nudges.truncate(made)
}

proof fn next_stop(symbols: Int, stop_count: Int) {
  require symbols >= 0, stop_count > 0
  claim (symbols % stop_count + 1) % stop_count == (symbols + 1) % stop_count
}
