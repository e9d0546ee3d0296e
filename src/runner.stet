// Plays batches on the cabinet. The hopper takes and pays each game's tokens, but a motor only gets
// its pulses, in one jump, when it's about to miss one, a service is due or the run ends.
part runner_rules, proofs/runner

import ./batch { Batch }
import ./cabinet { Cabinet, has_only_paid, is_one_void_spin }
import ./hardware { closing_time, steps_per_symbol }
import ./moves { Symbols, nudge_time }
import ./packed { Line, ReelIndex, byte, is_held, max_reels, unpacked }
import ./payout
import ./planner { Planner }
import ./reel { has_missed }
import ./room { Room }
import ./rules { Ending }
import ./score { Score }
import ./shaft { Shaft }

pub type Runner {
  pub readonly planner: Frozen<Planner>,
  pub readonly cabinet: Cabinet,
  score: Score,
  ending: Ending,  // of the last batch's last game
  line: Line,      // where the last spin left the reels, even if it was void
  room: Room,
}

pub fn Runner.new(take planner: Planner, take cabinet: Cabinet, take score: Score) -> Runner {
  require cabinet.phase is :ready
  proved require is_planner_for(planner, cabinet)
  claim result.is_between_batches() and identical(result.cabinet, cabinet)
  claim result.ending == Ending { line: result.line, offers_holds: cabinet.holds_left > 0 }

  sure = room_of(cabinet)
  ending = Ending { line: packed.line_of(cabinet.stops), offers_holds: cabinet.holds_left > 0 }
  Runner { planner: Frozen.of(planner), cabinet, score, ending, line: ending.line, room: sure }
}

// Returns the room of motors that are owed no pulses.
fn room_of(cabinet: Cabinet) -> Room {
  claim room.has_top_bits(result.near)
  claim every index, reel in cabinet.reels { result.left(index) == reel.sure_symbols() }

  var sure = Room()
  for index, reel in cabinet.reels { sure.set(index, reel.sure_symbols()) }

  sure
}

// Plays all of a batch's games, and drops any that aren't done when the run is over or out of time.
pub fn Runner.play(edit self, edit batch: Batch, last_spin: Int) {
  require @cabinet.phase is :ready, @cabinet.spins <= last_spin
  require @line == @ending.line  // A batch ends on a void spin only if the run does.
  proved require @is_between_batches(), batch.is_planned(@planner.rules, 1)
  claim @is_between_batches() and @has_design_of(old self) and @cabinet.spins <= last_spin

  // Each game is paid once, and the first goes on from where the last batch ended.
  claim @has_played(old self, batch, batch.size + 1)
  claim batch.end_of(0) == old @ending and @ending == batch.end_of(batch.size)
  claim batch.size == old batch.size
    or @cabinet.is_done(last_spin)
    or not @pays_in_time(batch, batch.size + 1)
  claim batch.draws.stops == old batch.draws.stops

  batch.follow(@planner, @ending)
  end = @play_games(edit batch, last_spin)
  batch.cut_short(end - 1)
  @ending = batch.ending(batch.size)
  @score.add(batch.score)
}

// Plays each game until it isn't void. Returns the first one that isn't done.
fn Runner.play_games(edit self, edit batch: Batch, last_spin: Int) -> Size {
  proved require @is_at(batch, 1), @cabinet.spins <= last_spin
  claim @is_between_batches() and @has_design_of(old self) and @cabinet.spins <= last_spin
  claim 1 <= result <= batch.size + 1
  claim result > batch.size or @cabinet.is_done(last_spin) or not @pays_in_time(batch, result)

  // Whichever steps are missed, the spins that aren't void are the games that were planned.
  claim batch.has_games_of(old batch) and @has_played(old self, old batch, result)

  var game: Size = 1
  loop {
    // The reels are where the last spin left them, and the games are planned from there.
    invariant @is_at(batch, game) and @has_design_of(old self) and @cabinet.spins <= last_spin
    invariant batch.has_games_of(old batch) and @has_played(old self, old batch, game)

    spec (earlier, first) = (self, game)
    game = @play_uneventful(batch, game, last_spin - @cabinet.spins)
    proof paying_adds_up(old self, earlier, self, old batch, batch, first, game)
    if game > batch.size or @cabinet.is_done(last_spin) { return game }
    if not @has_time_for(batch, game) {
      // A void spin pays no prize, but a game may be void any number of times.
      if not @will_slip(batch, game) or @cabinet.now > closing_time { return game }
    }

    spec before = self
    if @play_eventful(edit batch, game) {
      proof paying_adds_up(old self, before, self, old batch, batch, game, game + 1)
      game += 1
    } else if @cabinet.phase is :needs_service {
      @service(edit batch, game)
    }

    if @cabinet.is_done(last_spin) { return game }
  }
}

// Whether a game's prize would be out by closing time, if its reels took no time.
inline fn Runner.has_time_for(self, batch: Batch, game: Size) -> Bool {
  claim result == @pays_in_time(batch, game)

  var hopper = copy @cabinet.hopper
  hopper.take_token()  // This may save a refill.
  payout.has_time_for(hopper, @planner.tokens[batch.results[game]], @cabinet.now)
}

fn Runner.will_slip(self, batch: Batch, game: Size) -> Bool {
  proved require @is_wired()
  claim result == @misses_a_step(batch, game)

  symbols = batch.moves.symbols(game)
  for reel in 0..@cabinet.reels.size {
    if @room.of(reel) < symbols.of(reel) { return true }
  }

  false
}

// Plays until the spins, the hopper, the time for prizes or some reel's packed room would run out.
// Returns the first game that it didn't play.
fn Runner.play_uneventful(edit self, batch: Batch, first: Size, spins_left: Int) -> Size {
  proved require @is_at(batch, first), spins_left >= 0
  claim first <= result <= first + spins_left and @is_at(batch, result) and @has_design_of(old self)
  claim @has_paid(old self, batch, first, result)

  end = first + min(batch.size + 1 - first, spins_left)
  first_four = batch.moves.first_four[first..end]
  last_four = batch.moves.last_four[first..end]
  durations = batch.moves.durations[first..end]
  tokens = @planner.tokens[..]
  most_paid = (closing_time - @cabinet.now) / payout.pulse_gap
  var turnover = @cabinet.hopper.start_turnover(most_paid), duration = 0, near = @room.near
  for game, outcome in batch.results[first..end] {
    invariant turnover.taken_in == game and duration == time_in(batch, first, first + game)
    invariant turnover.paid_out == tokens_in(@cabinet.table, batch, first, first + game)
    invariant room.has_top_bits(near)
    invariant every reel in 0..max_reels {
      near.count(reel) == @room.near.count(reel) - symbols_in(batch, reel, first, first + game)
    }

    proof {
      moves_are_short(self, batch, first + game)
      result_is_true(self, batch, first + game)
    }

    after =
      room.count_down(near, Symbols { first_four: first_four[game], last_four: last_four[game] })
    if room.has_run_out(after) or not turnover.play(tokens[outcome]) { break }
    near = after
    duration += durations[game]
  }

  next = first + turnover.taken_in
  proof games_within_room_land(self, batch, first, next)
  @room.near = near
  @cabinet.play_planned(turnover, duration)
  if next > first { @line = batch.lines[next - 1] }
  next
}

// Tries a game once, and returns false if it's void.
fn Runner.play_eventful(edit self, edit batch: Batch, game: Size) -> Bool {
  proved require @is_at(batch, game), game <= batch.size
  claim @is_before(batch, game + Int(result)) and @has_design_of(old self)

  // The game is void exactly when a step is missed in it.
  claim result != (old self).misses_a_step(old batch, game)
  claim if result {
    @has_paid(old self, batch, game, game + 1) and identical(batch, old batch)
  } else {
    @has_voided(old self, old batch, game) and batch.has_games_of(old batch)
  }

  if @play_lone_slip(edit batch, game) { return false }
  if @will_slip(batch, game) {
    @play_slip(edit batch, game)
    return false
  }

  @play_sure(batch, game)
  true
}

// Plays one game in which no step is missed, though the hopper or a packed count may run out.
fn Runner.play_sure(edit self, batch: Batch, game: Size) {
  proved require @is_at(batch, game), game <= batch.size, not @misses_a_step(batch, game)
  claim @is_before(batch, game + 1) and @has_design_of(old self)
  claim @has_paid(old self, batch, game, game + 1)

  proof {
    result_is_true(self, batch, game)
    games_within_room_land(self, batch, game, game + 1)
  }

  symbols = batch.moves.symbols(game)
  for reel in 0..@cabinet.reels.size {
    invariant room.has_top_bits(@room.near)
    invariant every each in 0..max_reels {
      @room.left(each) == (old @room).left(each) - if each < reel { symbols.count(each) } else { 0 }
    }

    @room.set(reel, @room.of(reel) - symbols.of(reel))
  }

  @cabinet.play_planned_win(@planner.tokens[batch.results[game]], batch.moves.durations[game])
  @line = batch.lines[game]
}

// Returns false, and does nothing, unless it's a game without nudges in which one step is missed.
inline fn Runner.play_lone_slip(edit self, edit batch: Batch, game: Size) -> Bool {
  proved require @is_at(batch, game), game <= batch.size
  claim if result {
    @has_slipped(old self, batch, old batch, game) and (old self).misses_a_step(old batch, game)
  }

  claim result or (identical(self, old self) and identical(batch, old batch))

  proof {
    moves_are_short(self, batch, game)
    moves_land(self, batch, game)
  }

  symbols = batch.moves.symbols(game)
  after = room.count_down(@room.near, symbols)
  reel = room.only_one_out(after) else return false
  if batch.nudges(game) != 0 { return false }

  line = batch.lines[game]
  stop = packed.number_at(line, reel)
  duration = batch.moves.durations[game]
  if not @cabinet.play_lone_slip(reel, @owed(reel) + symbols.of(reel), stop, duration) {
    return false
  }

  @room.near = after
  @room.set(reel, @cabinet.reels[reel].sure_symbols())
  homed = packed.with_number(line, reel, 0)
  prove every each in 0..@cabinet.reels.size { @has_ended(old self, batch, game, each, homed, 0) }
  proof ended_reels_are_void(old self, self, batch, game, homed, 0)
  @line = homed
  batch.restart(@planner, game, homed)
  true
}

// How far a game gets before a motor misses a step.
type Attempt {
  line: Line,
  nudges_left: Line,
  slipping: [u16; max_reels] = [0; max_reels],  // the symbols of the move that each reel slips in
  has_slip: Bool = false,
}

// Plays a game in which some motor misses a step.
fn Runner.play_slip(edit self, edit batch: Batch, game: Size) {
  proved require @is_at(batch, game), game <= batch.size
  claim @has_slipped(old self, batch, old batch, game)

  var attempt = @try_spin(batch, game), start = 0
  var end = Int(batch.moves.durations[game]) - packed.total(attempt.nudges_left) * nudge_time
  while not attempt.has_slip {
    // Each reel has made its spin and some of its nudges, or is about to miss a step.
    invariant @is_partway(old self, batch, game, attempt)

    (start, end) = (end, end + nudge_time)
    @try_nudge(edit attempt, proof_only(old self), proof_only(batch), proof_only(game))
  }

  line = @slip(attempt, start, end, proof_only(old self), proof_only(batch), proof_only(game))
  proof ended_reels_are_void(old self, self, batch, game, line, attempt.nudges_left)
  @line = line
  batch.restart(@planner, game, line)
}

inline fn Runner.try_spin(edit self, batch: Batch, game: Size) -> Attempt {
  proved require @is_at(batch, game), game <= batch.size
  claim @is_partway(old self, batch, game, result)

  proof moves_land(self, batch, game)
  nudges = batch.nudges(game)
  var attempt = Attempt { line: batch.landing(game), nudges_left: nudges }
  for reel in 0..@cabinet.reels.size {
    invariant @has_only_turned(old self) and attempt.knows_of_slip(reel)
    invariant every done in 0..reel { @is_reel_partway(old self, batch, game, done, attempt) }
    invariant every later in reel..@cabinet.reels.size {
      identical(@shaft(later), (old self).shaft(later)) and attempt.slipping[later] == 0
    }

    symbols = batch.moves.symbols(game).of(reel) - packed.number_at(nudges, reel)
    if not @turn(reel, symbols, @line) {
      attempt.slipping[reel] = u16(symbols)
      attempt.has_slip = true
    }

    prove @is_reel_partway(old self, batch, game, reel, attempt)
  }

  attempt
}

inline fn Runner.try_nudge(
  edit self,
  edit attempt: Attempt,
  before: ProofOnly<Runner>,
  batch: ProofOnly<Batch>,
  game: ProofOnly<Size>,
) {
  proved require @is_partway(before, batch, game, attempt), not attempt.has_slip
  claim @is_partway(before, batch, game, attempt)

  reel = packed.take_first(edit attempt.nudges_left)
  prove (old self).is_reel_partway(before, batch, game, reel, old attempt)
  attempt.has_slip = not @turn(reel, 1, attempt.line)
  attempt.slipping[reel] = u16(attempt.has_slip)
  attempt.line = @planner.after_nudges(attempt.line, packed.only(reel, 1))
  prove @is_reel_partway(before, batch, game, reel, attempt)
}

// Gives the motors the moves that they slip in, and returns the line once they've been homed.
inline fn Runner.slip(
  edit self,
  attempt: Attempt,
  start: Int,
  end: Int,
  before: ProofOnly<Runner>,
  batch: ProofOnly<Batch>,
  game: ProofOnly<Size>,
) -> Line {
  proved require @is_partway(before, batch, game, attempt), attempt.has_slip
  claim @has_all_ended(before, batch, game, result, attempt.nudges_left)

  @cabinet.play_slipping(attempt.slipping, start, end)
  var line = attempt.line
  for reel in 0..@cabinet.reels.size {
    invariant room.has_top_bits(@room.near)
    invariant every each in 0..@cabinet.reels.size {
      if each < reel and attempt.slipping[each] != 0 {
        @shaft(each).owed() == 0 and byte(line, each) == @cabinet.stops[each]
      } else {
        @room.left(each) == (old @room).left(each) and byte(line, each) == byte(attempt.line, each)
      }
    }

    if attempt.slipping[reel] == 0 { continue }
    @room.set(reel, @cabinet.reels[reel].sure_symbols())
    line = packed.with_number(line, reel, @cabinet.stops[reel])
  }

  prove every reel in 0..@cabinet.reels.size {
    @has_ended(before, batch, game, reel, line, attempt.nudges_left)
  } by {
    prove (old self).is_reel_partway(before, batch, game, reel, attempt)
  }

  line
}

// Services the cabinet after this game was void, and plans its next try from where that leaves the
// reels.
fn Runner.service(edit self, edit batch: Batch, game: Size) {
  proved require @is_before(batch, game), 1 <= game <= batch.size
  claim @is_before(batch, game) and @has_design_of(old self) and batch.has_games_of(old batch)
  claim @cabinet.phase is :ready | :out_of_service
  claim identical(@cabinet.hopper, old @cabinet.hopper)
    and @cabinet.tokens_won == old @cabinet.tokens_won

  // A held reel gets only the pulses that it was owed from earlier games.
  claim every reel in 0..@cabinet.reels.size {
    if is_held(batch.play(game).presses, reel) {
      has_caught_up(@shaft(reel), (old self).shaft(reel))
    }
  }

  @catch_up_all()
  @cabinet.service(batch.holds(game))
  @room = room_of(@cabinet)
  @line = packed.line_of(@cabinet.stops)
  batch.restart(@planner, game, @line)
}

// Counts a move from this line, and returns true. If the motor is going to miss a step of the move,
// it's brought up to the move's start instead.
inline fn Runner.turn(edit self, reel: ReelIndex, symbols: Int, from: Line) -> Bool {
  proved require @is_wired(), @cabinet.phase is :ready, reel < @cabinet.reels.size
  spec was = (old self).shaft(reel)
  claim result == not was.misses_within(symbols)
  claim @has_only_turned(old self) and @has_other_shafts_of(old self, reel)
  claim if result {
    identical(@shaft(reel), Shaft { ..was, room: was.room - symbols })
  } else {
    has_caught_up(@shaft(reel), was)
  }

  if symbols > @room.of(reel) {
    @catch_up(reel, from)
    return false
  }

  @room.set(reel, @room.of(reel) - symbols)
  true
}

// Returns the symbols that a reel has turned in games that its motor hasn't caught up with.
inline fn Runner.owed(self, reel: ReelIndex) -> Int {
  @cabinet.reels[reel].sure_symbols() - @room.of(reel)
}

// Gives a motor the pulses that it's owed, and checks that it really is where the plan has it.
fn Runner.catch_up(edit self, reel: ReelIndex, line: Line) {
  proved require @is_wired(), reel < @cabinet.reels.size
  claim @has_only_turned(old self) and @has_other_shafts_of(old self, reel)
  claim has_caught_up(@shaft(reel), (old self).shaft(reel))

  @cabinet.catch_up(reel, @owed(reel))
  if @cabinet.reels[reel].motor.position != packed.number_at(line, reel) * steps_per_symbol {
    panic("reel {reel + 1} isn't where it should be after spin {@cabinet.spins}")
  }
}

pub fn Runner.finish(take self) -> (Cabinet, Score) {
  proved require @is_between_batches()

  // Every motor that isn't jammed really ends on the last spin's line.
  claim every index, reel in result.0.reels {
    if reel.driver.has_passed() { reel.motor.position == byte(@line, index) * steps_per_symbol }
  }

  @catch_up_all()
  (@cabinet, @score)
}

fn Runner.catch_up_all(edit self) {
  proved require @stands_on(@line)
  claim @stands_on(@line) and @has_only_turned(old self)
  claim every index, reel in @cabinet.reels {
    if reel.driver.has_passed() { has_caught_up(@shaft(index), (old self).shaft(index)) }
  }

  for reel in 0..@cabinet.reels.size {
    invariant @stands_on(@line) and @has_only_turned(old self)
    invariant every later in reel..@cabinet.reels.size {
      identical(@shaft(later), (old self).shaft(later))
    }

    invariant every done in 0..reel {
      if @cabinet.reels[done].driver.has_passed() {
        has_caught_up(@shaft(done), (old self).shaft(done))
      }
    }

    if @cabinet.reels[reel].driver.has_passed() { @catch_up(reel, @line) }
  }
}
