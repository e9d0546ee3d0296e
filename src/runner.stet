// Plays batches on the cabinet. The hopper takes and pays each game's tokens, but a motor only gets
// its pulses, in one jump, when it's about to miss one or the run ends.
import ./batch { Batch }
import ./cabinet { Cabinet }
import ./hardware { steps_per_symbol }
import ./moves { Symbols, nudge_time }
import ./packed { Line, ReelIndex, max_reels }
import ./planner { Planner }
import ./room { Room }
import ./rules { Ending }
import ./score { Score }

pub type Runner { cabinet: Cabinet, score: Score, ending: Ending, room: Room }

pub fn Runner.new(take cabinet: Cabinet, take score: Score) -> Runner {
  var sure = Room()
  for index, reel in cabinet.reels { sure.set(index, reel.sure_symbols()) }
  ending = Ending { line: packed.line_of(cabinet.stops), offers_holds: cabinet.holds_left > 0 }
  Runner { cabinet, score, ending, room: sure }
}

pub fn Runner.is_jammed(self) -> Bool { @cabinet.phase is :out_of_service }

// Plays all of a batch's games, or as many as there are before a reel jams.
pub fn Runner.play(edit self, planner: Planner, edit batch: Batch) {
  batch.follow(planner, 0, @ending)
  var game = @play_uneventful(planner, batch, 1)
  while game <= batch.size {
    @play_eventful(planner, edit batch, game)
    if @is_jammed() {
      batch.cut_short(game)
      break
    }

    game = @play_uneventful(planner, batch, game + 1)
  }

  @ending = batch.ending(batch.size)
  @score.add(batch.score)
}

// Plays until the hopper would run empty or some reel's packed room would run out. Returns the
// first game that it didn't play.
fn Runner.play_uneventful(edit self, planner: Planner, batch: Batch, first: Size) -> Size {
  end = batch.size + 1
  first_four = batch.moves.first_four[first..end]
  last_four = batch.moves.last_four[first..end]
  durations = batch.moves.durations[first..end]
  var turnover = @cabinet.hopper.start_turnover(), duration = 0, near = @room.near
  for game, outcome in batch.results[first..end] {
    after =
      room.count_down(near, Symbols { first_four: first_four[game], last_four: last_four[game] })
    if room.has_run_out(after) or not turnover.play(planner.tokens[outcome]) { break }
    near = after
    duration += durations[game]
  }

  @room.near = near
  @cabinet.play_planned(turnover, duration)
  first + turnover.taken_in
}

fn Runner.play_eventful(edit self, planner: Planner, edit batch: Batch, game: Size) {
  if @play_lone_slip(planner, edit batch, game) { return }
  symbols = batch.moves.symbols(game)
  for reel in 0..planner.stop_counts.size {
    if @room.of(reel) < symbols.of(reel) { return @play_slip(planner, edit batch, game) }
  }

  for reel in 0..planner.stop_counts.size { @room.set(reel, @room.of(reel) - symbols.of(reel)) }
  @cabinet.play_planned_win(planner.tokens[batch.results[game]], batch.moves.durations[game])
}

// Returns false, and does nothing, unless it's a game without nudges in which one step is missed.
inline fn Runner.play_lone_slip(
  edit self,
  planner: Planner,
  edit batch: Batch,
  game: Size,
) -> Bool {
  symbols = batch.moves.symbols(game)
  after = room.count_down(@room.near, symbols)
  reel = room.only_one_out(after) else return false
  if batch.nudges(game) != 0 { return false }

  line = batch.lines[game]
  stop = packed.stop_at(line, reel)
  duration = batch.moves.durations[game]
  if not @cabinet.play_lone_slip(reel, @owed(reel) + symbols.of(reel), stop, duration) {
    return false
  }

  @room.near = after
  @room.set(reel, @cabinet.reels[reel].sure_symbols())
  batch.void(planner, game, packed.with_stop(line, reel, 0), 0)
  true
}

// Plays a game in which some motor misses a step.
fn Runner.play_slip(edit self, planner: Planner, edit batch: Batch, game: Int) {
  nudges = batch.nudges(game)
  var line = batch.landing(game), slipping = [u16(0); max_reels], has_slip = false
  for reel in 0..planner.stop_counts.size {
    symbols = batch.moves.symbols(game).of(reel) - packed.stop_at(nudges, reel)
    if not @turn(reel, symbols, batch.lines[game - 1]) {
      slipping[reel] = u16(symbols)
      has_slip = true
    }
  }

  var start = 0, end = Int(batch.moves.durations[game]) - packed.total(nudges) * nudge_time
  var nudges_left = nudges
  while not has_slip {
    reel = nudges_left.trailing_zeros() / 8
    nudges_left -= packed.only(reel, 1)
    (start, end) = (end, end + nudge_time)
    has_slip = not @turn(reel, 1, line)
    slipping[reel] = u16(has_slip)
    line = planner.after_nudges(line, packed.only(reel, 1))
  }

  @cabinet.play_slipping(slipping, start, end)
  for reel in 0..planner.stop_counts.size {
    if slipping[reel] == 0 { continue }
    @room.set(reel, @cabinet.reels[reel].sure_symbols())
    line = packed.with_stop(line, reel, @cabinet.stops[reel])
  }

  batch.void(planner, game, line, nudges_left)
}

// Counts a move from this line, and returns true. If the motor is going to miss a step of the move,
// it's brought up to the move's start instead.
inline fn Runner.turn(edit self, reel: ReelIndex, symbols: Int, from: Line) -> Bool {
  if symbols > @room.of(reel) {
    @catch_up(reel, from)
    return false
  }

  @room.set(reel, @room.of(reel) - symbols)
  true
}

// Returns the symbols that a reel has turned in games that its motor hasn't caught up with.
inline fn Runner.owed(self, reel: ReelIndex) -> Int {
  @cabinet.reels[reel].sure_symbols() - @room.of(reel)
}

// Gives a motor the pulses that it's owed, and checks that it really is where the plan has it.
fn Runner.catch_up(edit self, reel: ReelIndex, line: Line) {
  @cabinet.catch_up(reel, @owed(reel))
  if @cabinet.reels[reel].motor.position != packed.stop_at(line, reel) * steps_per_symbol {
    panic("reel {reel + 1} isn't where it should be after spin {@cabinet.spins}")
  }
}

pub fn Runner.finish(take self) -> (Cabinet, Score) {
  for reel in 0..@cabinet.reels.size {
    if @cabinet.reels[reel].driver.has_passed() { @catch_up(reel, @ending.line) }
  }

  (@cabinet, @score)
}
