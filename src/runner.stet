// Plays batches on the cabinet. The hopper takes and pays each game's tokens, but a motor only gets
// its pulses, in one jump, when it's about to miss one or the run ends.
import hint
import ./batch { Batch, Ending }
import ./cabinet { Cabinet }
import ./hardware { steps_per_symbol }
import ./hopper { Hopper, Turnover }
import ./moves { Symbols, nudge_time, symbols_of }
import ./packed { Line, ReelIndex, max_reels }
import ./planner { Planner }
import ./score { Score }

const top_bits: u64 = 0x8000_8000_8000_8000

pub type Runner {
  cabinet: Cabinet,
  score: Score,
  ending: Ending,

  // The symbols that each reel can still turn before its motor misses a step.
  room: [Int; max_reels],
}

pub fn Runner.new(take cabinet: Cabinet, take score: Score) -> Runner {
  var room = [0; max_reels]
  for index, reel in cabinet.reels { room[index] = reel.sure_symbols() }
  ending = Ending { line: packed.line_of(cabinet.stops), offers_holds: cabinet.holds_left > 0 }
  Runner { cabinet, score, ending, room }
}

pub fn Runner.is_jammed(self) -> Bool { @cabinet.phase is :out_of_service }

// Plays all of a batch's games, or as many as there are before a reel jams.
pub fn Runner.play(edit self, planner: Planner, edit batch: Batch) {
  batch.follow(planner, 0, @ending)
  var game = @play_until_slip(planner, batch, 1)
  while game <= batch.size {
    @play_slip(planner, edit batch, game)
    if @is_jammed() {
      batch.cut_short(game)
      break
    }

    game = @play_until_slip(planner, batch, game + 1)
  }

  @ending = batch.ending(batch.size)
  @score.add(batch.score)
}

// Returns the first game that it didn't play.
fn Runner.play_until_slip(edit self, planner: Planner, batch: Batch, first: Size) -> Size {
  var game = first
  loop {
    stretch = find_stretch(planner, batch, game, @cabinet.hopper, @room)
    @cabinet.play_planned(stretch.turnover, stretch.duration)
    for reel in 0..max_reels { @room[reel] -= symbols_of(stretch.symbols, reel) }
    game += stretch.turnover.taken_in
    if game > batch.size { return game }

    symbols = batch.moves.symbols(game)
    var is_short = false
    for reel in 0..max_reels { is_short |= @room[reel] < symbols_of(symbols, reel) }
    if is_short { return game }

    @cabinet.play_planned_win(planner.tokens[batch.results[game]], batch.moves.durations[game])
    for reel in 0..max_reels { @room[reel] -= symbols_of(symbols, reel) }
    game += 1
  }
}

// The totals of some uneventful games in a row.
type Stretch { turnover: Turnover, duration: Int, symbols: Symbols }

// Goes on until the hopper would run empty, or some reel is out of room or has turned as far as 15
// bits can count. Each reel counts down in 16 bits, and borrows the top one when it gets there.
fn find_stretch(
  planner: Planner,
  batch: Batch,
  first: Size,
  hopper: Hopper,
  room: [Int; max_reels],
) -> Stretch {
  hint.no_inline()  // The loop needs all the registers.

  var first_room = top_bits, last_room = top_bits
  for k in 0..4 {
    first_room |= u64(min(room[k], 0x7fff)) << (16 * k)
    last_room |= u64(min(room[4 + k], 0x7fff)) << (16 * k)
  }

  end = batch.size + 1
  first_four = batch.moves.first_four[first..end]
  last_four = batch.moves.last_four[first..end]
  durations = batch.moves.durations[first..end]
  var turnover = hopper.start_turnover(), duration = 0
  var first_left = first_room, last_left = last_room
  for game, outcome in batch.results[first..end] {
    first_after = first_left -% first_four[game]
    last_after = last_left -% last_four[game]
    if top_bits & ~(first_after & last_after) != 0 { break }
    if not turnover.play(planner.tokens[outcome]) { break }
    (first_left, last_left) = (first_after, last_after)
    duration += durations[game]
  }

  Stretch { turnover, duration, symbols: [first_room - first_left, last_room - last_left] }
}

// Plays a game in which some motor misses a step.
fn Runner.play_slip(edit self, planner: Planner, edit batch: Batch, game: Int) {
  nudges = batch.nudges[game]
  var line = batch.landing(game), slipping = [u16(0); max_reels], has_slip = false
  for reel in 0..planner.stop_counts.size {
    symbols = symbols_of(batch.moves.symbols(game), reel) - packed.stop_at(nudges, reel)
    if not @turn(reel, symbols, batch.lines[game - 1]) {
      slipping[reel] = u16(symbols)
      has_slip = true
    }
  }

  var start = 0, end = Int(batch.moves.durations[game]) - packed.total(nudges) * nudge_time
  var nudges_left = nudges
  while not has_slip {
    reel = nudges_left.trailing_zeros() / 8
    nudges_left -= packed.only(reel, 1)
    (start, end) = (end, end + nudge_time)
    has_slip = not @turn(reel, 1, line)
    slipping[reel] = u16(has_slip)
    line = planner.after_nudges(line, packed.only(reel, 1))
  }

  @cabinet.play_slipping(slipping, start, end)
  for reel in 0..planner.stop_counts.size {
    if slipping[reel] == 0 { continue }
    @room[reel] = @cabinet.reels[reel].sure_symbols()
    line = packed.with_stop(line, reel, @cabinet.stops[reel])
  }

  batch.void(planner, game, line, nudges_left)
}

// Counts a move from this line, and returns true. If the motor is going to miss a step of the move,
// it's brought up to the move's start instead.
inline fn Runner.turn(edit self, reel: ReelIndex, symbols: Int, from: Line) -> Bool {
  if symbols > @room[reel] {
    @catch_up(reel, from)
    return false
  }

  @room[reel] -= symbols
  true
}

// Gives a motor the pulses that it's owed, and checks that it really is where the plan has it.
fn Runner.catch_up(edit self, reel: ReelIndex, line: Line) {
  @cabinet.catch_up(reel, @cabinet.reels[reel].sure_symbols() - @room[reel])
  if @cabinet.reels[reel].motor.position != packed.stop_at(line, reel) * steps_per_symbol {
    panic("reel {reel + 1} isn't where it should be after spin {@cabinet.spins}")
  }
}

pub fn Runner.finish(take self) -> (Cabinet, Score) {
  for reel in 0..@cabinet.reels.size {
    if @cabinet.reels[reel].driver.has_passed() { @catch_up(reel, @ending.line) }
  }

  (@cabinet, @score)
}
