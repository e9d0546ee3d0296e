// Plans batches of games on all the cores, and plays them on the one cabinet in order.
import cores
import random { Rng }
import ./batch { Batch }
import ./draws
import ./generators { Generators, Leap, lanes }
import ./hardware { OutOfTime, closing_time }
import ./planner { Planner }
import ./rules { Rules }
import ./runner { Runner }

// What a core needs to plan a batch.
type Job { size: Size, source: Generators }

type Jobs { spins_left: Int, batch_size: Size, source: Generators, leap: Leap }

fn Jobs.next(edit self) -> Job? {
  if @spins_left == 0 { return none }
  job = Job { size: min(@spins_left, @batch_size), source: @source }
  @spins_left -= job.size
  @source = @source.after(@leap)
  job
}

// Batches that have been played. If they were freed instead, each core would hoard their memory.
type Shelf { batches: List<Batch> = [] }

fn Shelf.put(edit self, take batch: Batch) { @batches.push(batch) }

fn Shelf.get(edit self) -> Batch? { @batches.pop() }

locked port Spares = Shelf { put, get }

// Proofs don't follow a value from one core to another, so its type has to say what's true of it.
type Planned { rules: Frozen<Rules>, batch: Batch }
  claim @batch.is_planned(@rules, 1)

fn plan(planner: Planner, batch_size: Size, job: Job) -> Planned {
  var batch = Spares.get() else Batch(planner, batch_size)
  batch.draws.draw_side_by_side(planner, job.source)
  batch.plan(planner, job.size)
  Planned { rules: planner.rules, batch }
}

// The generator is as the games so far have left it.
type Progress { runner: Runner, rng: Rng }
  claim @runner.is_between_batches()

// This ends the run with games still to play, if a reel jams or void spins have taken their tokens.
type Done { runner: Runner }
  claim @runner.is_between_batches()

fn Progress.play(edit self, take planned: Planned, last_spin: Int) {
  require planned.rules == @runner.planner.rules
  claim if succeeds {
    @runner.cabinet.games() == (old @runner).cabinet.games() + planned.batch.size
  }

  var batch = take planned.batch

  // A number is drawn again once in 10^17 or so, which puts all the leaps after it out.
  if batch.draws.before.stand_in() != @rng.stand_in() {
    batch.draws.draw_one_by_one(@runner.planner, @rng)
    batch.plan(@runner.planner, batch.size)
  }

  @rng = batch.draws.after
  games = batch.size
  @runner.play(edit batch, last_spin)
  is_cut_short = batch.size < games
  Spares.put(batch)
  if @runner.cabinet.now > closing_time { fail OutOfTime {} }
  if is_cut_short and @runner.cabinet.is_done(last_spin) { fail Done { runner: @runner } }
  if is_cut_short { fail OutOfTime {} }
}

// Plays the spins, or as many as there are before a reel jams.
pub fn play(take runner: Runner, spins: Int, batch_size: Size, rng: Rng) -> Runner {
  require batch_size > 0, batch_size % lanes == 0, runner.cabinet.phase is :ready
  proved require runner.is_between_batches()
  claim if succeeds { result.is_between_batches() }

  planner = copy runner.planner
  last_spin = runner.cabinet.spins + spins
  source = Generators(rng, draws.leap_over(planner, batch_size / lanes))
  with Spares = Shelf {} {
    (progress, _) = cores.fold_stream(
      Jobs { spins_left: spins, batch_size, source, leap: draws.leap_over(planner, batch_size) },
      Jobs.next,
      :in_order,
      Progress { runner, rng },
      (take job) => plan(planner, batch_size, job),
      (edit progress, take planned) => progress.play(planned, last_spin),
    ) catch Done(done) {
      return done.runner
    }

    progress.runner
  }
}
