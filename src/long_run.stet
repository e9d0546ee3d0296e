// Plans batches of games on all the cores, and plays them on the one cabinet in order.
import cores
import random { Rng }
import ./batch { Batch }
import ./draws
import ./generators { Generators, Leap, lanes }
import ./planner { Planner }
import ./runner { Runner }

// What a core needs to plan a batch.
type Job { size: Size, source: Generators }

type Jobs { spins_left: Int, batch_size: Size, source: Generators, leap: Leap }

fn Jobs.next(edit self) -> Job? {
  if @spins_left == 0 { return none }
  job = Job { size: min(@spins_left, @batch_size), source: @source }
  @spins_left -= job.size
  @source = @source.after(@leap)
  job
}

// Batches that have been played. If they were freed instead, each core would hoard their memory.
type Shelf { batches: List<Batch> = [] }

fn Shelf.put(edit self, take batch: Batch) { @batches.push(batch) }

fn Shelf.get(edit self) -> Batch? { @batches.pop() }

locked port Spares = Shelf { put, get }

fn plan(planner: Planner, batch_size: Size, job: Job) -> Batch {
  var batch = Spares.get() else Batch(planner, batch_size)
  batch.draws.draw_side_by_side(planner, job.source)
  batch.plan(planner, job.size)
  batch
}

// The generator is as the games so far have left it.
type Progress { runner: Runner, rng: Rng }

// This ends the run early.
type Jam { runner: Runner }

fn Progress.play(edit self, planner: Planner, take batch: Batch) {
  // A number is drawn again once in 10^17 or so, which puts all the leaps after it out.
  if batch.draws.before.stand_in() != @rng.stand_in() {
    batch.draws.draw_one_by_one(planner, @rng)
    batch.plan(planner, batch.size)
  }

  @rng = batch.draws.after
  @runner.play(planner, edit batch)
  Spares.put(batch)
  if @runner.is_jammed() { fail Jam { runner: @runner } }
}

// Plays the spins, or as many as there are before a reel jams.
pub fn play(
  take runner: Runner,
  planner: Planner,
  spins: Int,
  batch_size: Size,
  rng: Rng,
) -> Runner {
  require batch_size > 0, batch_size % lanes == 0, not runner.is_jammed()

  source = Generators(rng, draws.leap_over(planner, batch_size / lanes))
  with Spares = Shelf {} {
    (progress, _) = cores.fold_stream(
      Jobs { spins_left: spins, batch_size, source, leap: draws.leap_over(planner, batch_size) },
      Jobs.next,
      :in_order,
      Progress { runner, rng },
      (take job) => plan(planner, batch_size, job),
      (edit progress, take batch) => progress.play(planner, batch),
    ) catch jam {
      return jam.runner
    }

    progress.runner
  }
}
