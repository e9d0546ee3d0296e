// Chooses the pulses that a motor fails to follow. Pulses are numbered from 1.
import random
import ./machine { Count, Positive }

pub type Misses = no_misses | at_random(Wear) | at_pulses(List<Int>)

// Returns the next pulse to miss. It's drawn ahead, so that other pulses need no random number.
pub inline fn Misses.next_after(edit self, pulse: Int) -> Int? {
  claim if result is some(next) { next > pulse }

  match edit self {
    :no_misses => none
    :at_random(wear) => (pulse + 1).checked_add(Count(try wear.take_run().to_int()))
    :at_pulses(pulses) => first_after(pulses, pulse)
  }
}

fn first_after(pulses: [Int], pulse: Int) -> Int? {
  pulses.filter(planned => planned > pulse).min()
}

// Whether it's known that the next miss will be followed by this many good pulses.
pub fn Misses.then_spares(self, pulses: Int) -> Bool {
  self is :at_random(wear) and wear.runs[wear.next] >= F64(pulses)
}

// Logarithms are much quicker when this many are taken together.
const runs_ahead = 16

// Draws the numbers of good pulses between misses, which have a geometric distribution. They're
// floats, as one may be more than an Int can count.
pub type Wear {
  one_in: Positive,
  rng: random.Rng,
  runs: [F64; runs_ahead] = [0.0; runs_ahead],
  next: Int where 0 <= it < runs_ahead = 0,
}

pub fn Wear.new(one_in: Positive, rng: random.Rng) -> Wear {
  var wear = Wear { one_in, rng }
  wear.draw_runs()
  wear
}

inline fn Wear.take_run(edit self) -> F64 {
  run = @runs[@next]
  @next = (@next + 1) % runs_ahead
  if @next == 0 { @draw_runs() }
  run
}

simd fn Wear.draw_runs(edit self) {
  if @one_in == 1 { return }
  per_pulse = (-1.0 / F64(@one_in)).log1p()
  for k in 0..runs_ahead { @runs[k] = 1.0 - @rng.float() }
  for k in 0..runs_ahead { @runs[k] = (@runs[k].ln() / per_pulse).floor() }
}
