// Chooses the pulses that a motor fails to follow. Pulses are numbered from 1.
import random
import ./machine { Positive }

pub type Misses = no_misses | at_random(one_in: Positive, rng: random.Rng) | at_pulses(List<Int>)

// Returns the next pulse to miss. It's drawn ahead, so that other pulses need no random number.
pub fn Misses.next_after(edit self, pulse: Int) -> Int? {
  match edit self {
    :no_misses => none
    :at_random(one_in, rng) => (pulse + 1).checked_add(try good_pulses(one_in, edit rng))
    :at_pulses(pulses) => pulses.filter(planned => planned > pulse).min()
  }
}

// Draws the number of pulses between two misses, which has a geometric distribution. Returns none
// if it's more than an Int can count.
fn good_pulses(one_in: Positive, edit rng: random.Rng) -> Int? {
  if one_in == 1 { return 0 }
  ((1.0 - rng.float()).ln() / (-1.0 / F64(one_in)).log1p()).floor().to_int()
}
