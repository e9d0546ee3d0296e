// Eight copies of the library's random generator, xoshiro256**, which run side by side in a vector.
// Each can leap ahead, so that together they give the same numbers as one generator does, sooner.
import random { Rng }

pub const lanes = 8

pub type Row = [u64; lanes]

pub type Generators { a: Row, b: Row, c: Row, d: Row }

// A generator's step is linear in the bits of its state. So many steps are the same as the XOR of
// some of its next 256 states, and a leap has a bit for each of those.
pub type Leap { bits: [u64; 4] }

// The leap of 256 steps, which is the generator's characteristic polynomial without its top term.
const leap_of_256: [u64; 4] = [
  0x9d11_6f2b_b0f0_f001,
  0x0280_002b_cefd_1a5e,
  0x04b4_edcf_2625_9f85,
  0x0003_c03c_3f3e_cb19,
]

pub fn Leap.new(steps: Int) -> Leap {
  var bits: [u64; 4] = [1, 0, 0, 0]
  for _ in 0..steps {
    overflow = u64(0) -% (bits[3] >> 63)
    for k in reverse 1..4 { bits[k] = (bits[k] <<% 1) | (bits[k - 1] >> 63) }
    bits[0] = bits[0] <<% 1
    for k in 0..4 { bits[k] ^= leap_of_256[k] & overflow }
  }

  Leap { bits }
}

// The first lane is a copy of `rng`, and each other is one leap after the lane before.
pub fn Generators.new(rng: Rng, spacing: Leap) -> Generators {
  (a, b, c, d) = rng.stand_in()
  var ahead = Generators { a: [a; lanes], b: [b; lanes], c: [c; lanes], d: [d; lanes] }
  var spread = ahead
  for k in 1..lanes {
    ahead = ahead.after(spacing)
    (spread.a[k], spread.b[k]) = (ahead.a[k], ahead.b[k])
    (spread.c[k], spread.d[k]) = (ahead.c[k], ahead.d[k])
  }

  spread
}

pub fn Generators.lane(self, k: Int) -> Rng {
  Rng.from_stand_in((@a[k], @b[k], @c[k], @d[k])) else panic("a generator is never all zeros")
}

pub inline fn Generators.next(edit self) -> Row {
  var numbers = [u64(0); lanes]
  for k in 0..lanes {
    scrambled = (@b[k] +% (@b[k] <<% 2)).rotate_left(7)
    numbers[k] = scrambled +% (scrambled <<% 3)
    shifted = @b[k] <<% 17
    @c[k] ^= @a[k]
    @d[k] ^= @b[k]
    @b[k] ^= @c[k]
    @a[k] ^= @d[k]
    @c[k] ^= shifted
    @d[k] = @d[k].rotate_left(45)
  }

  numbers
}

pub simd fn Generators.after(self, leap: Leap) -> Generators {
  zeros = [u64(0); lanes]
  var state = self, sum = Generators { a: zeros, b: zeros, c: zeros, d: zeros }
  for bit in 0..256 {
    mask = u64(0) -% ((leap.bits[bit / 64] >> (bit % 64)) & 1)
    for k in 0..lanes {
      sum.a[k] ^= state.a[k] & mask
      sum.b[k] ^= state.b[k] & mask
      sum.c[k] ^= state.c[k] & mask
      sum.d[k] ^= state.d[k] & mask
    }

    _ = state.next()
  }

  sum
}

test "each lane goes on where the one before ends" (seed: Int, steps: u16) {
  spacing = Int(steps) % 600
  var rng = random.new(seed), generators = Generators(rng, Leap(spacing))
  rows = List.filled_by(spacing, _ => generators.next())
  for k in 0..lanes {
    for row in rows { expect row[k] == rng.next() }
    expect generators.lane(k).stand_in() == rng.stand_in()
  }
}
