// The files of machines that tests in several modules use.

const orchard_file: [u8] = embed "../machines/orchard.reels"
const harbor_file: [u8] = embed "../machines/harbor.reels"

pub const orchard: Text = orchard_file.utf8_lossy()
pub const harbor: Text = harbor_file.utf8_lossy()

// These odds were counted by hand.
pub const small_machine = """
  reel a b b
  reel a a b c
  prize 1 a *
  prize 4 a a
  prize 2 a|b c
  prize 9 c c
  """

pub const two_bells = "reel bell plum\nreel bell plum\nprize 3 bell bell"
