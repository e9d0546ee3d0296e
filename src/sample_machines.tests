// The files of machines that tests in several modules use.

const orchard_file: [u8] = embed "../machines/orchard.reels"
const harbor_file: [u8] = embed "../machines/harbor.reels"

pub const orchard: Text = orchard_file.utf8_lossy()
pub const harbor: Text = harbor_file.utf8_lossy()
