// The tests of the whole program are in scenes/, with a file for each subject. They run the real
// main on a simulated machine, and play the telescope and the readers by scenes/helpers/.
import ./scenes/helpers/chattr { MarkedFs, MarkedInfo }

// This is main, on a disk whose files can be marked immutable.
pub fn main_with_marks() -> u8 {
  with FileInfo = MarkedInfo(), Fs = MarkedFs {} { main() }
}
