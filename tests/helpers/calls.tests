// A volume's calls as values, so that a test can draw one and give it to a model too.
import wornfs { Problem, Volume }

pub type Call =
  | make_folder(Text)
  | write(Text, List<u8>)
  | guard(Text)
  | unguard(Text)
  | move(Text, Text)
  | remove(Text)
  | read(Text)
  | rebalance
  | scrub

pub fn make_call(edit volume: Volume, call: Call) fails Problem {
  match call {
    :make_folder(path) => volume.make_folder(path)
    :write(path, contents) => volume.write(path, contents)
    :guard(path) => volume.guard(path)
    :unguard(path) => volume.unguard(path)
    :move(from, to) => volume.move(from, to)
    :remove(path) => volume.remove(path)
    :read(path) => _ = volume.read(path)
    :rebalance => volume.rebalance()
    :scrub => _ = volume.scrub()
  }
}

// Makes a call, and returns its problem if it fails.
pub fn try_call(edit volume: Volume, call: Call) -> Problem? {
  make_call(edit volume, call) catch problem { return problem }
  none
}
