// A small sample volume, with two guarded files and one that isn't.
import wornfs { Disk, Volume }
import ./volumes { contents_of, large_shape }

pub const ledger = contents_of(10_000, seed: 1)
pub const note = contents_of(100, seed: 2)
pub const photo = contents_of(5000, seed: 3)

// An allowance of 15 is just enough to make both guarded files safe, once it's rebalanced.
pub fn ledger_volume(allowance: Size) -> Volume {
  var volume = Volume.format(Disk(large_shape), allowance)
  volume.write("/ledger", ledger)
  volume.write("/note", note)
  volume.write("/photo", photo)
  for path in ["/ledger", "/note"] { volume.guard(path) }
  volume
}

pub fn rebalanced_ledger(allowance: Size) -> Volume {
  var volume = ledger_volume(allowance)
  volume.rebalance()
  volume
}
