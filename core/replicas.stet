// Reading a block from its copies, and mending the damaged ones.
import ./block { checksum_of }
import ./copies { Copies }
import ./disk { Disk, PowerCut }
import ./geometry { Place, sector_size }

// Returns the bytes of any copy that matches the checksum.
pub fn read_any(disk: Disk, places: [Place], checksum: u32) -> [u8]? {
  from disk

  // One good copy is enough, wherever it is and whatever has become of the others.
  claim (result is not none) == any place in places { is_good(disk, place, checksum) }

  // What's returned is a good copy, and never a damaged one.
  claim if result is some(bytes) {
    any place in places { is_good(disk, place, checksum) and disk.read(place) == bytes }
  }

  for place in places {
    if disk.read(place) is some(bytes) and checksum_of(bytes) == checksum { return bytes }
  }

  none
}

spec fn is_good(disk: Disk, place: Place, checksum: u32) -> Bool {
  disk.geometry.has(place) and disk.read(place) is some(bytes) and checksum_of(bytes) == checksum
}

// `working` is the copies that now hold the block, and `rewritten` is how many had to be mended.
pub data Mended { working: Copies = Copies(), rewritten: Size = 0 }

// Writes `good` over each copy that differs from it. A copy on a dead sector is left out.
pub fn mend(edit disk: Disk, copies: Copies, good: [u8]) -> Mended fails PowerCut {
  require good.size == sector_size

  var mended = Mended {}
  for place in copies.all() {
    is_same = (disk.read(place) else continue) == good
    if not is_same {
      disk.write(place, good)
      mended.rewritten += 1
    }

    mended.working.add(place)
  }

  mended
}
