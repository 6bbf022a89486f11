// Reading a block from its copies, and mending the damaged ones.
import ./block { checksum_of }
import ./copies { Copies }
import ./disk { Disk, PowerCut }
import ./geometry { Place, sector_size }

// Returns the bytes of any copy that matches the checksum.
pub fn read_any(disk: Disk, places: [Place], checksum: u32) -> [u8]? {
  from disk

  // One good copy is enough, wherever it is and whatever has become of the others.
  claim (result is not none) == any place in places { is_good(disk, place, checksum) }

  // What's returned is a good copy, and never a damaged one.
  claim if result is some(bytes) {
    any place in places { is_good(disk, place, checksum) and disk.read(place) == bytes }
  }

  for place in places {
    if disk.read(place) is some(bytes) and checksum_of(bytes) == checksum { return bytes }
  }

  none
}

pub spec fn is_good(disk: Disk, place: Place, checksum: u32) -> Bool {
  disk.geometry.has(place) and disk.read(place) is some(bytes) and checksum_of(bytes) == checksum
}

// Every copy is good, but for those on dead sectors.
pub spec fn are_good(disk: Disk, copies: Copies, checksum: u32) -> Bool {
  every place in copies.all() { disk.sector(place) is none or is_good(disk, place, checksum) }
}

// `working` is the copies that now hold the block, and `rewritten` is how many had to be mended.
pub data Mended { working: Copies = Copies(), rewritten: Size = 0 }

// `working` is just the copies that aren't on dead sectors, and each of them now holds `good`.
pub spec fn is_mended(was: Disk, now: Disk, copies: Copies, working: Copies, good: [u8]) -> Bool {
  working.all() == copies.all().filter(place => was.sector(place) is not none)
    and every place in working.all() { now.sector(place) == good }
}

// No sector differs, but for those of `copies`.
pub spec fn differs_only_at(was: Disk, now: Disk, copies: Copies) -> Bool {
  was.geometry == now.geometry and every place: Place {
    copies.all().has(place) or now.sector(place) == was.sector(place)
  }
}

// Writes `good` over each copy that differs from it. A copy on a dead sector is left out.
pub fn mend(edit disk: Disk, copies: Copies, good: [u8]) -> Mended fails PowerCut {
  require good.size == sector_size
  claim if (old disk).has_steady_power() { succeeds and disk.has_steady_power() }
  claim if succeeds { is_mended(old disk, disk, copies, result.working, good) }
  claim if succeeds {
    result.rewritten
      == copies.all().count(place => (old disk).sector(place) is some(bytes) and bytes != good)
  }

  // Even if the power is cut, mending harms neither a good copy nor anything else on the disk.
  claim differs_only_at(old disk, disk, copies)
  claim every place in copies.all() {
    if (old disk).sector(place) == good { disk.sector(place) == good }
  }

  var mended = Mended {}
  for at, place in copies.all() {
    invariant every p in mended.working.all() { disk.sector(p) == good }
    invariant every i in at..copies.size {
      disk.sector(copies.all()[i]) == (old disk).sector(copies.all()[i])
    }

    is_same = (disk.read(place) else continue) == good
    if not is_same {
      disk.write(place, good)
      mended.rewritten += 1
    }

    mended.working.add(place)
  }

  mended
}
