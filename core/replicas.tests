import ./block { checksum_of }
import ./copies { Copies }
import ./disk { Disk }
import ./geometry { Geometry, Place, sector_size }

type Fate = good | garbled | dead

test "any one good copy is read, and mends those that can be written" {
  fates = [each(Fate.all), each(Fate.all), each(Fate.all)]
  contents = List.filled(sector_size, u8(9))
  var disk = Disk(Geometry { surfaces: 3, tracks: 3, slots: 1 }), copies = Copies()
  for n, fate in fates {
    place = Place(n, n, 0)
    copies.add(place)
    disk.write(place, contents)
    match fate {
      :good => {}
      :garbled => disk.damage(:garbled_sector(place))
      :dead => disk.damage(:dead_sector(place))
    }
  }

  found = read_any(disk, copies.all(), checksum_of(contents))
  if not fates.has(:good) {
    expect found is none
    return
  }

  expect found == contents[..]
  mended = mend(edit disk, copies, contents)
  expect mended.rewritten == fates.count(fate => fate == :garbled)
  expect mended.working.all() == copies.all().filter(place => fates[place.surface] != :dead)
  expect mended.working.all().all(place => disk.read(place) == contents[..])
}
