import ./block { Link }
import ./copies { Copies }
import ./disk { Disk }
import ./geometry { Geometry, Place }

const shape = Geometry { surfaces: 2, tracks: 4, slots: 4 }

fn put_anchor(edit disk: Disk, generation: Size, place: Place) -> Anchor {
  var copies = Copies()
  copies.add(place)
  anchor = Anchor { generation, allowance: 5, copies, root: Link { kind: :names, amount: 3 } }
  disk.write(place, anchor.to_sector(shape))
  anchor
}

test "the newest intact anchor is found" {
  var disk = Disk(shape)
  expect find_newest(disk) is none

  older = put_anchor(edit disk, 7, Place(1, 3, 0))
  newer = put_anchor(edit disk, 8, Place(0, 2, 1))
  expect find_newest(disk) == newer

  var torn = newer.to_sector(shape)
  torn[each(0, 5, 20, 1023)] ^= 1
  disk.write(Place(0, 2, 1), torn)
  expect find_newest(disk) == older
}

test "an anchor isn't found at a place that it doesn't list" {
  var disk = Disk(shape)
  anchor = put_anchor(edit disk, 7, Place(1, 3, 0))
  disk.write(Place(0, 2, 1), Anchor { ..anchor, generation: 8 }.to_sector(shape))
  expect find_newest(disk) == anchor
}
