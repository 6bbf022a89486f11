import ./geometry { Geometry, Place, sector_size }

fn small_disk() -> Disk { Disk(Geometry { surfaces: 2, tracks: 4, slots: 3 }) }

fn sector_of(byte: u8) -> List<u8> { List.filled(sector_size, byte) }

test "a place survives being stored" (place: Place) {
  expect Place.from_bits(place.bits()) == place
}

test "a write changes its own sector and no other" {
  var disk = small_disk()
  written = Place(1, 2, 1)
  disk.write(written, sector_of(7))
  place = Place(each(0..2), each(0..4), each(0..3))
  expect disk.read(place) == sector_of(if place == written { 7 } else { 0 })[..]
}

test "writing mends a garbled sector, but not a dead one" {
  var disk = small_disk()
  (garbled, dead) = (Place(0, 0, 0), Place(0, 0, 1))
  disk.damage(:garbled_sector(garbled))
  disk.damage(:dead_sector(dead))
  expect disk.read(garbled) is some(bytes) and bytes != sector_of(0)

  disk.write(garbled, sector_of(1))
  disk.write(dead, sector_of(1))
  expect disk.read(garbled) == sector_of(1)[..] and disk.read(dead) is none
}

test "damage destroys just the area that it names" {
  var scratched = small_disk(), crashed = small_disk(), ringed = small_disk()
  scratched.damage(:scratch(Scratch { surface: 1, first_track: 1, last_track: 2 }))
  crashed.damage(:dead_surface(0))
  ringed.damage(:dead_track(3))

  place = Place(each(0..2), each(0..4), each(0..3))
  expect (scratched.read(place) is none) == (place.surface == 1 and 1 <= place.track <= 2)
  expect (crashed.read(place) is none) == (place.surface == 0)
  expect (ringed.read(place) is none) == (place.track == 3)
}

test "a power cut tears one write, and stops the rest" {
  var disk = small_disk()
  disk.cut_power_after(1)
  disk.write(Place(0, 0, 0), sector_of(1))
  expect disk.write(Place(0, 0, 1), sector_of(1)) fails PowerCut {}
  expect disk.write(Place(0, 0, 2), sector_of(1)) fails PowerCut {}

  disk.restore_power()
  expect disk.read(Place(0, 0, 0)) == sector_of(1)[..]
  expect disk.read(Place(0, 0, 1)) is some(torn) and torn != sector_of(0) and torn != sector_of(1)
  expect disk.read(Place(0, 0, 2)) == sector_of(0)[..]
}

test "an image keeps a disk's contents and its damage" {
  var disk = small_disk()
  disk.write(Place(1, 2, 1), sector_of(7))
  disk.damage(:dead_sector(Place(1, 2, 2)))
  disk.damage(:dead_track(0))
  image = disk.to_image()
  loaded = Disk.from_image(image)

  place = Place(each(0..2), each(0..4), each(0..3))
  expect loaded.geometry == disk.geometry and loaded.read(place) == disk.read(place)
  expect Disk.from_image(image[..image.size - 1]) fails NotAnImage {}
  expect Disk.from_image(image + [0]) fails NotAnImage {}
}
