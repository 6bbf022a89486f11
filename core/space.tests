import ./copies { Copies }
import ./disk { Disk }
import ./geometry { Geometry, Place }

const shape = Geometry { surfaces: 4, tracks: 32, slots: 6 }

test "every working sector outside the anchor zone is given out once" {
  var disk = Disk(shape), space = Space(shape, each(0, 100, 10_000)), taken = Set<Place>()
  disk.damage(:dead_surface(1))
  anchors = Set.of(anchor_places(shape))
  while space.take_next(disk, 0) is some(place) {
    expect place.surface != 1 and not anchors.has(place) and not taken.has(place)
    taken.add(place)
  }

  expect taken.size == 3 * (32 * 6 - 16 * 2) and space.free == 0

  space.free_all()
  expect space.free == taken.size
}

test "a file's sectors fill one track before they move to the next surface" {
  disk = Disk(shape)
  var space = Space(shape, 1)
  expect List.filled_by(4, _ => space.take_next(disk, 0))
    == [Place(0, 0, 2), Place(0, 0, 3), Place(0, 0, 4), Place(1, 0, 2)]
}

test "a nearly full disk still has room for a copy on every surface" {
  disk = Disk(shape)
  var space = Space(shape, 20), copies = Copies()
  while space.free > 20 { _ = space.take_next(disk, 20) }
  while space.take_apart(disk, copies) is some(place) { copies.add(place) }
  expect copies.size == 4
}

test "a new anchor fits beside the old one on the smallest grid" {
  square = Geometry { surfaces: 3, tracks: 3, slots: 4 }
  disk = Disk(square)
  var space = Space(square, 0)
  for _ in 0..2 {
    copies = space.find_for_anchor(disk, Copies(), 3, Copies())
    expect copies.size == 3
    for place in copies.all() { expect space.occupy(place) }
  }
}

test "on an empty disk, a second copy goes half of the tracks away from the first" {
  track = 2 * each(0..16)
  disk = Disk(shape)
  var space = Space(shape, each(0, 20)), copies = Copies()
  copies.add(Place(0, track, 3))
  expect space.take_apart(disk, copies) is some(place) and place.track == (track + 16) % 32
  expect space.find_for_anchor(disk, copies, 2, Copies()).all()[1].track == (track + 16) % 32
}

test "a copy goes on a fuller surface if the emptiest only has room on a track that's used" {
  disk = Disk(shape)
  var space = Space(shape, 0), copies = Copies()
  while space.take_next(disk, 0) is not none {}
  for place in [Place(1, 5, 0), Place(1, 5, 1), Place(2, 7, 0)] { space.release(disk, place) }
  copies.add(Place(0, 5, 0))
  expect space.take_apart(disk, copies) == Place(2, 7, 0)
}

test "a dead sector isn't counted as free when it's released" {
  var disk = Disk(shape), space = Space(shape, 0)
  place = space.take_next(disk, 0) else panic("the disk is empty")
  free = space.free
  disk.damage(:dead_sector(place))
  space.release(disk, place)
  expect space.free == free and space.in_use() == 0
}

test "sectors that die while the disk fills aren't taken for the reserve" {
  var disk = Disk(shape), space = Space(shape, 20), taken = 0
  while space.free > 20 {
    // These are the last that would be given out.
    if taken == 400 {
      for track in 26..31 { disk.damage(:dead_track(track)) }
    }

    _ = space.take_next(disk, 20)
    taken += 1
  }

  for _ in 0..20 { expect space.take_next(disk, 20) is not none }
}

test "a resized spare zone is what a new one would be, with the same sectors in use" {
  (before, after): (Size, Size) = (each(0, 200, 10_000), each(0, 100, 200, 10_000))
  var disk = Disk(shape), space = Space(shape, before), fresh = Space(shape, after)
  disk.damage(:dead_track(1))
  for _ in 0..300 {
    expect space.take_next(disk, 0) is some(place) and fresh.occupy(place)
  }

  for place in space.dead { expect fresh.occupy(place) }

  space.resize_spare(after)
  expect space.free == fresh.free and space.in_use() == 300
  expect space.pools.map(pool => (pool.size, pool.sectors.list()))
    == fresh.pools.map(pool => (pool.size, pool.sectors.list()))
}

test "dead sectors aren't counted as working, even if they haven't been tried" {
  var disk = Disk(shape), space = Space(shape, each(0, 200))
  disk.damage(:dead_surface(each(0..4)))
  working = 3 * (32 * 6 - 16 * 2)
  wanted = each(0, 1, working, working + 1, 10_000)
  expect space.has_working(disk, wanted) == (wanted <= working)
  expect space.in_use() == 0
}
