import wornfs { Disk, Geometry, Volume }
import ./helpers/volumes {
  block_at, contents_of, data_places, destroy_free, new_volume, places_of, stored_on,
}

// /a/f and all the blocks above it have at least two copies.
fn safe(take volume: Volume, bytes: Size) -> Volume {
  volume.make_folder("/a")
  volume.rebalance()
  volume.write("/a/f", contents_of(bytes))
  volume.guard("/a/f")
  expect volume.exposed().is_empty()
  volume
}

test "the guarded files that have no second copy are listed once each, in order of path" {
  var volume = new_volume(0)
  volume.make_folder("/a")
  for path in ["/b", "/a/z", "/a.txt", "/plain"] { volume.write(path, contents_of(90_000)) }
  for path in ["/b", "/a/z", "/a.txt"] { volume.guard(path) }
  expect volume.exposed() == ["/a.txt", "/a/z", "/b"]
}

test "a file is exposed by a block above it that has one copy" {
  var volume = safe(new_volume(40), each(0, 5000))
  volume.make_folder("/new")
  volume.move("/a", "/new/a")
  expect volume.exposed() == ["/new/a/f"]
}

test "damage that can be repaired exposes nothing" {
  var volume = safe(new_volume(220), 200_000)
  volume.damage(:dead_surface(each(0..4)))
  expect volume.exposed().is_empty()
  expect stored_on(volume.disk()).all(item => item.good.size >= 2)
}

test "a dead copy that can't be replaced exposes its file, whatever it's a copy of" {
  var volume = safe(Volume.format(Disk(Geometry { surfaces: 2, tracks: 40, slots: 8 }), 9), 2000)
  items = stored_on(volume.disk())
  expect items.size == 6

  // Every other sector of the second surface dies too, and so do those that are kept for anchors.
  victim = each(0..6)
  kept = Set.of((items[..victim] + items[victim + 1..]).flat_map(item => copy item.places))
  for place in places_of(volume.disk().geometry) {
    if place.surface == 1 and not kept.has(place) { volume.damage(:dead_sector(place)) }
  }

  expect volume.exposed() == ["/a/f"]
}

test "a file's own repair costs no block above it a copy, even if a surface is full" {
  var volume = safe(Volume.format(Disk(Geometry { surfaces: 2, tracks: 40, slots: 8 }), 9), 2000)
  volume.damage(:dead_sector(data_places(volume, "/a/f")[0][0]))
  destroy_free(edit volume, surface: 1, leaving: each(0, 1))
  expect volume.exposed().is_empty()
  expect stored_on(volume.disk()).all(item => item.good.size == 2)
}

test "a file whose index is lost is listed, and one whose name is lost isn't" {
  var volume = safe(new_volume(40), 5000)
  lost = each("/a/f", "/a")
  for place in block_at(edit volume, lost).places { volume.damage(:dead_sector(place)) }
  for _ in 0..2 {
    expect volume.exposed().size == if lost == "/a" { 0 } else { 1 }
  }
}
