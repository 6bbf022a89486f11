// Which guarded files are listed as exposed, and what the others survive.
import random
import wornfs { Damage, Disk, Geometry, Volume }
import ./helpers/drawn_files { Files, battered }
import ./helpers/ledger { ledger, note, rebalanced_ledger }
import ./helpers/volumes {
  Stored, block_at, contents_of, data_places, destroy_free, large_shape, new_volume, places_of,
  remount, stored_on,
}

// /a/f and all the blocks above it have at least two copies.
fn safe(take volume: Volume, bytes: Size) -> Volume {
  volume.make_folder("/a")
  volume.rebalance()
  volume.write("/a/f", contents_of(bytes))
  volume.guard("/a/f")
  expect volume.exposed().is_empty()
  volume
}

test "the guarded files that have no second copy are listed once each, in order of path" {
  var volume = new_volume(0)
  volume.make_folder("/a")
  for path in ["/b", "/a/z", "/a.txt", "/plain"] { volume.write(path, contents_of(90_000)) }
  for path in ["/b", "/a/z", "/a.txt"] { volume.guard(path) }
  expect volume.exposed() == ["/a.txt", "/a/z", "/b"]
}

test "a file is exposed by a block above it that has one copy" {
  var volume = safe(new_volume(40), each(0, 5000))
  volume.make_folder("/new")
  volume.move("/a", "/new/a")
  expect volume.exposed() == ["/new/a/f"]
}

test "damage that can be repaired exposes nothing" {
  var volume = safe(new_volume(220), 200_000)
  volume.damage(:dead_surface(each(0..4)))
  expect volume.exposed().is_empty()
  expect stored_on(volume.disk()).all(item => item.good.size >= 2)
}

test "a dead copy that can't be replaced exposes its file, whatever it's a copy of" {
  var volume = safe(Volume.format(Disk(Geometry { surfaces: 2, tracks: 40, slots: 8 }), 9), 2000)
  items = stored_on(volume.disk())
  expect items.size == 6

  // Every other sector of the second surface dies too, and so do those that are kept for anchors.
  victim = each(0..6)
  kept = Set.of((items[..victim] + items[victim + 1..]).flat_map(item => copy item.places))
  for place in places_of(volume.disk().geometry) {
    if place.surface == 1 and not kept.has(place) { volume.damage(:dead_sector(place)) }
  }

  expect volume.exposed() == ["/a/f"]
}

test "a file's own repair costs no block above it a copy, even if a surface is full" {
  var volume = safe(Volume.format(Disk(Geometry { surfaces: 2, tracks: 40, slots: 8 }), 9), 2000)
  volume.damage(:dead_sector(data_places(volume, "/a/f")[0][0]))
  destroy_free(edit volume, surface: 1, leaving: each(0, 1))
  expect volume.exposed().is_empty()
  expect stored_on(volume.disk()).all(item => item.good.size == 2)
}

test "a file whose index is lost is listed, and one whose name is lost isn't" {
  var volume = safe(new_volume(40), 5000)
  lost = each("/a/f", "/a")
  for place in block_at(edit volume, lost).places { volume.damage(:dead_sector(place)) }
  for _ in 0..2 {
    expect volume.exposed().size == if lost == "/a" { 0 } else { 1 }
  }
}

test "on one surface, a guarded file is exposed" {
  var volume = Volume.format(Disk(Geometry { ..large_shape, surfaces: 1 }), 15)
  volume.write("/note", note)
  volume.guard("/note")
  if each(true, false) { volume.rebalance() }
  expect volume.extra_copies() == 0 and volume.exposed() == ["/note"]
}

test "files that a rebalancing made safe survive any one surface or track" {
  var volume = rebalanced_ledger(15)
  volume.damage(
    if each(true, false) { :dead_surface(each(0..4)) } else { :dead_track(each(0..200)) }
  )
  remount(edit volume)
  expect volume.read("/ledger") == ledger and volume.read("/note") == note
}

fn is_weak(items: [Stored], at: Int) -> Bool {
  items[at].good.size < 2 or (at > 0 and is_weak(items, items[at].parent))
}

test "exactly the weak files are exposed, and the others survive any surface or track" (seed: u32) {
  set_time_limit(120s)
  var rng = random.new(seed), files = Files()
  var volume = battered(edit rng, edit files)
  exposed = volume.exposed()

  items = stored_on(volume.disk())
  named =
    files.keys().filter(path => files[path].is_guarded and items.any(item => item.path == path))
  weak = Set.of(
    List.filled_by(items.size, n => n).filter(n => is_weak(items, n)).map(n => items[n].path)
  )
  expect exposed == named.filter(path => weak.has(path)).sorted()

  safe = named.filter(path => not exposed.has(path))
  if safe.is_empty() { return }
  geometry = volume.disk().geometry
  for damage in List.filled_by(geometry.surfaces, n => Damage.dead_surface(n))
      + List.filled_by(geometry.tracks, n => Damage.dead_track(n)) {
    var trial = copy volume
    trial.damage(damage)
    if rng.below(2) == 0 { remount(edit trial) }
    for path in safe { expect trial.read(path) == files[path].contents }
  }
}
