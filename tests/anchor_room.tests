// The anchor's copies, when damage leaves few of the sectors that are kept for it.
import random
import wornfs { Disk, Geometry, Place, Scratch, Volume }
import /core/space { anchor_places }
import ./helpers/ledger { ledger, note }
import ./helpers/power { cut_at_each_write }
import ./helpers/volumes { contents_of, large_shape, remount, remounted }

test "a scratch that spares one of a surface's tracks for anchors costs no copies" {
  (surfaces, extra_copies) = each((2, 15), (4, 23))
  (first_track, last_track) = each((10, 190), (12, 187))
  scratch = Scratch { surface: each(0..surfaces), first_track, last_track }
  is_secondhand = each(false, true)

  var disk = Disk(Geometry { surfaces, tracks: 200, slots: 16 })
  if is_secondhand { disk.damage(:scratch(scratch)) }
  var volume = Volume.format(disk, 100)
  files = [("/ledger", contents_of(10_000)), ("/note", contents_of(100))]
  for (path, contents) in files { volume.write(path, contents) }
  for (path, _) in files { volume.guard(path) }
  volume.rebalance()
  volume.damage(:scratch(scratch))
  volume.rebalance()
  expect volume.extra_copies() == extra_copies and volume.exposed().is_empty()

  for place in volume.blocks()[0].places {
    var worn = copy volume
    worn.damage(:dead_sector(place))
    remount(edit worn)
    for (path, contents) in files { expect worn.read(path) == contents }
  }
}

test "if a surface has no place for the anchor, a rebalancing gives every block one copy fewer" {
  var volume = Volume.format(Disk(large_shape), 100)
  volume.write("/ledger", ledger)
  volume.write("/note", note)
  for path in ["/ledger", "/note"] { volume.guard(path) }
  volume.rebalance()
  volume.damage(:scratch(Scratch { surface: each(0..4), first_track: 0, last_track: 190 }))
  volume.rebalance()
  expect volume.blocks().map(block => block.places.size) == [3, 3, 3, 3]
  expect volume.extra_copies() == 19 and volume.exposed().is_empty()
}

// Returns how many of `places`, with `chosen` among them, can have a surface and a track each.
fn most_apart(places: [Place], chosen: Place) -> Int {
  rest = places.filter(place => place.surface != chosen.surface and place.track != chosen.track)
  1 + (rest.map(place => most_apart(rest, place)).max() else 0)
}

// The most copies that the next anchor can have. One has to be where the present anchor isn't, and
// it has to leave such a place for the anchor after it.
fn room_for_anchor(working: [Place], present: [Place]) -> Int {
  firsts = working.filter(place => not present.has(place))
  min(firsts.map(place => most_apart(working, place)).max() else 0, working.size - 1)
}

test "the anchor has as many copies as its working sectors have room for" (seed: u32) {
  set_time_limit(120s)
  var rng = random.new(seed)
  geometry = Geometry { surfaces: 2 + rng.below(3), tracks: 4 + rng.below(3), slots: 16 }
  var volume = Volume.format(Disk(geometry), 12), working = List<Place>()
  one_in = 2 + rng.below(5)
  for place in anchor_places(geometry) {
    if rng.below(one_in) == 0 { working.push(place) } else { volume.damage(:dead_sector(place)) }
  }

  var present = volume.blocks()[0].places
  if room_for_anchor(working, present) <= 0 { return }
  for n in 0..6 {
    // A change keeps the copies that there's room for, and a rebalancing also adds them.
    room = room_for_anchor(working, present)
    volume.write("/f", "{n}")
    expect volume.blocks()[0].places.size == min(room, present.size)

    present = volume.blocks()[0].places
    volume.rebalance()
    expect volume.blocks()[0].places.size == room_for_anchor(working, present)

    remount(edit volume)
    present = volume.blocks()[0].places
  }
}

test "an anchor that's written over its old copy survives a power cut at any write" {
  var start = Volume.format(Disk(Geometry { surfaces: 2, tracks: 8, slots: 8 }), 2)
  start.write("/f", "old")
  last = start.blocks()[0].places[each(0, 1)]
  for place in anchor_places(start.disk().geometry) {
    if place.surface == last.surface and place != last { start.damage(:dead_sector(place)) }
  }

  var done = copy start, has_happened = List<Bool>()
  done.write("/f", "new")
  for cut in cut_at_each_write(start, (edit trial) => trial.write("/f", "new")) + [done] {
    var volume = remounted(cut)
    expect volume.blocks()[0].places.has(last) and volume.extra_copies() == 2
    expect volume.read("/f").utf8() is some("old" | "new")
    has_happened.push(volume.read("/f") == "new".bytes)
  }

  expect has_happened.is_sorted() and has_happened.last() == true
}
