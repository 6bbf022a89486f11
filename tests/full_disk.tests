// A disk that stays full is where copies are hardest to keep apart.
import random
import wornfs { Disk, Geometry, Scratch, Volume }
import ./helpers/drawn_files { drawn_folders, drawn_volume }
import ./helpers/volumes {
  block_at, checked_blocks, contents_of, expect_balanced, new_volume, places_of, remount, stored_on,
}
import ./helpers/worn_disks { expect_working_reserve, secondhand_disk }

// Adds files of up to 20 sectors until several in a row don't fit.
fn fill(edit volume: Volume, edit rng: random.Rng, edit paths: List<Text>) {
  for sectors in [20, 5, 1] {
    loop {
      path = "/{rng.below(3)}/{rng.below(1 << 40)}"
      volume.write(path, contents_of(rng.below(sectors * 1024))) catch :full { break }
      paths.push(path)
    }
  }
}

test "a full volume keeps its copies as files come and go" (seed: u32) {
  set_time_limit(120s)
  var volume = new_volume(24), rng = random.new(seed), paths = List<Text>()
  surfaces = if seed % 2 == 0 { 4 } else { 3 }
  if surfaces == 3 { volume.damage(:dead_surface(rng.below(4))) }
  for n in 0..3 { volume.make_folder("/{n}") }
  fill(edit volume, edit rng, edit paths)
  volume.rebalance()

  for _ in 0..6 {
    top_copies = block_at(edit volume, "/").places.size
    for _ in 0..20 {
      volume.remove(paths.swap_remove(rng.below(paths.size)))
      fill(edit volume, edit rng, edit paths)
    }

    expect top_copies >= 3 and block_at(edit volume, "/").places.size == top_copies
    volume.rebalance()
    expect_balanced(checked_blocks(edit volume))
    expect volume.extra_copies() == 24
  }
}

// Adds files of one size to the top folder until one doesn't fit.
fn fill_with(edit volume: Volume, sectors: Size) {
  contents = contents_of(sectors * 1024)
  for n in 0..volume.disk().geometry.sectors() {
    volume.write("/{sectors}-{n}", contents) catch :full { return }
  }
}

test "a file can be removed from a full disk that was worn before it was formatted" {
  var disk = Disk(Geometry { surfaces: 2, tracks: 100, slots: 16 })
  for track in 65..=85 { disk.damage(:dead_track(track)) }
  var volume = Volume.format(disk, 8)
  for depth in 1..=8 { volume.make_folder("/d".repeat(depth)) }
  path = "/d".repeat(8) + "/f"
  volume.write(path, "x")
  volume.rebalance()

  fill_with(edit volume, 20)
  remount(edit volume)
  fill_with(edit volume, 6)
  expect volume.remove(path) succeeds
}

test "the top folder keeps its copies on a full disk with one of its two surfaces scratched" {
  var disk = Disk(Geometry { surfaces: 2, tracks: 100, slots: 16 })
  disk.damage(:scratch(Scratch { surface: 1, first_track: 50, last_track: 99 }))
  var volume = Volume.format(disk, 16)
  for sectors in [20, 1] { fill_with(edit volume, sectors) }
  if each(true, false) { volume.rebalance() }
  expect block_at(edit volume, "/").places.size == 2
}

test "a full disk keeps its busy folders' copies, however they alternate with empty ones" {
  (surfaces, every_nth) = (each(2, 3), each(2, 3))
  var volume = Volume.format(Disk(Geometry { surfaces, tracks: 60, slots: 10 }), 50)
  for n in 0..120 {
    folder = "/{n.zero_pad(3)}"
    volume.make_folder(folder)
    if n % every_nth == 0 {
      for name in ["a", "b"] { volume.write("{folder}/{name}", "") }
    }
  }

  volume.rebalance()
  for sectors in [50, 1] { fill_with(edit volume, sectors) }
  volume.rebalance()
  expect volume.extra_copies() == 50
}

// Replaces a file with the largest contents that the volume accepts.
fn replace_with_largest(edit volume: Volume, path: Str) {
  contents = contents_of(volume.free_sectors() * 1024)
  var low = 0, high = volume.free_sectors()
  while low < high {
    var trial = copy volume
    middle = (low + high).ceil_div(2)
    trial.write(path, contents[..middle * 1024]) catch :full {
      high = middle - 1
      continue
    }

    low = middle
  }

  volume.write(path, contents[..low * 1024])
}

test "replacing a large file with one that only just fits leaves the top folder its copies" {
  var volume = Volume.format(Disk(Geometry { surfaces: 2, tracks: 100, slots: 24 }), 4)
  volume.make_folder("/a")
  volume.write("/a/big", contents_of(2500 * 1024))
  volume.rebalance()
  replace_with_largest(edit volume, "/a/big")
  expect block_at(edit volume, "/").places.size == 2
}

test "however a worn disk is filled, the room that it keeps is on sectors that work" (seed: u32) {
  set_time_limit(120s)
  var rng = random.new(seed), paths = List<Text>()
  surfaces = 1 + rng.below(4)
  var volume = Volume.format(secondhand_disk(edit rng, surfaces), rng.below(6 * surfaces))
  for depth in 1..=8 { volume.make_folder("/d".repeat(depth)) }
  for round in 0..6 {
    // A mount forgets which sectors were found to be dead.
    if rng.below(2) == 0 { remount(edit volume) }
    sectors = [30, 12, 6, 3][rng.below(4)]
    loop {
      path = "/d".repeat(rng.below(2) * rng.below(9)) + "/{round}-{paths.size}"
      volume.write(path, contents_of(sectors * 1024)) catch :full { break }
      paths.push(path)
      if volume.free_sectors() < 2 * sectors { expect_working_reserve(volume) }
    }

    var trial = copy volume
    expect trial.rebalance() succeeds
    expect volume.remove(paths.swap_remove(rng.below(paths.size))) succeeds
  }
}

// Formats a far larger disk that has as many working surfaces, and no other damage.
fn roomy_twin(disk: Disk, allowance: Size) -> Volume {
  var twin = Disk(Geometry { ..disk.geometry, tracks: 200 })
  places = places_of(disk.geometry)
  for surface in 0..disk.geometry.surfaces {
    if places.all(place => place.surface != surface or disk.read(place) is none) {
      twin.damage(:dead_surface(surface))
    }
  }

  Volume.format(twin, allowance)
}

// The two volumes have had the same changes, so they have the same blocks in the same order.
fn expect_folders_as_safe(edit volume: Volume, edit twin: Volume) {
  roomy = twin.blocks()
  for n, block in volume.blocks() {
    if block.role is not :file and block.files > 1 {
      expect block.places.size >= roomy[n].places.size
    }
  }
}

test "a full disk's folders have as many copies as they would on a roomy one" (seed: u32) {
  set_time_limit(120s)
  var rng = random.new(seed), paths = List<Text>()
  disk = secondhand_disk(edit rng, 2 + rng.below(3))
  allowance = 4 + rng.below(disk.geometry.sectors() / 16)
  var twin = roomy_twin(disk, allowance), volume = Volume.format(disk, allowance)
  for n in 0..5 {
    volume.make_folder("/{n}")
    twin.make_folder("/{n}")
  }

  for _ in 0..3 {
    for sectors in [rng.below(30), 1] {
      loop {
        path = "/{rng.below(5)}/{rng.below(1 << 40)}"
        contents = contents_of(rng.below(sectors * 1024 + 1))
        volume.write(path, contents) catch :full { break }
        twin.write(path, contents)
        paths.push(path)
      }
    }

    expect_folders_as_safe(edit volume, edit twin)
    if rng.below(2) == 0 { remount(edit volume) }
    volume.rebalance()
    twin.rebalance()
    expect_folders_as_safe(edit volume, edit twin)

    for _ in 0..paths.size / 4 {
      path = paths.swap_remove(rng.below(paths.size))
      volume.remove(path)
      twin.remove(path)
    }
  }
}

// Destroys the sectors of file data on one surface.
fn destroy_data(edit volume: Volume, surface: Int) {
  bookkeeping = Set.of(volume.blocks().flat_map(block => copy block.places))
  for place in places_of(volume.disk().geometry) {
    is_written = volume.disk().read(place) is some(bytes) and bytes.load_le64(1016) != 0
    if place.surface == surface and is_written and not bookkeeping.has(place) {
      volume.damage(:dead_sector(place))
    }
  }
}

test "a replacement that's accepted costs no copies, and none of the room that's kept" (seed: u32) {
  set_time_limit(120s)
  var rng = random.new(seed)
  surfaces = 2 + rng.below(2)
  disk = secondhand_disk(edit rng, surfaces, most_slots: 60)
  var volume = Volume.format(disk, 2 * surfaces + rng.below(4))
  volume.write("/big", contents_of(volume.free_sectors() * (50 + rng.below(10)) / 100 * 1024))
  volume.rebalance()
  if rng.below(2) == 0 { destroy_data(edit volume, rng.below(surfaces)) }

  top_copies = block_at(edit volume, "/").places.size
  if rng.below(2) == 0 { remount(edit volume) }
  replace_with_largest(edit volume, "/big")
  expect_working_reserve(volume)
  expect block_at(edit volume, "/").places.size == top_copies
}

test "a replacement with one index block is refused if dead sectors leave it no room" {
  var volume = Volume.format(Disk(Geometry { surfaces: 2, tracks: 20, slots: 8 }), 4)
  volume.write("/big", contents_of(81_920))
  volume.rebalance()
  volume.damage(:scratch(Scratch { surface: 0, first_track: 10, last_track: 19 }))

  expect volume.write("/big", contents_of(109_568, seed: 1)) fails :full
  expect block_at(edit volume, "/").places.size == 2
  expect volume.read("/big") == contents_of(81_920)
}

// Such a file has one index block, so the room is only checked as its data is written.
test "a small replacement takes none of the room that's kept, after unseen damage" (seed: u32) {
  set_time_limit(120s)
  var rng = random.new(seed)
  geometry = Geometry { surfaces: 2, tracks: 20 + rng.below(5), slots: 5 + rng.below(3) }
  var volume = Volume.format(Disk(geometry), 2 + rng.below(6))
  volume.write("/big", contents_of(volume.free_sectors() / 3 * 1024))
  volume.rebalance()

  // Only free sectors die, so the volume hasn't noticed, and there's still room for the reserve.
  blank = places_of(geometry).filter(place => {
    volume.disk().read(place) is some(bytes) and bytes.all(byte => byte == 0)
  })

  for place in blank {
    if place.slot >= 2 and rng.below(4) == 0 { volume.damage(:dead_sector(place)) }
  }

  replace_with_largest(edit volume, "/big")
  expect_working_reserve(volume)
  expect block_at(edit volume, "/").places.size == 2
}

test "a full volume can unguard, remove and rebalance, and its folders keep their copies" (
  seed: u32,
) {
  set_time_limit(120s)
  var rng = random.new(seed), paths = List<Text>()
  var volume = drawn_volume(edit rng)
  for most in [200_000, 10_000, 1000, 1] {
    loop {
      path = "{drawn_folders[rng.below(drawn_folders.size)]}/{paths.size}"
      volume.write(path, contents_of(rng.below(most))) catch :full { break }
      paths.push(path)
      if rng.below(4) > 0 {
        volume.guard(path) catch :full {}
      }
    }
  }

  expect volume.free_sectors() < 5
  volume.rebalance()
  top_copies = stored_on(volume.disk())[1].places.size
  expect top_copies >= min(volume.allowance(), 2)
  for _ in 0..6 {
    var trial = copy volume
    path = paths[rng.below(paths.size) / (1 + rng.below(9))]
    if rng.below(3) > 0 { trial.unguard(path) } else { trial.remove(path) }
    expect stored_on(trial.disk())[1].places.size == top_copies
    trial.rebalance()
  }
}
