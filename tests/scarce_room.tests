// Draws volumes on which some surfaces have few free sectors, or none.
import random
import wornfs { Disk, Geometry, Scratch, Volume }
import /core/anchor { Anchor, find_newest }
import ./helpers/power { cancel_power_cut, no_cut }
import ./helpers/volumes {
  contents_of, destroy_free, expect_balanced, long_name, remount, stored_on,
}

// The disk is either filled, or scratched on every surface but the first, or both. Its allowance
// may have been raised since, and it hasn't been rebalanced.
fn crowded(edit rng: random.Rng, surfaces: Int, edit paths: List<Text>) -> Volume {
  geometry = Geometry { surfaces, tracks: 20 + rng.below(12), slots: 8 }
  var disk = Disk(geometry)
  is_scratched = rng.below(3) > 0
  for surface in 1..if is_scratched { surfaces } else { 1 } {
    width = geometry.tracks * (50 + rng.below(40)) / 100
    first_track = rng.below(geometry.tracks - width)
    disk.damage(:scratch(Scratch { surface, first_track, last_track: first_track + width }))
  }

  allowance = 2 + rng.below(40)
  var volume = Volume.format(disk, [0, allowance][rng.below(2)])
  for folder in ["/a", "/b"] { volume.make_folder(folder) }
  most_bytes = [1000, 5000][rng.below(2)]
  left = if is_scratched { rng.below(60) } else { 0 }
  while volume.free_sectors() > left + 2 * (allowance - volume.allowance()) {
    path = "{["", "/a", "/b"][rng.below(3)]}/{paths.size}".pad_end(100, 'x')
    volume.write(path, contents_of(rng.below(most_bytes), paths.size)) catch :full { break }
    paths.push(path)
    if rng.below(5) == 0 {
      volume.guard(path) catch :full {}
    }
  }

  volume.set_allowance(
    min(allowance, volume.allowance() + volume.free_sectors() / 2)
  ) catch :full {}
  volume
}

// The good copies of each block and sector of data that isn't a part of these files.
fn copies_beside(volume: Volume, paths: [Text]) -> List<Int> {
  stored_on(volume.disk()).filter(item => not paths.has(item.path)).map(item => item.good.size)
}

test "a change to one file costs no other block a copy, even in a power cut" (seed: u32) {
  set_time_limit(120s)
  var rng = random.new(seed), paths = List<Text>()
  var volume = crowded(edit rng, 2 + seed % 3, edit paths)
  volume.rebalance()
  for _ in 0..min(paths.size, 8) {
    path = paths[rng.below(paths.size)]
    (before, was) = (copies_beside(volume, [path]), volume.read(path))
    contents = contents_of(rng.below(2000), rng.below(999))
    volume.cut_power_after([rng.below(20), no_cut][rng.below(2)])
    match rng.below(4) {
      0 => volume.guard(path)
      1 => volume.unguard(path)
      else => volume.write(path, contents)
    } catch :full | :power_cut {}

    if not volume.disk().has_power() { remount(edit volume) }
    cancel_power_cut(edit volume)
    expect copies_beside(volume, [path]) == before
    expect [was, contents].has(volume.read(path))
  }
}

test "rebalancing again leaves no fewer copies, and exposes no file that was safe" (seed: u32) {
  set_time_limit(120s)
  var rng = random.new(seed), paths = List<Text>()
  var volume = crowded(edit rng, 2 + seed % 3, edit paths)
  volume.rebalance()
  for _ in 0..3 {
    (extra_copies, exposed) = (volume.extra_copies(), Set.of(volume.exposed()))
    if rng.below(2) == 0 { remount(edit volume) }
    volume.rebalance()
    expect volume.extra_copies() >= extra_copies and exposed.has_all(Set.of(volume.exposed()))
    expect_balanced(volume.blocks())
  }
}

// Returns the volume with an anchor such as older versions wrote, which doesn't tell of changes.
fn as_older(volume: Volume) -> Volume {
  var disk = copy volume.disk()
  anchor = Anchor { ..find_newest(disk) else panic("it has a volume"), is_changed: false }
  for place in anchor.copies.all() { disk.write(place, anchor.to_sector(disk.geometry)) }
  Volume.mount(disk)
}

test "an older disk is balanced by a rebalancing, and is no worse off if it already was" (
  seed: u32,
) {
  set_time_limit(120s)
  var rng = random.new(seed), paths = List<Text>()
  var newer = crowded(edit rng, 2 + seed % 3, edit paths)
  if rng.below(3) > 0 { newer.rebalance() }
  for path in paths.first_items(rng.below(8)) {
    if rng.below(2) == 0 {
      newer.remove(path)
    } else {
      newer.guard(path) catch :full {}
    }
  }

  var volume = as_older(newer)
  ranked = volume.blocks().sorted_by(block => (block.files, block.places.size))
  exposed = Set.of(volume.exposed())
  volume.rebalance()
  expect_balanced(volume.blocks())
  if ranked.map(block => block.places.size).is_sorted() {
    expect volume.extra_copies() >= newer.extra_copies()
    expect exposed.has_all(Set.of(volume.exposed()))
  }
}

fn shared_blocks_with_two(edit volume: Volume) -> Size {
  volume.blocks().count(block => block.files > 1 and block.places.size == 2)
}

test "rebalancing after a change to one file leaves the folders their second copies" (seed: u32) {
  set_time_limit(120s)
  var rng = random.new(seed), paths = List<Text>()
  var volume = crowded(edit rng, 2, edit paths)
  volume.rebalance()
  for _ in 0..min(paths.size, 3) {
    before = shared_blocks_with_two(edit volume)
    volume.write(paths[rng.below(paths.size)], "")
    volume.rebalance()
    expect shared_blocks_with_two(edit volume) >= before
  }
}

// Counts the second copies on a surface that are of a file's data, or of an unguarded file's index.
fn lesser_copies(edit volume: Volume, paths: [Text], surface: Int) -> Size {
  plain = Set.of(paths.filter(path => not volume.describe(path).is_guarded))
  stored_on(volume.disk()).count(item => {
    (item.is_data or plain.has(item.path)) and item.places.get(1)?.surface == u8(surface)
  })
}

test "folders take the room that files' copies have, and a power cut loses nothing" (seed: u32) {
  set_time_limit(120s)
  var rng = random.new(seed), paths = List<Text>()
  var start = crowded(edit rng, 2, edit paths)
  start.rebalance()
  for n in 0..rng.below(20) {
    start.write("/a/new {n}".pad_end(200, 'x'), "") catch :full { break }
  }

  var volume = copy start
  volume.cut_power_after(rng.below(40))
  volume.rebalance() catch :power_cut {}
  remount(edit volume)
  expect volume.scrub().is_empty()

  // One more is needed than is lacking, since it may be on the wrong track.
  shared = start.blocks().count(block => block.files > 1)
  lacking = shared - shared_blocks_with_two(edit start)
  has_room = lesser_copies(edit start, paths, surface: 1) > lacking and shared <= start.allowance()
  start.rebalance()
  if has_room { expect shared_blocks_with_two(edit start) == shared }
}

test "a surface that has one track left has copies of the folders, whichever track it is" {
  (surface, spared) = (each(0, 1), each(0..4))
  var disk = Disk(Geometry { surfaces: 2, tracks: 16, slots: 16 })
  for track in 0..16 {
    if track == spared { continue }
    disk.damage(:scratch(Scratch { surface, first_track: track, last_track: track }))
  }

  var volume = Volume.format(disk, 20)
  for n in 0..20 {
    volume.write("/{n}", "x")
    volume.rebalance()
    expect volume.blocks()[..2].all(block => block.places.size == 2)
  }
}

test "where only some folders have room for a second copy, a split doesn't lower how many" (
  seed: u32,
) {
  set_time_limit(120s)
  var rng = random.new(seed)
  var volume = Volume.format(Disk(Geometry { surfaces: 2, tracks: 60, slots: 16 }), 100)
  volume.make_folder("/a")
  destroy_free(edit volume, surface: 1, leaving: 4 + rng.below(12))
  var before = 0
  for round in 0..3 {
    for n in 0..40 { volume.write("/a/{long_name(rng.below(999))}{round}{n}", "") }
    volume.rebalance()
    expect shared_blocks_with_two(edit volume) >= before
    before = shared_blocks_with_two(edit volume)
  }

  expect before >= 5 and volume.list("/a").size == 120
}
