// A rebalancing that follows another, with no change or damage in between, is never a setback.
import random
import wornfs { Disk, Geometry, Scratch, Volume }
import ./helpers/crowded { crowded, expect_folders_copied, record, scratched }
import ./helpers/volumes {
  block_at, contents_of, data_places, destroy_free, expect_balanced, remount,
}

test "after a raise on a scratched disk, no rebalancing undoes the last" {
  set_time_limit(120s)
  var volume = scratched(last_track: 99, allowance: 0, records: 1000, bytes: 2000)
  volume.set_allowance(500)
  is_remounted = each(false, true)
  for _ in 0..4 {
    extra_copies = volume.extra_copies()
    volume.rebalance()
    if is_remounted { remount(edit volume) }
    expect volume.exposed().is_empty() and volume.extra_copies() >= extra_copies
    expect_folders_copied(edit volume)
    for surface in 0..2 {
      var worn = copy volume
      worn.damage(:dead_surface(surface))
      remount(edit worn)
      for n in 0..5 { expect worn.read(record(n)) == contents_of(2000, n) }
    }
  }
}

test "without a raise, no rebalancing of a scratched disk exposes a file" {
  var volume = scratched(last_track: 149, allowance: 100, records: 1000, bytes: 2000)
  expect volume.exposed().is_empty()
  for _ in 0..4 {
    volume.rebalance()
    expect volume.exposed().is_empty()
    expect_folders_copied(edit volume)
  }
}

// Writes up to `most` records to a healthy disk, and guards the first few as they're written.
fn filled(
  tracks: Int,
  slots: Int,
  allowance: Size,
  bytes: Size,
  guarded: Int,
  most: Int,
) -> Volume {
  var volume = Volume.format(Disk(Geometry { surfaces: 2, tracks, slots }), allowance)
  contents = contents_of(bytes)
  for n in 0..most {
    volume.write(record(n), contents) catch :full { break }
    if n < guarded { volume.guard(record(n)) }
  }

  volume
}

test "each rebalancing of a healthy, full disk leaves what it would on a larger one" {
  set_time_limit(120s)
  var volume = filled(tracks: 200, slots: 63, allowance: 300, bytes: 5000, guarded: 50, most: 9999)
  var roomy = filled(tracks: 400, slots: 63, allowance: 300, bytes: 5000, guarded: 50, most: 3995)
  expect volume.describe("/").files == 3995
  roomy.rebalance()
  exposed = roomy.exposed()
  expect List.filled_by(50, n => n).filter(n => not exposed.has(record(n)))
    == [0, 1, 10, 11, 12, 13, 14]

  for _ in 0..4 {
    volume.rebalance()
    expect volume.extra_copies() == 300 and volume.exposed() == exposed
    expect_folders_copied(edit volume)
  }
}

test "each rebalancing of a disk that's full of unguarded records spends the whole allowance" {
  set_time_limit(120s)
  var volume = filled(tracks: 200, slots: 16, allowance: 50, bytes: 100, guarded: 0, most: 9999)
  for _ in 0..4 {
    volume.rebalance()
    expect volume.extra_copies() == 50
  }
}

// The allowance can pay for any one of three guarded files. Only /middle has room for its second
// copy, until /large gives its own up.
fn with_rival_files() -> Volume {
  var volume = Volume.format(Disk(Geometry { surfaces: 2, tracks: 20, slots: 64 }), 23)
  for (path, sectors) in [("/small", 12), ("/large", 20), ("/filler", 30), ("/middle", 15)] {
    volume.write(path, contents_of(sectors * 1024))
  }

  for path in ["/large", "/small", "/middle"] { volume.guard(path) }
  destroy_free(edit volume, surface: 1, leaving: 3)
  volume.rebalance()
  expect volume.exposed() == ["/large", "/small"]
  volume
}

test "room that a rebalancing frees doesn't make the next one expose a file" {
  var volume = with_rival_files()
  extra_copies = volume.extra_copies()
  if each(false, true) { remount(edit volume) }
  volume.rebalance()
  expect volume.exposed() == ["/large", "/small"] and volume.extra_copies() >= extra_copies
}

// Only the count of extra copies shows that the third plan is worse.
test "a rebalancing whose plan has fewer extra copies leaves the volume as it is" {
  var volume = Volume.format(Disk(Geometry { surfaces: 3, tracks: 10, slots: 8 }), 30), records = 0
  loop {
    volume.write(record(records), "") catch :full { break }
    if records < 5 { volume.guard(record(records)) }
    records += 1
  }

  expect records == 87
  volume.damage(:scratch(Scratch { surface: 1, first_track: 2, last_track: 7 }))
  volume.damage(:scratch(Scratch { surface: 2, first_track: 1, last_track: 9 }))
  for extra_copies in [21, 22, 22] {
    volume.rebalance()
    expect volume.extra_copies() == extra_copies
  }
}

test "after any change or damage, a rebalancing decides afresh, even with a mount in between" {
  var volume = with_rival_files()
  match each(0..3) {
    0 => volume.write("/new", "")
    1 => volume.damage(:dead_sector(block_at(edit volume, "/middle").places[0]))
    else => volume.damage(:dead_sector(data_places(volume, "/middle")[0][0]))
  }

  if each(false, true) { remount(edit volume) }
  volume.rebalance()
  expect volume.exposed() == ["/large", "/middle"]
}

test "rebalancing again leaves no fewer copies, and exposes no file that was safe" (seed: u32) {
  set_time_limit(120s)
  var rng = random.new(seed), paths = List<Text>()
  var volume = crowded(edit rng, 2 + seed % 3, edit paths)
  volume.rebalance()
  for _ in 0..3 {
    (extra_copies, exposed) = (volume.extra_copies(), Set.of(volume.exposed()))
    if rng.below(2) == 0 { remount(edit volume) }
    volume.rebalance()
    expect volume.extra_copies() >= extra_copies and exposed.has_all(Set.of(volume.exposed()))
    expect_balanced(volume.blocks())
  }
}
