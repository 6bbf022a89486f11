// The owner's disks on which a surface has few free sectors, or none.
import wornfs { Disk, Geometry, Scratch, Volume }
import ./helpers/power { cut_at_each_write }
import ./helpers/volumes {
  block_at, contents_of, data_places, destroy_free, long_name, remount, remounted,
}

fn record(n: Int) -> Text { "/record {n}" }

// The second surface is scratched from its first track on, and the first five records are guarded.
fn scratched(last_track: Int, allowance: Size, records: Int, bytes: Size) -> Volume {
  var disk = Disk(Geometry { surfaces: 2, tracks: 200, slots: 16 })
  disk.damage(:scratch(Scratch { surface: 1, first_track: 0, last_track }))
  var volume = Volume.format(disk, allowance)
  for n in 0..records { volume.write(record(n), contents_of(bytes, n)) }
  for n in 0..5 { volume.guard(record(n)) }
  volume
}

fn expect_folders_copied(edit volume: Volume) {
  expect volume.blocks().all(block => block.role is :file or block.places.size == 2)
}

test "after a raise on a scratched disk, no rebalancing undoes the last" {
  set_time_limit(120s)
  var volume = scratched(last_track: 99, allowance: 0, records: 1000, bytes: 2000)
  volume.set_allowance(500)
  is_remounted = each(false, true)
  for _ in 0..4 {
    extra_copies = volume.extra_copies()
    volume.rebalance()
    if is_remounted { remount(edit volume) }
    expect volume.exposed().is_empty() and volume.extra_copies() >= extra_copies
    expect_folders_copied(edit volume)
    for surface in 0..2 {
      var worn = copy volume
      worn.damage(:dead_surface(surface))
      remount(edit worn)
      for n in 0..5 { expect worn.read(record(n)) == contents_of(2000, n) }
    }
  }
}

test "without a raise, no rebalancing of a scratched disk exposes a file" {
  var volume = scratched(last_track: 149, allowance: 100, records: 1000, bytes: 2000)
  expect volume.exposed().is_empty()
  for _ in 0..4 {
    volume.rebalance()
    expect volume.exposed().is_empty()
    expect_folders_copied(edit volume)
  }
}

// Writes up to `most` records to a healthy disk, and guards the first few as they're written.
fn filled(
  tracks: Int,
  slots: Int,
  allowance: Size,
  bytes: Size,
  guarded: Int,
  most: Int,
) -> Volume {
  var volume = Volume.format(Disk(Geometry { surfaces: 2, tracks, slots }), allowance)
  contents = contents_of(bytes)
  for n in 0..most {
    volume.write(record(n), contents) catch :full { break }
    if n < guarded { volume.guard(record(n)) }
  }

  volume
}

test "each rebalancing of a healthy, full disk leaves what it would on a larger one" {
  set_time_limit(120s)
  var volume = filled(tracks: 200, slots: 63, allowance: 300, bytes: 5000, guarded: 50, most: 9999)
  var roomy = filled(tracks: 400, slots: 63, allowance: 300, bytes: 5000, guarded: 50, most: 3995)
  expect volume.describe("/").files == 3995
  roomy.rebalance()
  exposed = roomy.exposed()
  expect List.filled_by(50, n => n).filter(n => not exposed.has(record(n)))
    == [0, 1, 10, 11, 12, 13, 14]

  for _ in 0..4 {
    volume.rebalance()
    expect volume.extra_copies() == 300 and volume.exposed() == exposed
    expect_folders_copied(edit volume)
  }
}

test "each rebalancing of a disk that's full of unguarded records spends the whole allowance" {
  set_time_limit(120s)
  var volume = filled(tracks: 200, slots: 16, allowance: 50, bytes: 100, guarded: 0, most: 9999)
  for _ in 0..4 {
    volume.rebalance()
    expect volume.extra_copies() == 50
  }
}

test "replacing a record on a scratched disk leaves the top folder its second copy" {
  var volume = scratched(last_track: 149, allowance: 0, records: 200, bytes: 14_000)
  volume.set_allowance(100)
  volume.rebalance()
  expect block_at(edit volume, "/").places.size == 2
  exposed = volume.exposed()

  volume.write(record(9), "x")
  expect block_at(edit volume, "/").places.size == 2 and volume.exposed() == exposed
}

test "a split on a full surface costs neither the blocks above it nor the earlier half a copy" {
  var volume = Volume.format(Disk(Geometry { surfaces: 2, tracks: 40, slots: 16 }), each(4, 20))
  for n in 0..7 { volume.write(long_name(n), "") }
  destroy_free(edit volume, surface: 1, leaving: 0)
  volume.write(long_name(7), "")
  expect volume.blocks()[..5].map(block => block.places.size) == [2, 2, 2, 2, 1]
}

test "once a rebalancing has filled a surface, the next still has room for what matters more" {
  var volume = scratched(last_track: 99, allowance: 0, records: 1000, bytes: 2000)
  volume.set_allowance(500)
  volume.rebalance()
  if each(true, false) {
    for n in 1000..1100 { volume.write(record(n), "") }
  } else {
    volume.write("/ledger", contents_of(100_000))
    volume.guard("/ledger")
  }

  volume.rebalance()
  expect volume.exposed().is_empty()
  expect_folders_copied(edit volume)
}

// The allowance can pay for any one of three guarded files. Only /middle has room for its second
// copy, until /large gives its own up.
fn with_rival_files() -> Volume {
  var volume = Volume.format(Disk(Geometry { surfaces: 2, tracks: 20, slots: 64 }), 23)
  for (path, sectors) in [("/small", 12), ("/large", 20), ("/filler", 30), ("/middle", 15)] {
    volume.write(path, contents_of(sectors * 1024))
  }

  for path in ["/large", "/small", "/middle"] { volume.guard(path) }
  destroy_free(edit volume, surface: 1, leaving: 3)
  volume.rebalance()
  expect volume.exposed() == ["/large", "/small"]
  volume
}

test "room that a rebalancing frees doesn't make the next one expose a file" {
  var volume = with_rival_files()
  extra_copies = volume.extra_copies()
  if each(false, true) { remount(edit volume) }
  volume.rebalance()
  expect volume.exposed() == ["/large", "/small"] and volume.extra_copies() >= extra_copies
}

test "after any change or damage, a rebalancing decides afresh, even with a mount in between" {
  var volume = with_rival_files()
  match each(0..3) {
    0 => volume.write("/new", "")
    1 => volume.damage(:dead_sector(block_at(edit volume, "/middle").places[0]))
    else => volume.damage(:dead_sector(data_places(volume, "/middle")[0][0]))
  }

  if each(false, true) { remount(edit volume) }
  volume.rebalance()
  expect volume.exposed() == ["/large", "/middle"]
}

test "a folder takes the largest guarded file's room, and a power cut at any write loses nothing" {
  var start = Volume.format(Disk(Geometry { surfaces: 2, tracks: 20, slots: 32 }), 20)
  files = [("/large", contents_of(5000, seed: 1)), ("/small", contents_of(2000, seed: 2))]
  for (path, contents) in files { start.write(path, contents) }
  for (path, _) in files { start.guard(path) }
  start.make_folder("/new")
  for n in 0..2 { start.write("/new/{n}", "") }
  destroy_free(edit start, surface: 1, leaving: 0)

  // Its twin is then the only good copy of this sector, so another has to give way.
  start.damage(:garbled_sector(data_places(start, "/large")[4][0]))
  var done = copy start
  done.rebalance()
  for cut in cut_at_each_write(start, (edit trial) => trial.rebalance()) + [done] {
    is_cut = not cut.disk().has_power()
    var volume = remounted(cut)
    for (path, contents) in files { expect volume.read(path) == contents }
    if block_at(edit volume, "/new").places.size == 2 {
      expect volume.exposed() == ["/large"]
    } else {
      expect is_cut and volume.extra_copies() == start.extra_copies()
    }
  }
}
