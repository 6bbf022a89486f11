// Which copies a rebalancing finds room for, where a surface has few free sectors or none.
import random
import wornfs { Disk, Geometry, Scratch, Volume }
import ./helpers/crowded { crowded, expect_folders_copied, record, scratched }
import ./helpers/power { cut_at_each_write }
import ./helpers/volumes {
  block_at, contents_of, data_places, destroy_free, long_name, remount, remounted, stored_on,
}

test "once a rebalancing has filled a surface, the next still has room for what matters more" {
  var volume = scratched(last_track: 99, allowance: 0, records: 1000, bytes: 2000)
  volume.set_allowance(500)
  volume.rebalance()
  if each(true, false) {
    for n in 1000..1100 { volume.write(record(n), "") }
  } else {
    volume.write("/ledger", contents_of(100_000))
    volume.guard("/ledger")
  }

  volume.rebalance()
  expect volume.exposed().is_empty()
  expect_folders_copied(edit volume)
}

test "a folder takes the largest guarded file's room, and a power cut at any write loses nothing" {
  var start = Volume.format(Disk(Geometry { surfaces: 2, tracks: 20, slots: 32 }), 20)
  files = [("/large", contents_of(5000, seed: 1)), ("/small", contents_of(2000, seed: 2))]
  for (path, contents) in files { start.write(path, contents) }
  for (path, _) in files { start.guard(path) }
  start.make_folder("/new")
  for n in 0..2 { start.write("/new/{n}", "") }
  destroy_free(edit start, surface: 1, leaving: 0)

  // Its twin is then the only good copy of this sector, so another has to give way.
  start.damage(:garbled_sector(data_places(start, "/large")[4][0]))
  var done = copy start
  done.rebalance()
  for cut in cut_at_each_write(start, (edit trial) => trial.rebalance()) + [done] {
    is_cut = not cut.disk().has_power()
    var volume = remounted(cut)
    for (path, contents) in files { expect volume.read(path) == contents }
    if block_at(edit volume, "/new").places.size == 2 {
      expect volume.exposed() == ["/large"]
    } else {
      expect is_cut and volume.extra_copies() == start.extra_copies()
    }
  }
}

fn shared_blocks_with_two(edit volume: Volume) -> Size {
  volume.blocks().count(block => block.files > 1 and block.places.size == 2)
}

test "rebalancing after a change to one file leaves the folders their second copies" (seed: u32) {
  set_time_limit(120s)
  var rng = random.new(seed), paths = List<Text>()
  var volume = crowded(edit rng, 2, edit paths)
  volume.rebalance()
  for _ in 0..min(paths.size, 3) {
    before = shared_blocks_with_two(edit volume)
    volume.write(paths[rng.below(paths.size)], "")
    volume.rebalance()
    expect shared_blocks_with_two(edit volume) >= before
  }
}

// Counts the second copies on a surface that are of a file's data, or of an unguarded file's index.
fn lesser_copies(edit volume: Volume, paths: [Text], surface: Int) -> Size {
  plain = Set.of(paths.filter(path => not volume.describe(path).is_guarded))
  stored_on(volume.disk()).count(item => {
    (item.is_data or plain.has(item.path)) and item.places.get(1)?.surface == u8(surface)
  })
}

test "folders take the room that files' copies have, and a power cut loses nothing" (seed: u32) {
  set_time_limit(120s)
  var rng = random.new(seed), paths = List<Text>()
  var start = crowded(edit rng, 2, edit paths)
  start.rebalance()
  for n in 0..rng.below(20) {
    start.write("/a/new {n}".pad_end(200, 'x'), "") catch :full { break }
  }

  var volume = copy start
  volume.cut_power_after(rng.below(40))
  volume.rebalance() catch :power_cut {}
  remount(edit volume)
  expect volume.scrub().is_empty()

  // One more is needed than is lacking, since it may be on the wrong track.
  shared = start.blocks().count(block => block.files > 1)
  lacking = shared - shared_blocks_with_two(edit start)
  has_room = lesser_copies(edit start, paths, surface: 1) > lacking and shared <= start.allowance()
  start.rebalance()
  if has_room { expect shared_blocks_with_two(edit start) == shared }
}

test "a surface that has one track left has copies of the folders, whichever track it is" {
  (surface, spared) = (each(0, 1), each(0..4))
  var disk = Disk(Geometry { surfaces: 2, tracks: 16, slots: 16 })
  for track in 0..16 {
    if track == spared { continue }
    disk.damage(:scratch(Scratch { surface, first_track: track, last_track: track }))
  }

  var volume = Volume.format(disk, 20)
  for n in 0..20 {
    volume.write("/{n}", "x")
    volume.rebalance()
    expect volume.blocks()[..2].all(block => block.places.size == 2)
  }
}

test "where only some folders have room for a second copy, a split doesn't lower how many" (
  seed: u32,
) {
  set_time_limit(120s)
  var rng = random.new(seed)
  var volume = Volume.format(Disk(Geometry { surfaces: 2, tracks: 60, slots: 16 }), 100)
  volume.make_folder("/a")
  destroy_free(edit volume, surface: 1, leaving: 4 + rng.below(12))
  var before = 0
  for round in 0..3 {
    for n in 0..40 { volume.write("/a/{long_name(rng.below(999))}{round}{n}", "") }
    volume.rebalance()
    expect shared_blocks_with_two(edit volume) >= before
    before = shared_blocks_with_two(edit volume)
  }

  expect before >= 5 and volume.list("/a").size == 120
}
