// A disk that stays full is where copies are hardest to keep apart.
import random
import wornfs { Disk, Geometry, Volume }
import ./helpers { block_at, checked_blocks, contents_of, expect_balanced, new_volume, remount }

// Adds files of up to 20 sectors until several in a row don't fit.
fn fill(edit volume: Volume, edit rng: random.Rng, edit paths: List<Text>) {
  for sectors in [20, 5, 1] {
    loop {
      path = "/{rng.below(3)}/{rng.below(1 << 40)}"
      volume.write(path, contents_of(rng.below(sectors * 1024))) catch :full { break }
      paths.push(path)
    }
  }
}

test "a full volume keeps its copies as files come and go" (seed: u32) {
  set_time_limit(120s)
  var volume = new_volume(24), rng = random.new(seed), paths = List<Text>()
  surfaces = if seed % 2 == 0 { 4 } else { 3 }
  if surfaces == 3 { volume.damage(:dead_surface(rng.below(4))) }
  for n in 0..3 { volume.make_folder("/{n}") }
  fill(edit volume, edit rng, edit paths)
  volume.rebalance()

  for _ in 0..6 {
    top_copies = block_at(edit volume, "/").places.size
    for _ in 0..20 {
      volume.remove(paths.swap_remove(rng.below(paths.size)))
      fill(edit volume, edit rng, edit paths)
    }

    expect top_copies >= 3 and block_at(edit volume, "/").places.size == top_copies
    volume.rebalance()
    expect_balanced(checked_blocks(edit volume))
    expect volume.extra_copies() == 24
  }
}

// Adds files of one size to the top folder until one doesn't fit.
fn fill_with(edit volume: Volume, sectors: Size) {
  contents = contents_of(sectors * 1024)
  for n in 0..volume.disk().geometry.sectors() {
    volume.write("/{sectors}-{n}", contents) catch :full { return }
  }
}

test "a file can be removed from a full disk that was worn before it was formatted" {
  var disk = Disk(Geometry { surfaces: 2, tracks: 100, slots: 16 })
  for track in 65..=85 { disk.damage(:dead_track(track)) }
  var volume = Volume.format(disk, 8)
  for depth in 1..=8 { volume.make_folder("/d".repeat(depth)) }
  path = "/d".repeat(8) + "/f"
  volume.write(path, "x")
  volume.rebalance()

  fill_with(edit volume, 20)
  remount(edit volume)
  fill_with(edit volume, 6)
  expect volume.remove(path) succeeds
}
