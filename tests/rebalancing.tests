import wornfs { Disk, Geometry, Volume }
import ./helpers/volumes {
  block_at, checked_blocks, contents_of, expect_balanced, long_name, new_volume, remount,
}

fn depot(allowance: Size) -> Volume {
  var volume = new_volume(allowance)
  for path in ["/busy", "/quiet", "/empty"] { volume.make_folder(path) }
  for n in 0..20 { volume.write("/busy/{n}", "{n}") }
  volume.write("/quiet/only", "")
  volume.rebalance()
  volume
}

fn copies_of(edit volume: Volume, paths: [Str]) -> List<Int> {
  paths.map(path => block_at(edit volume, path).places.size)
}

test "the whole allowance is spent, and no block has fewer copies than a less important one" {
  allowance = each(0, 1, 2, 3, 7, 30, 77, 200)
  var volume = depot(allowance)
  blocks = checked_blocks(edit volume)
  expect_balanced(blocks)
  expect blocks.sum(block => block.places.size - 1) == min(allowance, 3 * blocks.size)
  expect volume.extra_copies() == min(allowance, 3 * blocks.size)
}

test "the copies follow the files" {
  var volume = depot(7)
  expect copies_of(edit volume, ["/", "/busy", "/quiet", "/empty"]) == [3, 3, 2, 1]

  for n in 0..20 { volume.move("/busy/{n}", "/empty/{n}") }
  expect copies_of(edit volume, ["/", "/busy", "/quiet", "/empty"]) == [3, 3, 2, 1]

  volume.rebalance()
  remount(edit volume)
  expect copies_of(edit volume, ["/", "/busy", "/quiet", "/empty"]) == [3, 1, 2, 3]
}

test "a new volume's top blocks have copies from the start" {
  var volume = new_volume(8)
  expect volume.blocks().map(block => block.places.size) == [4, 4]
}

test "a file that's replaced keeps its copies, even as its folder splits and shares its own" {
  var volume = depot(30)
  before = copies_of(edit volume, ["/busy", "/busy/3"])
  volume.write("/busy/3", "new")
  for n in 0..30 { volume.write("/busy/{long_name(n)}", "") }
  expect before == [3, 2] and copies_of(edit volume, ["/busy", "/busy/3"]) == [2, 2]
  _ = checked_blocks(edit volume)
}

test "rebalancing a balanced volume writes nothing" {
  var volume = depot(30)
  free = volume.free_sectors()
  volume.cut_power_after(0)
  expect volume.rebalance() succeeds
  expect volume.free_sectors() == free
}

test "a full volume can still spend its whole allowance" {
  var volume = new_volume(60)
  for n in 0..40 { volume.write(long_name(n), "") }
  volume.write("/big", contents_of((volume.free_sectors() - 40) * 1024))
  for n in 0..40 {
    volume.write("/{n}", "") catch :full { break }
  }

  expect volume.free_sectors() <= 1

  for _ in 0..2 {
    volume.rebalance()
    expect_balanced(checked_blocks(edit volume))
    expect volume.extra_copies() == 60
  }
}

test "the geometry limits the copies" {
  (surfaces, tracks) = each((1, 8), (8, 1), (2, 9), (9, 3), (5, 5))
  var volume = Volume.format(Disk(Geometry { surfaces, tracks, slots: 40 }), 30)
  volume.write("/f", "")
  volume.rebalance()
  expect checked_blocks(edit volume).all(block => block.places.size == min(surfaces, tracks))
}

test "a lost folder's files and copies don't count in the shares" {
  var volume = depot(7)
  for place in block_at(edit volume, "/busy").places { volume.damage(:dead_sector(place)) }
  volume.rebalance()
  blocks = checked_blocks(edit volume)
  expect_balanced(blocks)
  expect blocks[0].files == 1 and blocks.sum(block => block.places.size - 1) == 7
}

test "an anchor whose copies all die while the volume is mounted is written again" {
  var volume = depot(7)
  for place in volume.blocks()[0].places { volume.damage(:dead_sector(place)) }
  volume.rebalance()
  remount(edit volume)
  expect_balanced(checked_blocks(edit volume))
  expect volume.read("/busy/3") == "3".bytes
}

test "a folder's rank falls as soon as the files under it are found to be lost" {
  var volume = new_volume(7)
  for path in ["/outer", "/outer/inner", "/small"] { volume.make_folder(path) }
  for n in 0..20 { volume.write("/outer/inner/{n}", "") }
  for n in 0..2 { volume.write("/small/{n}", "") }
  volume.rebalance()
  for place in block_at(edit volume, "/outer/inner").places { volume.damage(:dead_sector(place)) }

  // The second time, the lost block has already been written off.
  for _ in 0..2 {
    volume.rebalance()
    expect volume.extra_copies() == 7
    expect copies_of(edit volume, ["/", "/outer", "/small", "/small/0"]) == [3, 1, 2, 2]
  }
}
