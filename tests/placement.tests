// How many copies a block gets between rebalancings, and how far apart they go.
import wornfs { Disk, Geometry, Volume }
import ./helpers/volumes { checked_blocks, long_name, new_volume, remount }

// Returns the number of copies of each of the top folder's blocks, parents first.
fn top_folder_copies(edit volume: Volume) -> List<Int> {
  checked_blocks(edit volume).filter(block => block.role is :folder).map(block => block.places.size)
}

test "the halves of a block that splits get what's left of the allowance, and then share" {
  // The anchor and the folder's top block take six sectors, and `left` are left.
  (left, first, second): (Size, [Int; 3], [Int; 4]) = each(
    (0, [3, 2, 2], [2, 2, 2, 2]),
    (2, [3, 3, 3], [3, 3, 2, 2]),
    (3, [3, 3, 3], [3, 3, 3, 2]),
    (5, [4, 4, 3], [3, 4, 3, 3]),
    (6, [4, 4, 4], [3, 4, 3, 3]),
    (7, [4, 4, 4], [4, 4, 3, 3]),
    (8, [4, 4, 4], [4, 4, 4, 3]),
    (9, [4, 4, 4], [4, 4, 4, 4]),
    (50, [4, 4, 4], [4, 4, 4, 4]),
  )

  var volume = new_volume(6 + left)
  for n in 0..5 { volume.write(long_name(n), "") }
  expect top_folder_copies(edit volume) == first

  // This time the block that splits isn't the folder's top one.
  for n in 5..8 { volume.write(long_name(n), "") }
  expect top_folder_copies(edit volume) == second
}

test "the halves of a block that splits get no more copies than it had" {
  var volume = new_volume(50)
  volume.make_folder("/new")
  for n in 0..8 { volume.write("/new/{long_name(n)}", "") }
  parts = volume.blocks().filter(block => block.path == "/new")
  expect parts.map(block => block.places.size) == [1, 1, 1, 1]
}

const tracks = 128

// Every block has a copy on every surface.
fn spread_volume(surfaces: Int) -> Volume {
  var volume = Volume.format(Disk(Geometry { surfaces, tracks, slots: 8 }), 5 * (surfaces - 1))
  volume.make_folder("/a")
  for name in ["x", "y"] { volume.write("/a/{name}", "") }
  volume.rebalance()
  volume
}

fn expect_spread(edit volume: Volume, surfaces: Int) {
  for block in checked_blocks(edit volume) {
    used = block.places.map(place => Int(place.track)).sorted()
    expect used.size == surfaces
    for i in 1..surfaces { expect used[i] - used[i - 1] >= tracks / (2 * surfaces) }
  }
}

test "where there's room, copies are at least half as far apart as even spacing would put them" {
  surfaces = each(2, 3, 4)
  var volume = spread_volume(surfaces)
  expect_spread(edit volume, surfaces)

  volume.move("/a/x", "/x")
  expect_spread(edit volume, surfaces)

  for block in volume.blocks() { volume.damage(:dead_sector(block.places[1])) }
  expect_spread(edit volume, surfaces)
}

test "a band of tracks a third of the disk wide, on every surface, hides no block with two copies" {
  healthy = spread_volume(2)
  for first in 0..=tracks - tracks / 3 by 2 {
    var volume = copy healthy
    for track in first..first + tracks / 3 { volume.damage(:dead_track(track)) }
    remount(edit volume)
    expect volume.scrub().is_empty() and volume.list("/a").size == 2
  }
}
