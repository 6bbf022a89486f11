// How far apart a block's copies go.
import wornfs { Disk, Geometry, Volume }
import ./helpers/volumes { checked_blocks, remount }

const tracks = 128

// Every block has a copy on every surface.
fn spread_volume(surfaces: Int) -> Volume {
  var volume = Volume.format(Disk(Geometry { surfaces, tracks, slots: 8 }), 5 * (surfaces - 1))
  volume.make_folder("/a")
  for name in ["x", "y"] { volume.write("/a/{name}", "") }
  volume.rebalance()
  volume
}

fn expect_spread(edit volume: Volume, surfaces: Int) {
  for block in checked_blocks(edit volume) {
    used = block.places.map(place => Int(place.track)).sorted()
    expect used.size == surfaces
    for i in 1..surfaces { expect used[i] - used[i - 1] >= tracks / (2 * surfaces) }
  }
}

test "where there's room, copies are at least half as far apart as even spacing would put them" {
  surfaces = each(2, 3, 4)
  var volume = spread_volume(surfaces)
  expect_spread(edit volume, surfaces)

  volume.move("/a/x", "/x")
  expect_spread(edit volume, surfaces)

  for block in volume.blocks() { volume.damage(:dead_sector(block.places[1])) }
  expect_spread(edit volume, surfaces)
}

test "a band of tracks a third of the disk wide, on every surface, hides no block with two copies" {
  healthy = spread_volume(2)
  for first in 0..=tracks - tracks / 3 by 2 {
    var volume = copy healthy
    for track in first..first + tracks / 3 { volume.damage(:dead_track(track)) }
    remount(edit volume)
    expect volume.scrub().is_empty() and volume.list("/a").size == 2
  }
}
