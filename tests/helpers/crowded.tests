// Volumes on which some surfaces have few free sectors, or none.
import random
import wornfs { Disk, Geometry, Scratch, Volume }
import ./volumes { contents_of }

pub fn record(n: Int) -> Text { "/record {n}" }

// The second surface is scratched from its first track on, and the first five records are guarded.
pub fn scratched(last_track: Int, allowance: Size, records: Int, bytes: Size) -> Volume {
  var disk = Disk(Geometry { surfaces: 2, tracks: 200, slots: 16 })
  disk.damage(:scratch(Scratch { surface: 1, first_track: 0, last_track }))
  var volume = Volume.format(disk, allowance)
  for n in 0..records { volume.write(record(n), contents_of(bytes, n)) }
  for n in 0..5 { volume.guard(record(n)) }
  volume
}

pub fn expect_folders_copied(edit volume: Volume) {
  expect volume.blocks().all(block => block.role is :file or block.places.size == 2)
}

// The disk is either filled, or scratched on every surface but the first, or both. Its allowance
// may have been raised since, and it hasn't been rebalanced.
pub fn crowded(edit rng: random.Rng, surfaces: Int, edit paths: List<Text>) -> Volume {
  geometry = Geometry { surfaces, tracks: 20 + rng.below(12), slots: 8 }
  var disk = Disk(geometry)
  is_scratched = rng.below(3) > 0
  for surface in 1..if is_scratched { surfaces } else { 1 } {
    width = geometry.tracks * (50 + rng.below(40)) / 100
    first_track = rng.below(geometry.tracks - width)
    disk.damage(:scratch(Scratch { surface, first_track, last_track: first_track + width }))
  }

  allowance = 2 + rng.below(40)
  var volume = Volume.format(disk, [0, allowance][rng.below(2)])
  for folder in ["/a", "/b"] { volume.make_folder(folder) }
  most_bytes = [1000, 5000][rng.below(2)]
  left = if is_scratched { rng.below(60) } else { 0 }
  while volume.free_sectors() > left + 2 * (allowance - volume.allowance()) {
    path = "{["", "/a", "/b"][rng.below(3)]}/{paths.size}".pad_end(100, 'x')
    volume.write(path, contents_of(rng.below(most_bytes), paths.size)) catch :full { break }
    paths.push(path)
    if rng.below(5) == 0 {
      volume.guard(path) catch :full {}
    }
  }

  volume.set_allowance(
    min(allowance, volume.allowance() + volume.free_sectors() / 2)
  ) catch :full {}
  volume
}
