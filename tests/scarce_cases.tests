// The owner's disks on which a surface has few free sectors, or none.
import wornfs { Disk, Geometry, Scratch, Volume }
import ./helpers { block_at, contents_of, leave_free, long_name }

fn record(n: Int) -> Text { "/record {n}" }

// The second surface is scratched from its first track on, and the first five records are guarded.
fn scratched(last_track: Int, allowance: Size, records: Int, bytes: Size) -> Volume {
  var disk = Disk(Geometry { surfaces: 2, tracks: 200, slots: 16 })
  disk.damage(:scratch(Scratch { surface: 1, first_track: 0, last_track }))
  var volume = Volume.format(disk, allowance)
  for n in 0..records { volume.write(record(n), contents_of(bytes, n)) }
  for n in 0..5 { volume.guard(record(n)) }
  volume
}

test "replacing a record on a scratched disk leaves the top folder its second copy" {
  var volume = scratched(last_track: 149, allowance: 0, records: 200, bytes: 14_000)
  volume.set_allowance(100)
  volume.rebalance()
  expect block_at(edit volume, "/").places.size == 2
  exposed = volume.exposed()

  volume.write(record(9), "x")
  expect block_at(edit volume, "/").places.size == 2 and volume.exposed() == exposed
}

test "a split on a full surface costs neither the blocks above it nor the earlier half a copy" {
  var volume = Volume.format(Disk(Geometry { surfaces: 2, tracks: 40, slots: 16 }), each(4, 20))
  for n in 0..7 { volume.write(long_name(n), "") }
  leave_free(edit volume, 1, 0)
  volume.write(long_name(7), "")
  expect volume.blocks()[..5].map(block => block.places.size) == [2, 2, 2, 2, 1]
}
