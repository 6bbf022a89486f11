// The copies that blocks keep through a change, where a surface has few free sectors or none.
import random
import wornfs { Disk, Geometry, Volume }
import ./helpers/crowded { crowded, record, scratched }
import ./helpers/power { cancel_power_cut, no_cut }
import ./helpers/volumes { block_at, contents_of, destroy_free, long_name, remount, stored_on }

test "replacing a record on a scratched disk leaves the top folder its second copy" {
  var volume = scratched(last_track: 149, allowance: 0, records: 200, bytes: 14_000)
  volume.set_allowance(100)
  volume.rebalance()
  expect block_at(edit volume, "/").places.size == 2
  exposed = volume.exposed()

  volume.write(record(9), "x")
  expect block_at(edit volume, "/").places.size == 2 and volume.exposed() == exposed
}

test "a split on a full surface costs neither the blocks above it nor the earlier half a copy" {
  var volume = Volume.format(Disk(Geometry { surfaces: 2, tracks: 40, slots: 16 }), each(4, 20))
  for n in 0..7 { volume.write(long_name(n), "") }
  destroy_free(edit volume, surface: 1, leaving: 0)
  volume.write(long_name(7), "")
  expect volume.blocks()[..5].map(block => block.places.size) == [2, 2, 2, 2, 1]
}

// The good copies of each block and sector of data that isn't a part of these files.
fn copies_beside(volume: Volume, paths: [Text]) -> List<Int> {
  stored_on(volume.disk()).filter(item => not paths.has(item.path)).map(item => item.good.size)
}

test "a change to one file costs no other block a copy, even in a power cut" (seed: u32) {
  set_time_limit(120s)
  var rng = random.new(seed), paths = List<Text>()
  var volume = crowded(edit rng, 2 + seed % 3, edit paths)
  volume.rebalance()
  for _ in 0..min(paths.size, 8) {
    path = paths[rng.below(paths.size)]
    (before, was) = (copies_beside(volume, [path]), volume.read(path))
    contents = contents_of(rng.below(2000), rng.below(999))
    volume.cut_power_after([rng.below(20), no_cut][rng.below(2)])
    match rng.below(4) {
      0 => volume.guard(path)
      1 => volume.unguard(path)
      else => volume.write(path, contents)
    } catch :full | :power_cut {}

    if not volume.disk().has_power() { remount(edit volume) }
    cancel_power_cut(edit volume)
    expect copies_beside(volume, [path]) == before
    expect [was, contents].has(volume.read(path))
  }
}
