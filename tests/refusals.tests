// A call that's refused or only reads still repairs what it read, which means writing the blocks
// above again.
import random
import wornfs { Disk, Geometry, Place, Scratch, Volume }
import /core/anchor { find_newest }
import /core/store { Store }
import /core/survey
import /core/tree { Tree }
import ./helpers/volumes { block_at, contents_of, long_name, places_of }

// Counts each block's working copies, parents first. Unlike `blocks`, this sees them unrepaired.
fn working_copies(volume: Volume) -> List<Int> {
  var tree = Tree(Store(volume.disk(), find_newest(volume.disk()) else panic("it has a volume")))
  tree.run((edit open) => {
    survey.open_all(edit open)
    open.nodes.map(node => Int(node.working.size))
  })
}

fn scratch(edit volume: Volume, surface: Int, track: Int) {
  volume.damage(:scratch(Scratch { surface, first_track: track, last_track: track }))
}

// /a has a dead copy, and the top folder has no room to be written again with both of its own.
fn cornered() -> Volume {
  var volume = Volume.format(Disk(Geometry { surfaces: 2, tracks: 20, slots: 3 }), 3)
  volume.make_folder("/a")
  volume.write("/a/f", "")
  volume.rebalance()

  // Of its surface, only the track with the top folder's second copy is left.
  second = block_at(edit volume, "/").places[1]
  for track in 0..20 {
    if track != second.track { scratch(edit volume, second.surface, track) }
  }

  volume
}

test "a refused change doesn't cost the top folder a copy to repair a block under it" {
  var volume = cornered()
  before = working_copies(volume)
  expect before[1..3] == [2, 1]
  expect volume.write("/a/big", contents_of(100_000)) fails :full
  expect working_copies(volume) == before
}

test "listing or describing doesn't cost the top folder a copy to repair a block under it" {
  var volume = cornered()
  if each(true, false) {
    expect volume.list("/a").size == 1
  } else {
    expect volume.describe("/a/f").bytes == 0
  }

  expect working_copies(volume)[1] == 2 and volume.extra_copies() == 3
}

// Destroys one copy of some blocks, and most of the sectors that hold no block, on some surfaces.
fn wear_out(edit volume: Volume, edit rng: random.Rng) {
  geometry = volume.disk().geometry
  var spared = Set<Place>()
  for block in volume.blocks() {
    doomed = if block.places.size > 1 { rng.below(2 * block.places.size) } else { 1 }
    for n, place in block.places {
      if n == doomed { volume.damage(:dead_sector(place)) } else { spared.add(place) }
    }
  }

  one_in = List.filled_by(geometry.surfaces, _ => [1, 1, 10, 1000][rng.below(4)])
  for place in places_of(geometry) {
    if not spared.has(place) and rng.below(one_in[place.surface]) > 0 {
      volume.damage(:dead_sector(place))
    }
  }
}

fn worn_volume(edit rng: random.Rng) -> Volume {
  geometry = Geometry { surfaces: 2 + rng.below(3), tracks: 8 + rng.below(16), slots: 12 }
  var volume = Volume.format(Disk(geometry), rng.below(8 * geometry.surfaces))
  for path in ["/a", "/a/b"] { volume.make_folder(path) }
  for n in 0..4 { volume.write("/a/b/{long_name(n)}", "") }
  volume.rebalance()
  wear_out(edit volume, edit rng)
  volume
}

test "however worn the disk, a change that's refused costs no block a working copy" (seed: u32) {
  set_time_limit(120s)
  var rng = random.new(seed)
  volume = worn_volume(edit rng)
  geometry = volume.disk().geometry
  before = working_copies(volume)
  for call in 0..9 {
    var trial = copy volume
    match call {
      0 => trial.make_folder("/a/b")
      1 => trial.make_folder("/a/b/{long_name(4)}")
      2 => trial.write("/a/b/{long_name(0)}", contents_of(rng.below(geometry.sectors() * 1024)))
      3 => trial.remove("/a/b")
      4 => trial.move("/a", "/a/b/c")
      5 => trial.move("/a/b/{long_name(0)}", "/missing/c")
      6 => trial.guard("/a/b")
      7 => trial.guard("/a/b/{long_name(0)}")
      else => trial.rebalance()
    } catch _ {
      after = working_copies(trial)
      expect after.size == before.size
      for n, copies in before { expect after[n] >= copies }
    }
  }
}

test "however worn the disk, a call that only reads costs no block a working copy" (seed: u32) {
  set_time_limit(120s)
  var rng = random.new(seed)
  volume = worn_volume(edit rng)
  before = working_copies(volume)
  for call in 0..3 {
    var trial = copy volume
    match call {
      0 => expect trial.list("/a/b").size == 4
      1 => expect trial.describe("/a/b").files == 4
      else => expect trial.read("/a/b/{long_name(0)}").is_empty()
    }

    after = working_copies(trial)
    for n, copies in before { expect after[n] >= copies }
  }
}
