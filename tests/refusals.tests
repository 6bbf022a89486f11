// A call that's refused still repairs what it read, which means writing the blocks above again.
import wornfs { Disk, Geometry, Scratch, Volume }
import /core/anchor { find_newest }
import /core/store { Store }
import /core/survey
import /core/tree { Tree }
import ./helpers { block_at, contents_of }

// Counts each block's working copies, parents first. Unlike `blocks`, this sees them unrepaired.
fn working_copies(volume: Volume) -> List<Int> {
  var tree = Tree(Store(volume.disk(), find_newest(volume.disk()) else panic("it has a volume")))
  tree.run((edit open) => {
    survey.open_all(edit open)
    open.nodes.map(node => Int(node.working.size))
  })
}

fn scratch(edit volume: Volume, surface: Int, track: Int) {
  volume.damage(:scratch(Scratch { surface, first_track: track, last_track: track }))
}

test "a refused change doesn't cost the top folder a copy to repair a block under it" {
  var volume = Volume.format(Disk(Geometry { surfaces: 2, tracks: 20, slots: 3 }), 3)
  volume.make_folder("/a")
  volume.write("/a/f", "")
  volume.rebalance()

  // Of its surface, only the track with the top folder's second copy is left.
  second = block_at(edit volume, "/").places[1]
  for track in 0..20 {
    if track != second.track { scratch(edit volume, second.surface, track) }
  }

  before = working_copies(volume)
  expect before[1..3] == [2, 1]
  expect volume.write("/a/big", contents_of(100_000)) fails :full
  expect working_copies(volume) == before
}
