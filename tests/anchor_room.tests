// The anchor's copies, when damage leaves few of the sectors that are kept for it.
import wornfs { Disk, Geometry, Scratch, Volume }
import ./helpers { contents_of, remount }

test "a scratch that spares one of a surface's tracks for anchors costs no copies" {
  (surfaces, extra_copies) = each((2, 15), (4, 23))
  (first_track, last_track) = each((10, 190), (12, 187))
  scratch = Scratch { surface: each(0..surfaces), first_track, last_track }
  is_secondhand = each(false, true)

  var disk = Disk(Geometry { surfaces, tracks: 200, slots: 16 })
  if is_secondhand { disk.damage(:scratch(scratch)) }
  var volume = Volume.format(disk, 100)
  files = [("/ledger", contents_of(10_000)), ("/note", contents_of(100))]
  for (path, contents) in files { volume.write(path, contents) }
  for (path, _) in files { volume.guard(path) }
  volume.rebalance()
  volume.damage(:scratch(scratch))
  volume.rebalance()
  expect volume.extra_copies() == extra_copies and volume.exposed().is_empty()

  for place in volume.blocks()[0].places {
    var worn = copy volume
    worn.damage(:dead_sector(place))
    remount(edit worn)
    for (path, contents) in files { expect worn.read(path) == contents }
  }
}
