// Draws disks that are worn before they're formatted, and checks the room that a volume keeps
// there.
import random
import wornfs { Disk, Geometry, Scratch, Volume }
import /core/space { anchor_places }
import ./volumes { places_of }

// The disk is healthy, or has a scratch, a band of dead tracks, specks or a dead surface.
pub fn secondhand_disk(edit rng: random.Rng, surfaces: Int, most_slots: Int = 11) -> Disk {
  geometry = Geometry { surfaces, tracks: 24 + rng.below(24), slots: most_slots - 5 + rng.below(6) }
  var disk = Disk(geometry)
  first_track = rng.below(geometry.tracks)
  last_track = min(first_track + rng.below(geometry.tracks / 3), geometry.tracks - 1)
  surface = rng.below(surfaces)
  match rng.below(6) {
    0..=1 => disk.damage(:scratch(Scratch { surface, first_track, last_track }))
    2 => for track in first_track..=last_track { disk.damage(:dead_track(track)) }
    3 => for place in places_of(geometry) {
      if rng.below(20) == 0 { disk.damage(:dead_sector(place)) }
    }
    4 if surfaces > 2 => disk.damage(:dead_surface(surface))
    else => {}
  }

  disk
}

// Checks, from the disk itself, that the room which NOTES.md says is kept is on sectors that work.
// No file may be damaged.
pub fn expect_working_reserve(original: Volume) {
  var volume = copy original  // Looking at the blocks mustn't teach the original anything.
  geometry = volume.disk().geometry
  for_anchors = Set.of(anchor_places(geometry))
  working = places_of(geometry).count(place => {
    not for_anchors.has(place) and volume.disk().read(place) is not none
  })

  blocks = volume.blocks()
  files = Set.of(blocks.filter(block => block.role is :file).map(block => block.path)).keys()
  used = blocks[1..].sum(block => block.places.size)
    + files.sum(path => volume.describe(path).bytes.ceil_div(1024))
  kept = blocks.count(block => block.role is :folder) + 2 * volume.allowance()
  expect working - used >= kept - volume.extra_copies()
}
