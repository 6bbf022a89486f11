import wornfs { BlockInfo, Disk, Geometry, Place, Volume }

pub const shape = Geometry { surfaces: 4, tracks: 32, slots: 16 }

pub fn new_volume(allowance: Size) -> Volume { Volume.format(Disk(shape), allowance) }

pub fn remount(edit volume: Volume) { volume = Volume.mount(volume.unmount()) }

// Checks the rules that always hold of the copies, and returns the blocks.
pub fn checked_blocks(edit volume: Volume) -> List<BlockInfo> {
  blocks = volume.blocks()
  expect blocks.sum(block => block.places.size - 1) <= volume.allowance()
  for block in blocks {
    places = block.places
    expect Set.of(places.map(place => place.surface)).size == places.size
    expect Set.of(places.map(place => place.track)).size == places.size
    expect volume.disk().read(places[0]) is some(bytes)
      and places.all(place => volume.disk().read(place) == bytes)
  }

  blocks
}

pub fn expect_balanced(blocks: [BlockInfo]) {
  ranked = blocks.sorted_by(block => (block.files, block.places.size))
  expect ranked.map(block => block.places.size).is_sorted()
}

// Returns the top block of a file or a folder.
pub fn block_at(edit volume: Volume, path: Str) -> BlockInfo {
  blocks = volume.blocks()
  copy blocks.first_where(block => block.path == path and block.role != :anchor)
    else panic("no {path}")
}

pub fn names_in(edit volume: Volume, path: Str) -> List<Text> {
  volume.list(path).map(entry => entry.name)
}

pub fn places_of(geometry: Geometry) -> List<Place> {
  var places = List<Place>()
  for surface in 0..geometry.surfaces {
    for track in 0..geometry.tracks {
      for slot in 0..geometry.slots { places.push(Place(surface, track, slot)) }
    }
  }

  places
}

// No two sectors of these contents are alike, so one in the wrong order shows.
pub fn contents_of(size: Size, seed: Int = 0) -> List<u8> {
  var bytes = List<u8>()
  for n in 0..size.ceil_div(8) {
    bytes.put_le64(u64(n + seed * 1_000_003) *% 0x9e37_79b9_7f4a_7c15)
  }

  bytes.truncate(size)
  bytes
}

// Only four of these fit in a block, so a few dozen make a folder three blocks deep.
pub fn long_name(n: Int) -> Text { n.zero_pad(3) + "x".repeat(200) }
