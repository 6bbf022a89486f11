import wornfs { BlockInfo, Disk, Geometry, Place, Volume }
import /core/anchor { find_newest }
import /core/block { Block, Link }
import /core/replicas { read_any }
import /core/space { anchor_places }

pub const shape = Geometry { surfaces: 4, tracks: 32, slots: 16 }
pub const large_shape = Geometry { surfaces: 4, tracks: 200, slots: 16 }

pub fn new_volume(allowance: Size) -> Volume { Volume.format(Disk(shape), allowance) }

pub fn remounted(take volume: Volume) -> Volume { Volume.mount(volume.unmount()) }

pub fn remount(edit volume: Volume) { volume = remounted(volume) }

// Checks the rules that always hold of the copies, and returns the blocks.
pub fn checked_blocks(edit volume: Volume) -> List<BlockInfo> {
  blocks = volume.blocks()
  expect blocks.sum(block => block.places.size - 1) <= volume.allowance()
  for block in blocks {
    places = block.places
    expect Set.of(places.map(place => place.surface)).size == places.size
    expect Set.of(places.map(place => place.track)).size == places.size
    expect volume.disk().read(places[0]) is some(bytes)
      and places.all(place => volume.disk().read(place) == bytes)
  }

  blocks
}

pub fn expect_balanced(blocks: [BlockInfo]) {
  ranked = blocks.sorted_by(block => (block.files, block.places.size))
  expect ranked.map(block => block.places.size).is_sorted()
}

// Returns the top block of a file or a folder.
pub fn block_at(edit volume: Volume, path: Str) -> BlockInfo {
  blocks = volume.blocks()
  copy blocks.first_where(block => block.path == path and block.role != :anchor)
    else panic("no {path}")
}

// A block or a sector of data, as the disk lists it, and those of its copies that are good.
pub data Stored {
  path: Text,
  is_data: Bool = false,
  places: List<Place>,
  good: List<Place>,
  // The position of the block that lists it.
  parent: Int = 0,
}

// Reads all that can be reached from the anchor, which comes first and has an empty path, as the
// top folder does. Unlike a volume's own calls, this repairs nothing.
pub fn stored_on(disk: Disk) -> List<Stored> {
  anchor = find_newest(disk) else panic("it has a volume")
  places = copy anchor.copies.all()
  good = places.filter(place => disk.read(place) == anchor.to_sector(disk.geometry)[..])
  var found: List<Stored> = [Stored { path: "", places, good }]
  add_stored(disk, anchor.root, "", 0, edit found)
  found
}

fn add_stored(disk: Disk, link: Link, path: Str, parent: Int, edit found: List<Stored>) {
  id = found.size
  found.push(Stored { ..stored_at(disk, path, link.copies.all(), link.checksum), parent })
  sector = read_any(disk, link.copies.all(), link.checksum) else return
  block = Block.from_sector(disk.geometry, sector) else panic("it's a good copy")
  if link.kind.has_chunks {
    for index in 0..block.chunk_count(link.kind) {
      chunk = block.checked_chunk(link.kind, index) else panic("its copies are apart")
      found.push(Stored {
        ..stored_at(disk, path, chunk.copies.all(), chunk.checksum),
        is_data: true,
        parent: id,
      })
    }
  } else {
    for at in block.entries() {
      name = if link.kind is :names { "/{block.key(at).utf8_lossy()}" } else { "" }
      add_stored(disk, block.link(at), "{path}{name}", id, edit found)
    }
  }
}

fn stored_at(disk: Disk, path: Str, places: [Place], checksum: u32) -> Stored {
  good = places.filter(place => read_any(disk, [place], checksum) is not none)
  Stored { path, places, good }
}

// The places of each sector of a file's data.
pub fn data_places(volume: Volume, path: Str) -> List<List<Place>> {
  stored_on(volume.disk())
    .filter(item => item.is_data and item.path == path)
    .map(item => item.places)
}

// How many sectors of a file's data have a second copy.
pub fn twins_of(volume: Volume, path: Str) -> Size {
  data_places(volume, path).count(places => places.size == 2)
}

// Destroys the free sectors of a surface but for the last few, and those that are kept for anchors.
pub fn destroy_free(edit volume: Volume, surface: Int, leaving: Size) {
  geometry = volume.disk().geometry
  used = stored_on(volume.disk()).flat_map(item => copy item.places)
  spared = Set.of(used + anchor_places(geometry))
  free = places_of(geometry).filter(place => place.surface == surface and not spared.has(place))
  for place in free[..free.size - leaving] { volume.damage(:dead_sector(place)) }
}

pub fn names_in(edit volume: Volume, path: Str) -> List<Text> {
  volume.list(path).map(entry => entry.name)
}

pub fn places_of(geometry: Geometry) -> List<Place> {
  var places = List<Place>()
  for surface in 0..geometry.surfaces {
    for track in 0..geometry.tracks {
      for slot in 0..geometry.slots { places.push(Place(surface, track, slot)) }
    }
  }

  places
}

// No two sectors of these contents are alike, so one in the wrong order shows.
pub fn contents_of(size: Size, seed: Int = 0) -> List<u8> {
  var bytes = List<u8>()
  for n in 0..size.ceil_div(8) {
    bytes.put_le64(u64(n + seed * 1_000_003) *% 0x9e37_79b9_7f4a_7c15)
  }

  bytes.truncate(size)
  bytes
}

// Only four of these fit in a block, so a few dozen make a folder three blocks deep.
pub fn long_name(n: Int) -> Text { n.zero_pad(3) + "x".repeat(200) }
