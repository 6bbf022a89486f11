import wornfs { Disk, Geometry, Volume }

pub const shape = Geometry { surfaces: 4, tracks: 32, slots: 16 }

pub fn new_volume(allowance: Size) -> Volume { Volume.format(Disk(shape), allowance) }

pub fn remount(edit volume: Volume) { volume = Volume.mount(volume.unmount()) }

pub fn names_in(edit volume: Volume, path: Str) -> List<Text> {
  volume.list(path).map(entry => entry.name)
}

// No two sectors of these contents are alike, so one in the wrong order shows.
pub fn contents_of(size: Size, seed: Int = 0) -> List<u8> {
  var bytes = List<u8>()
  for n in 0..size.ceil_div(8) {
    bytes.put_le64(u64(n + seed * 1_000_003) *% 0x9e37_79b9_7f4a_7c15)
  }

  bytes.truncate(size)
  bytes
}

// Only four of these fit in a block, so a few dozen make a folder three blocks deep.
pub fn long_name(n: Int) -> Text { n.zero_pad(3) + "x".repeat(200) }
