import wornfs { Disk, Geometry, Volume }

pub const shape = Geometry { surfaces: 4, tracks: 32, slots: 16 }

pub fn new_volume(allowance: Size) -> Volume { Volume.format(Disk(shape), allowance) }

pub fn names_in(edit volume: Volume, path: Str) -> List<Text> {
  volume.list(path).map(entry => entry.name)
}

// Only four of these fit in a block, so a few dozen make a folder three blocks deep.
pub fn long_name(n: Int) -> Text { n.zero_pad(3) + "x".repeat(200) }
