// The shape of a disk, and the addresses of its sectors. The limits are those of ATA's
// cylinder-head-sector addresses.

pub const sector_size = 1024
pub const max_surfaces = 16

pub type SurfaceCount = Int where 1 <= it <= max_surfaces
pub type TrackCount = Int where 1 <= it <= 65_536
pub type SlotCount = Int where 1 <= it <= 255

// Each surface has `tracks` tracks, and each track has `slots` sectors.
pub data Geometry { surfaces: SurfaceCount, tracks: TrackCount, slots: SlotCount }

// The address of a sector. A track's number stands for the same radius on every surface.
pub data Place { track: u16, surface: u8, slot: u8 }

pub fn Place.new(surface: Int, track: Int, slot: Int) -> Place {
  Place { surface: u8(surface), track: u16(track), slot: u8(slot) }
}

Place is Shown {
  fn text(self) -> Text { "surface {@surface} track {@track} slot {@slot}" }
}

// A place as it's stored in a block. Any 32 bits are a place, though it may be off the disk.
pub fn Place.bits(self) -> u32 {
  claim Place.from_bits(result) == self

  (u32(@track) << 16) | (u32(@surface) << 8) | u32(@slot)
}

pub fn Place.from_bits(bits: u32) -> Place {
  Place { track: u16(bits >> 16), surface: u8.wrap(bits >> 8), slot: u8.wrap(bits) }
}

pub fn Geometry.has(self, place: Place) -> Bool {
  place.surface < @surfaces and place.track < @tracks and place.slot < @slots
}

pub fn Geometry.sectors(self) -> Size { @surfaces * @tracks * @slots }

// The most copies that a block can have, if each needs a surface and a track of its own.
pub fn Geometry.most_copies(self) -> SurfaceCount { min(@surfaces, @tracks) }
