// The anchor is the block that a volume is found by, and writing a new one commits a change.
//
//   checksum of the rest (4), magic (8), generation (8), allowance (8), link to itself, link to the
//   top folder
//
// The amount in its link to itself is 1 if the volume has changed since it was last rebalanced.
// Older versions always wrote 0. repeats.stet explains what that's for.
import ./block { Link, checksum_of, decode_link, encode_link, link_size, spells_link }
import ./copies { Copies }
import ./disk { Disk }
import ./geometry { Geometry, Place, sector_size }
import ./space { anchor_places }

const magic = "wornfs 1"
const header_size = 28

pub data Anchor {
  generation: Size,
  allowance: Size,
  copies: Copies,
  root: Link,
  is_changed: Bool = false,
}

// This sector is how this anchor is stored.
pub spec fn spells_anchor(sector: [u8], geometry: Geometry, anchor: Anchor) -> Bool {
  size = link_size(geometry)
  itself = Link {
    kind: :names,
    amount: if anchor.is_changed { 1 } else { 0 },
    copies: anchor.copies,
  }

  sector.size == sector_size
    and sector.load_le32(0) == checksum_of(sector[4..])
    and sector[4..12] == magic.bytes
    and sector.load_le64(12) == anchor.generation
    and sector.load_le64(20) == anchor.allowance
    and spells_link(sector[header_size..header_size + size], itself)
    and spells_link(sector[header_size + size..header_size + 2 * size], anchor.root)
}

// This place is one of the anchor's copies, and is undamaged.
pub spec fn has_good_copy(disk: Disk, place: Place, anchor: Anchor) -> Bool {
  anchor.copies.all().has(place)
    and disk.sector(place) is some(sector)
    and spells_anchor(sector, disk.geometry, anchor)
}

pub spec fn Anchor.is_same_as(self, other: Anchor) -> Bool {
  @generation == other.generation
    and @allowance == other.allowance
    and @copies.all() == other.copies.all()
    and @root.is_same_as(other.root)
    and @is_changed == other.is_changed
}

pub fn Anchor.to_sector(self, geometry: Geometry) -> [u8; sector_size] {
  claim spells_anchor(result, geometry, self)

  var sector = [u8(0); sector_size]
  sector[4..12].copy_from(magic)
  sector.store_le64(12, u64(@generation))
  sector.store_le64(20, u64(@allowance))

  size = link_size(geometry)
  itself = Link { kind: :names, amount: if @is_changed { 1 } else { 0 }, copies: @copies }
  encode_link(itself, edit sector[header_size..header_size + size])
  encode_link(@root, edit sector[header_size + size..header_size + 2 * size])
  sector.store_le32(0, checksum_of(sector[4..]))
  sector
}

// Returns the anchor at a place, if there's an intact one that belongs there.
pub fn read_anchor(disk: Disk, place: Place) -> Anchor? {
  claim every stored: Anchor {
    if has_good_copy(disk, place, stored) { result is some(found) and found.is_same_as(stored) }
  }

  sector = try disk.read(place)
  if not sector[4..].starts_with(magic) or sector.load_le32(0) != checksum_of(sector[4..]) {
    return none
  }

  size = link_size(disk.geometry)
  itself = try decode_link(sector[header_size..header_size + size])
  if not itself.copies.all().has(place) { return none }

  Anchor {
    generation: try Size.of(try sector.le_i64(12)),
    allowance: try Size.of(try sector.le_i64(20)),
    copies: itself.copies,
    root: try decode_link(sector[header_size + size..header_size + 2 * size]),
    is_changed: itself.amount > 0,
  }
}

// Whether an anchor that was read from a disk could have been written to it.
pub fn Anchor.suits(self, geometry: Geometry) -> Bool {
  @allowance <= geometry.sectors()
    and @root.kind.is_folder
    and @copies.all().all(place => geometry.has(place))
}

// There's more than one generation on a disk only if the power failed during a commit.
pub fn find_newest(disk: Disk) -> Anchor? {
  // One good copy of an anchor is enough: what's found is never older, and is never nothing.
  claim every stored: Anchor {
    every place in anchor_places(disk.geometry) {
      if has_good_copy(disk, place, stored) {
        result is some(found) and found.generation >= stored.generation
      }
    }
  }

  // What's found is an intact anchor on the disk.
  claim result is none
    or any place in anchor_places(disk.geometry) { read_anchor(disk, place) == result }

  anchors = anchor_places(disk.geometry).filter_map(place => read_anchor(disk, place))
  copy try anchors.max_by(anchor => anchor.generation)
}
