// The anchor is the block that a volume is found by, and writing a new one commits a change.
//
//   checksum of the rest (4), magic (8), generation (8), allowance (8), link to itself, link to the
//   top folder
import ./block { Link, checksum_of, decode_link, encode_link, link_size }
import ./copies { Copies }
import ./disk { Disk }
import ./geometry { Geometry, Place, sector_size }
import ./space { anchor_places }

const magic = "wornfs 1"
const header_size = 28

pub data Anchor { generation: Size, allowance: Size, copies: Copies, root: Link }

pub fn Anchor.to_sector(self, geometry: Geometry) -> [u8; sector_size] {
  var sector = [u8(0); sector_size]
  sector[4..12].copy_from(magic)
  sector.store_le64(12, u64(@generation))
  sector.store_le64(20, u64(@allowance))

  size = link_size(geometry)
  itself = Link { kind: :names, amount: 0, copies: @copies }
  encode_link(itself, edit sector[header_size..header_size + size])
  encode_link(@root, edit sector[header_size + size..header_size + 2 * size])
  sector.store_le32(0, checksum_of(sector[4..]))
  sector
}

// Returns the anchor at a place, if there's an intact one that belongs there.
pub fn read_anchor(disk: Disk, place: Place) -> Anchor? {
  sector = try disk.read(place)
  if not sector[4..].starts_with(magic) or sector.load_le32(0) != checksum_of(sector[4..]) {
    return none
  }

  size = link_size(disk.geometry)
  itself = try decode_link(sector[header_size..header_size + size])
  if not itself.copies.all().has(place) { return none }

  Anchor {
    generation: try Size.of(try sector.le_i64(12)),
    allowance: try Size.of(try sector.le_i64(20)),
    copies: itself.copies,
    root: try decode_link(sector[header_size + size..header_size + 2 * size]),
  }
}

// Whether an anchor that was read from a disk could have been written to it.
pub fn Anchor.suits(self, geometry: Geometry) -> Bool {
  @allowance <= geometry.sectors()
    and @root.kind.is_folder
    and @copies.all().all(place => geometry.has(place))
}

// There's more than one generation on a disk only if the power failed during a commit.
pub fn find_newest(disk: Disk) -> Anchor? {
  anchors = anchor_places(disk.geometry).filter_map(place => read_anchor(disk, place))
  copy try anchors.max_by(anchor => anchor.generation)
}
