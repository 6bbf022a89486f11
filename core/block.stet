// The format of a bookkeeping block. Blocks are searched and edited as bytes, without being
// decoded.
//
//   block:  end of the contents (2), entries or chunks, zeros to the end of the sector
//   entry:  size of the key (1), key, link
//   link:   kind (1), number of copies (1), amount (8), checksum (4), places (4 each)
//   chunk:  place (4), checksum (4), and in a guarded file, its twin's place or its own again (4)
//
// Numbers are little-endian. A link always has room for as many places as the disk allows, so
// adding a copy never makes its parent outgrow its sector.
import crc
import ./copies { Copies }
import ./geometry { Geometry, Place, max_surfaces, sector_size }

pub const max_name_size = 255
pub const first_entry = 2

const link_header_size = 14

// A folder is a B-tree, and a file is a tree of its parts. A block's kind is kept in its link, as
// its position here.
pub table Kind   | is_folder: Bool | has_chunks: Bool | is_guarded: Bool {
  // A folder's entries, in order of their names.
  names          | true            | false            | false
  // Links to more of the same folder. Each key is the lowest name that belongs under its link,
  // except that the first link takes every name below the second key.
  name_ranges    | true            | false            | false
  // The places and checksums of a file's data.
  chunks         | false           | true             | false
  // Links to more of the same file, in order.
  chunk_ranges   | false           | false            | false
  // The same two for a guarded file. Its chunks always have room for a twin, so that a rebalancing
  // can give or take its second copy without changing the shape of its index.
  guarded_chunks | false           | true             | true
  guarded_ranges | false           | false            | true
}

pub fn Kind.of_chunks(is_guarded: Bool) -> Kind {
  if is_guarded { :guarded_chunks } else { :chunks }
}

pub fn Kind.of_ranges(is_guarded: Bool) -> Kind {
  if is_guarded { :guarded_ranges } else { :chunk_ranges }
}

// How many bytes of a file one block of chunks can index.
pub fn Kind.bytes_per_block(self) -> Size {
  (sector_size - first_entry) / @chunk_size() * sector_size
}

fn Kind.chunk_size(self) -> Size {
  if @is_guarded { 12 } else { 8 }
}

// How a block is reached. `amount` is the number of files under a folder's block, or of bytes under
// a file's. A link with no copies is to a block that's known to be lost.
pub data Link { kind: Kind, amount: Size, checksum: u32 = 0, copies: Copies = Copies() }

// A block's importance, which is the number of files that are reached through it.
pub fn Link.files(self) -> Size {
  if @copies.is_empty() { 0 } else if @kind.is_folder { @amount } else { 1 }
}

// One sector of a file's data. In a guarded file it may have a second copy, which is its twin.
pub data Chunk { copies: Copies, checksum: u32 } where 1 <= copies.size <= 2

pub fn checksum_of(sector: [u8]) -> u32 { crc.crc32c(0, sector) }

// A block may be larger than a sector while it's being edited. An entry is named by its offset.
pub type Block { link_size: Size, bytes: List<u8> }
  claim @link_size <= link_header_size + 4 * max_surfaces

pub fn Block.new(geometry: Geometry) -> Block {
  Block { link_size: link_size(geometry), bytes: [0, 0] }
}

pub fn Block.from_sector(geometry: Geometry, sector: [u8]) -> Block? {
  require sector.size == sector_size

  end = Int(sector.load_le16(0))
  if not first_entry <= end <= sector_size { return none }
  Block { link_size: link_size(geometry), bytes: copy sector[..end] }
}

pub fn Block.to_sector(self) -> [u8; sector_size] {
  require @fits()

  var sector = [u8(0); sector_size]
  sector[..@end()].copy_from(@bytes)
  sector.store_le16(0, u16(@end()))
  sector
}

pub fn Block.end(self) -> Size { @bytes.size }

pub fn Block.is_empty(self) -> Bool { @end() == first_entry }

pub fn Block.fits(self) -> Bool { @end() <= sector_size }

// Whether the contents are a whole number of entries. The calls below rely on that.
pub fn Block.has_whole_entries(self) -> Bool {
  var at = first_entry
  while at < @end() { at = @next(at) }
  at == @end()
}

pub fn Block.next(self, at: Int) -> Int {
  claim result > at

  @link_start(at) + @link_size
}

// The offset of each entry, in order.
pub fn Block.entries(self) -> List<Int> {
  var offsets = List<Int>(), at = first_entry
  while at < @end() {
    offsets.push(at)
    at = @next(at)
  }

  offsets
}

pub fn Block.key(self, at: Int) -> [u8] { @bytes[at + 1..@link_start(at)] }

// Returns none if the bytes aren't a link, which only happens on a forged disk.
pub fn Block.checked_link(self, at: Int) -> Link? {
  decode_link(@bytes[@link_start(at)..@next(at)])
}

pub fn Block.link(self, at: Int) -> Link {
  @checked_link(at) else panic("mounting checks every link")
}

pub fn Block.set_link(edit self, at: Int, link: Link) {
  claim @checked_link(at) is some(stored) and stored.is_same_as(link)

  (start, end) = (@link_start(at), @next(at))
  encode_link(link, edit @bytes[start..end])
}

// Returns the offset of the first entry whose key isn't below `key`, or else the end.
pub fn Block.lower_bound(self, key: [u8]) -> Int {
  var at = first_entry
  while at < @end() and @key(at).less(key) { at = @next(at) }
  at
}

pub fn Block.find(self, key: [u8]) -> Int? {
  at = @lower_bound(key)
  if at < @end() and @key(at) == key { at } else { none }
}

// In a block of name ranges, returns the entry that a name belongs under.
pub fn Block.range_of(self, name: [u8]) -> Int {
  var at = first_entry, next = @next(first_entry)
  while next < @end() and not name.less(@key(next)) { (at, next) = (next, @next(next)) }
  at
}

// Adds an entry in its place in the order. Its key has to be new.
pub fn Block.insert(edit self, key: [u8], link: Link) {
  require key.size <= max_name_size

  at = @lower_bound(key)
  (size, end) = (1 + key.size + @link_size, @end())
  @bytes.grow_by(size, 0)
  @bytes.copy_items(at, at + size, end - at)
  @bytes[at] = u8(key.size)
  @bytes[at + 1..at + 1 + key.size].copy_from(key)
  @set_link(at, link)
}

pub fn Block.remove(edit self, at: Int) { @bytes.remove_range(at, @next(at)) }

// Moves the later half of the entries to a new block. An entry is under a third of a sector, so if
// this block is too large by one entry, both halves fit.
pub fn Block.split(edit self) -> Block {
  require not @fits()

  // Each half has at least two entries, so a folder that only grows has no more blocks than names.
  claim @next(first_entry) < @end() and result.next(first_entry) < result.end()

  var at = first_entry
  while at < @end() / 2 and @next(@next(at)) < @end() { at = @next(at) }

  var later = Block { link_size: @link_size, bytes: [0, 0] }
  later.bytes.extend(@bytes[at..])
  @bytes.truncate(at)
  later
}

// The number of files under the entries of a folder's block.
pub fn Block.count_files(self) -> Size { @entries().sum(at => @link(at).files()) }

pub fn Block.chunk_count(self, kind: Kind) -> Size { (@end() - first_entry) / kind.chunk_size() }

// Returns none if a twin shares a surface or a track, which only happens on a forged disk.
pub fn Block.checked_chunk(self, kind: Kind, index: Int) -> Chunk? {
  at = first_entry + index * kind.chunk_size()
  place = Place.from_bits(@bytes.load_le32(at))
  twin = if kind.is_guarded { Place.from_bits(@bytes.load_le32(at + 8)) } else { place }
  var copies = Copies.of(place)
  if twin != place and not copies.try_add(twin) { return none }
  Chunk { copies, checksum: @bytes.load_le32(at + 4) }
}

pub fn Block.set_chunk(edit self, kind: Kind, index: Int, chunk: Chunk) {
  require kind.is_guarded or chunk.copies.size == 1

  // A chunk reads back with each of its copies.
  claim @checked_chunk(kind, index) is some(stored)
    and stored.checksum == chunk.checksum
    and stored.copies.all() == chunk.copies.all()

  at = first_entry + index * kind.chunk_size()
  places = chunk.copies.all()
  @bytes.store_le32(at, places[0].bits())
  @bytes.store_le32(at + 4, chunk.checksum)
  if kind.is_guarded { @bytes.store_le32(at + 8, places[places.size - 1].bits()) }
}

pub fn Block.push_chunk(edit self, kind: Kind, chunk: Chunk) {
  @bytes.grow_by(kind.chunk_size(), 0)
  @set_chunk(kind, @chunk_count(kind) - 1, chunk)
}

// How many links fit in a block of chunk ranges, whose keys are one byte each.
pub fn ranges_per_block(geometry: Geometry) -> Int {
  (sector_size - first_entry) / (2 + link_size(geometry))
}

pub fn link_size(geometry: Geometry) -> Size { link_header_size + 4 * geometry.most_copies() }

// These bytes are how this link is stored.
pub spec fn spells_link(bytes: [u8], link: Link) -> Bool {
  bytes.size >= link_header_size + 4 * link.copies.size
    and bytes[0] == Int(link.kind)
    and bytes[1] == link.copies.size
    and bytes.load_le64(2) == link.amount
    and bytes.load_le32(10) == link.checksum
    and every i, place in link.copies.all() {
      bytes.load_le32(link_header_size + 4 * i) == place.bits()
    }
}

// Unlike `==`, this ignores what's left in the unused part of a list of copies.
pub spec fn Link.is_same_as(self, other: Link) -> Bool {
  @kind == other.kind
    and @amount == other.amount
    and @checksum == other.checksum
    and @copies.all() == other.copies.all()
}

pub fn encode_link(link: Link, edit out: [u8]) {
  claim spells_link(out, link)

  out.fill(0)
  out[0] = u8(Int(link.kind))
  out[1] = u8(link.copies.size)
  out.store_le64(2, u64(link.amount))
  out.store_le32(10, link.checksum)
  for i, place in link.copies.all() { out.store_le32(link_header_size + 4 * i, place.bits()) }
}

pub fn decode_link(bytes: [u8]) -> Link? {
  // A link reads back with every one of its copies.
  claim every stored: Link {
    if spells_link(bytes, stored) { result is some(found) and found.is_same_as(stored) }
  }

  var link = Link {
    kind: try Kind.all.get(try bytes.get(0)),
    amount: try Size.of(try bytes.le_i64(2)),
    checksum: try bytes.le32(10),
  }

  for i in 0..try bytes.get(1) {
    invariant link.copies.size == i
    invariant every n, earlier in link.copies.all() {
      bytes.le32(link_header_size + 4 * n) is some(bits) and earlier == Place.from_bits(bits)
    }

    place = Place.from_bits(try bytes.le32(link_header_size + 4 * i))
    if not link.copies.try_add(place) { return none }
  }

  link
}

fn Block.link_start(self, at: Int) -> Int { at + 1 + @bytes[at] }
