import ./copies { Copies }
import ./geometry { Geometry, Place }

const widest = Geometry { surfaces: 16, tracks: 16, slots: 4 }

fn link_to(amount: Size) -> Link {
  var copies = Copies()
  for n in 0..16 { copies.add(Place(n, 15 - n, 3)) }
  Link { kind: :names, amount, checksum: 0xdead_beef, copies }
}

fn keys_of(block: Block) -> List<Text> { block.entries().map(at => block.key(at).utf8_lossy()) }

test "entries stay in order, and survive being written" {
  var block = Block(widest)
  for i, name in ["pears", "apples", "plums", "figs"] { block.insert(name, link_to(i)) }
  block.remove(block.find("plums") else panic("it was added"))

  stored = Block.from_sector(widest, block.to_sector()) else panic("it was just made")
  expect stored.has_whole_entries() and keys_of(stored) == ["apples", "figs", "pears"]
  expect stored.find("figs") is some(at) and stored.link(at) == link_to(3)
  expect stored.find("plums") is none and stored.count_files() == 4
}

test "a name belongs under the last range that starts at or before it" {
  var block = Block(widest)
  for name in ["d", "m", "t"] { block.insert(name, link_to(0)) }
  expect ["a", "d", "l", "m", "s", "z"].map(name => block.key(block.range_of(name)).utf8_lossy())
    == ["d", "d", "d", "m", "m", "t"]
}

test "a block that overflows splits into two that fit" (sizes: [u8; 13]) {
  var block = Block(widest)
  for i, size in sizes {
    if block.fits() {
      block.insert(List.filled(max(size, 1), u8('a' + (i * 7) % 13)), link_to(1))
    }
  }

  keys = keys_of(block)
  later = block.split()
  expect block.fits() and later.fits() and not block.is_empty() and not later.is_empty()
  expect keys_of(block) + keys_of(later) == keys
}

test "a link whose copies share a track isn't read" {
  var bytes = List.filled(link_size(widest), u8(0))
  encode_link(link_to(1), edit bytes)
  bytes.store_le32(link_header_size + 4, Place(1, 15, 0).bits())
  expect decode_link(bytes) is none
}

test "a chunk whose twin shares its surface or its track isn't read" {
  var block = Block(widest)
  block.push_chunk(:guarded_chunks, Chunk { copies: Copies.of(Place(1, 2, 3)), checksum: 7 })
  block.bytes.store_le32(first_entry + 8, each(Place(1, 9, 3), Place(0, 2, 3)).bits())
  expect block.checked_chunk(:guarded_chunks, 0) is none
}
