// A file's data, and the blocks that index it. reindex.stet writes an index where guarding is
// involved.
import ./block { Block, Kind, Link, ranges_per_block }
import ./copies { Copies, CopyCount }
import ./geometry { Geometry, sector_size }
import ./problem { Problem }
import ./ranges
import ./store { Store }
import ./tree { Tree }
import ./twins { Sector }

const bytes_per_block = Kind.chunks.bytes_per_block()

// Writes an unguarded file's data and its index, and returns the link to it. Only the top block of
// the index gets `top_copies`, and only that block may use the reserve, which the folders above it
// will need.
pub fn write(edit store: Store, contents: [u8], top_copies: CopyCount) -> Link fails Problem {
  claim store.credit() == (old store).credit()

  if contents.size <= bytes_per_block { return write_chunks(edit store, contents, top_copies) }

  var links = List<Link>()
  for part in contents.chunks(bytes_per_block) { links.push(write_chunks(edit store, part, 1)) }
  ranges.write(edit store, :chunk_ranges, links, (edit writing, is_top) => {
    writing.check_room()
    writing.take_paid_places(if is_top { top_copies } else { 1 })
  })
}

// Returns the bytes of an open file from `from` up to `to`, opening only the blocks that hold them.
pub fn read(edit tree: Tree, top: Int, from: Size, to: Size) -> List<u8> fails Problem {
  require from <= to <= tree.nodes[top].link.amount
  claim if (old tree).is_paid_up() { tree.is_paid_up() }

  var contents = List<u8>()
  contents.reserve_exact(to - from)

  // Each is a node, and the position in the file of its first byte.
  var unvisited: List<(Int, Int)> = [(top, 0)]
  while unvisited.pop() is some((id, start)) {
    end = start + tree.nodes[id].link.amount
    if tree.nodes[id].link.kind.has_chunks {
      wanted = (max(from, start) - start, min(to, end) - start)
      read_chunks(edit tree, id, wanted.0, wanted.1, edit contents)
      continue
    }

    var child_end = end
    for at in reverse tree.nodes[id].block.entries() {
      child_start = child_end - tree.nodes[id].block.link(at).amount
      if child_start < to and from < child_end {
        unvisited.push((tree.open_new(id, at), child_start))
      }

      child_end = child_start
    }
  }

  contents
}

// Releases the file under an entry. What's under a lost block is left for the next survey to find.
pub fn release(edit tree: Tree, parent: Int, at: Int) fails Problem {
  claim if (old tree).is_paid_up() { tree.is_paid_up() }

  top = tree.open_even_if_lost(parent, at)
  var id = top
  while id < tree.nodes.size {
    if tree.nodes[id].link.kind.has_chunks {
      for index in 0..tree.nodes[id].chunk_count() {
        tree.store.release_chunk(tree.nodes[id].chunk(index))
      }
    } else {
      for child in tree.nodes[id].block.entries() { _ = tree.open_even_if_lost(id, child) }
    }

    id += 1
  }

  tree.discard_from(top)
}

fn write_chunks(edit store: Store, contents: [u8], copies: CopyCount) -> Link fails Problem {
  var block = Block(store.geometry())
  for part in contents.chunks(sector_size) {
    block.push_chunk(:chunks, store.write_chunk(part))
    store.check_room()
  }

  store.write_block(:chunks, contents.size, block, store.take_paid_places(copies))
}

fn read_chunks(edit tree: Tree, node: Int, from: Int, to: Int, edit out: List<u8>) fails Problem {
  claim if (old tree).is_paid_up() { tree.is_paid_up() }

  if from == to { return }
  for index in from / sector_size..to.ceil_div(sector_size) {
    chunk = tree.nodes[node].chunk(index)
    if chunk.copies.size > 1 { _ = twins.check(edit tree, Sector { node, index }) }
    sector = tree.store.read_chunk(chunk) else fail Problem.damaged_data
    start = index * sector_size
    out.extend(sector[max(from - start, 0)..min(to - start, sector_size)])
  }
}
