// Gives a file a whole new index, when it's guarded or unguarded, or a guarded one is replaced.
//
// Unlike in files.stet, the whole index is laid out, and its places are taken, before any of it is
// written. That's how a second copy is given whole or not at all.
import ./block { Block, Chunk, Kind, Link, ranges_per_block }
import ./copies { Copies, CopyCount }
import ./geometry { Geometry, sector_size }
import ./problem { Problem }
import ./ranges
import ./store { Store }
import ./tree { Tree }

// Some bytes of a file. They're lost if the block that listed their sectors is.
data Stretch { bytes: Size, is_lost: Bool = false }

// What a new index has to list, in order, and how many copies the old one's blocks had, top first.
data Index {
  stretches: List<Stretch> = [],
  chunks: List<Chunk> = [],
  copy_counts: List<CopyCount> = [],
}

// Writes the new contents of a guarded file, and returns the link to it. Only the blocks above the
// file may be open.
pub fn write_guarded(edit tree: Tree, contents: [u8], top_copies: CopyCount) -> Link fails Problem {
  claim if (old tree).is_paid_up() { tree.is_paid_up() }

  var index = Index { stretches: [Stretch { bytes: contents.size }], copy_counts: [top_copies] }
  for part in contents.chunks(sector_size) {
    index.chunks.push(tree.store.write_chunk(part))
    tree.store.check_room()
  }

  write_index(edit tree, index, is_guarded: true)
}

// Replaces the index of the file under an entry, and returns the link to the new one. The data
// stays where it is. Only the blocks above the file may be open.
pub fn set_guarded(edit tree: Tree, parent: Int, at: Int, is_guarded: Bool) -> Link fails Problem {
  claim if (old tree).is_paid_up() { tree.is_paid_up() }

  var index = release_index(edit tree, parent, at)
  for edit chunk in index.chunks { chunk = tree.store.drop_twin(chunk) }
  write_index(edit tree, index, is_guarded)
}

// Releases the blocks of a file's index, and returns what they listed.
fn release_index(edit tree: Tree, parent: Int, at: Int) -> Index fails Problem {
  claim if (old tree).is_paid_up() { tree.is_paid_up() }

  top = tree.open_even_if_lost(parent, at)
  var index = Index {}, unvisited: List<Int> = [top]
  while unvisited.pop() is some(id) {
    if tree.nodes[id].is_lost or tree.nodes[id].link.kind.has_chunks {
      node = tree.nodes[id]
      index.add(Stretch { bytes: node.link.amount, is_lost: node.is_lost })
      for n in 0..node.chunk_count() { index.chunks.push(node.chunk(n)) }
    } else {
      for child in reverse tree.nodes[id].block.entries() {
        unvisited.push(tree.open_even_if_lost(id, child))
      }
    }
  }

  for node in tree.nodes[top..] {
    if not node.is_lost { index.copy_counts.push(node.link.copies.size) }
  }

  tree.discard_from(top)
  index
}

// Adds a stretch, or joins it to the last one if that's of the same sort and ends with its sector.
fn Index.add(edit self, next: Stretch) {
  if edit @stretches.last() is some(last)
      and last.is_lost == next.is_lost
      and last.bytes % sector_size == 0 {
    last.bytes += next.bytes
  } else {
    @stretches.push(next)
  }
}

fn write_index(edit tree: Tree, take index: Index, is_guarded: Bool) -> Link fails Problem {
  claim if (old tree).is_paid_up() { tree.is_paid_up() }

  leaves = cut_to_blocks(index.stretches, Kind.of_chunks(is_guarded))
  blocks = leaves.count(leaf => not leaf.is_lost) + ranges.count(tree.store.geometry(), leaves.size)

  // The reserve has room to replace a guarded file's index, so unguarding may use it.
  if is_guarded { tree.store.check_room(more: max(blocks - 1, 0)) }
  for id in 1..tree.nodes.size { tree.hold_places(id) }

  var places = List<Copies>()
  for n in 0..blocks {
    places.push(tree.store.take_places(Copies(), index.copy_counts.get(n) else 1))
  }

  if is_guarded { give_second_copy(edit tree.store, edit index, edit places) }
  write_blocks(edit tree.store, leaves, index.chunks, places, is_guarded)
}

// Gives each sector of data a twin, and each block that has one place a second, or else does
// nothing. The allowance hasn't been charged for any of the blocks' places yet.
fn give_second_copy(edit store: Store, edit index: Index, edit places: [Copies]) fails Problem {
  claim store.credit() == (old store).credit()

  blocks_cost = places.sum(copies => max(copies.extras(), 1))
  if blocks_cost + index.chunks.size > store.allowance().left() { return }
  if index.stretches.any(stretch => stretch.is_lost) { return }
  if index.chunks.any(chunk => store.read_chunk(chunk) is none) { return }

  singles = index.chunks.map(chunk => chunk.copies.all()[0])
    + places.filter(copies => copies.size == 1).map(copies => copies.all()[0])
  seconds = store.take_twins(singles) else return
  for n, edit chunk in index.chunks { chunk = store.add_twin(chunk, seconds[n]) }

  var next = index.chunks.size
  for edit copies in places {
    if copies.size > 1 { continue }
    copies.add(seconds[next])
    next += 1
  }
}

// Returns a stretch for each link at the bottom of an index.
fn cut_to_blocks(stretches: [Stretch], kind: Kind) -> List<Stretch> {
  var leaves = List<Stretch>()
  for stretch in stretches {
    var left = stretch.bytes
    while not stretch.is_lost and left > kind.bytes_per_block() {
      leaves.push(Stretch { bytes: kind.bytes_per_block() })
      left -= kind.bytes_per_block()
    }

    leaves.push(Stretch { ..stretch, bytes: left })
  }

  leaves
}

// Writes an index from the bottom up, so the top block gets the first of `places`.
fn write_blocks(
  edit store: Store,
  leaves: [Stretch],
  chunks: [Chunk],
  take places: List<Copies>,
  is_guarded: Bool,
) -> Link fails Problem {
  claim store.credit() == (old store).credit()

  kind = Kind.of_chunks(is_guarded)
  var links = List<Link>(), start = 0
  for leaf in leaves {
    if leaf.is_lost {
      links.push(Link { kind, amount: leaf.bytes })
      continue
    }

    var block = Block(store.geometry())
    end = start + leaf.bytes.ceil_div(sector_size)
    for chunk in chunks[start..end] { block.push_chunk(kind, chunk) }
    copies = pay_for_last(edit store, edit places)
    links.push(store.write_block(kind, leaf.bytes, block, copies))
    start = end
  }

  ranges.write(edit store, Kind.of_ranges(is_guarded), links, (edit writing, _) => {
    pay_for_last(edit writing, edit places)
  })
}

// Removes the last block's places, and charges its extra copies to the allowance.
fn pay_for_last(edit store: Store, edit places: List<Copies>) -> Copies {
  copies = places.pop() else panic("the blocks were counted")
  store.spend(copies.extras())
  copies
}
