// A walk over all of the bookkeeping, which works out from it what space is in use.
//
// It also checks that the blocks make sense together. Every other call relies on that, since from
// then on the checksums keep the blocks from changing unnoticed.
import ./block { Block, Link, first_entry }
import ./folders { is_name }
import ./geometry { Place, sector_size }
import ./problem { Problem }
import ./tree { Node, Tree, anchor_node }

pub type Role = anchor | folder | file

// A bookkeeping block, the file or folder that it's a part of, and where its copies are.
pub data BlockInfo { path: Text, role: Role, files: Size, places: List<Place> }

// The names that belong in one block of a folder, from `low` up to but not including `high`.
data Bounds { low: List<u8> = [], high: List<u8>? = none }

// Opens every block, level by level. Those that turn out to be lost are written off in the commit.
pub fn open_all(edit tree: Tree) fails Problem {
  proved require tree.is_just_opened()
  claim tree.is_paid_up()
  claim if succeeds { tree.is_surveyed() and tree.store.credit() == 0 }

  tree.store.restart_accounts()
  var bounds = Map<Int, Bounds>(), id = anchor_node
  while id < tree.nodes.size {
    invariant tree.store.credit() == 0 and tree.is_paid_up() and tree.is_surveyed()

    own_bounds = bounds.swap_remove(id) else Bounds {}
    if id != anchor_node and not is_sound(tree, tree.nodes[id], own_bounds) { fail Problem.corrupt }

    if tree.nodes[id].link.kind.has_chunks {
      for index in 0..tree.nodes[id].chunk_count() {
        chunk = tree.nodes[id].block.checked_chunk(tree.nodes[id].link.kind, index)
        tree.store.occupy_chunk(chunk else fail Problem.corrupt)
      }
    } else {
      for at in tree.nodes[id].block.entries() {
        invariant tree.store.credit() == 0 and tree.is_paid_up() and tree.is_surveyed()

        // A sector can only be occupied once, so the walk ends even if the links form a cycle.
        tree.store.occupy_block(tree.nodes[id].block.link(at))
        child = tree.open_even_if_lost(id, at)
        if tree.nodes[id].link.kind is :name_ranges {
          bounds[child] = own_bounds.under(tree.nodes[id].block, at)
        }
      }
    }

    id += 1
  }
}

// Describes the open blocks that aren't lost.
pub fn describe_blocks(tree: Tree) -> List<BlockInfo> {
  proved require tree.is_surveyed() and tree.store.credit() == 0

  // The copies that the blocks on the disk list are within the allowance.
  claim result.sum(block => block.places.size - 1) <= tree.store.anchor.allowance

  var blocks = List<BlockInfo>()
  for id, node in tree.nodes {
    invariant blocks.sum(block => block.places.size - 1)
      <= tree.nodes[..id].sum(done => done.link.copies.extras())

    if node.is_lost { continue }
    blocks.push(BlockInfo {
      path: tree.path_of(id),
      role: if id == anchor_node {
        :anchor
      } else if node.link.kind.is_folder {
        :folder
      } else {
        :file
      },
      files: node.link.files(),
      places: copy node.link.copies.all(),
    })
  }

  blocks
}

fn Bounds.under(self, ranges: Block, at: Int) -> Bounds {
  next = ranges.next(at)
  Bounds {
    low: if at == first_entry { copy @low } else { copy ranges.key(at) },
    high: if next < ranges.end() { some(copy ranges.key(next)) } else { copy @high },
  }
}

fn Bounds.has(self, name: [u8]) -> Bool {
  if @high is some(high) and not name.less(high) { return false }
  not name.less(@low)
}

fn is_sound(tree: Tree, node: Node, bounds: Bounds) -> Bool {
  Link { kind, amount, .. } = node.link
  block = node.block
  if amount > tree.store.geometry().sectors() * sector_size { return false }
  if node.is_lost { return true }
  if kind.has_chunks { return node.chunk_count() == amount.ceil_div(sector_size) }
  if not block.has_whole_entries() or (block.is_empty() and kind is not :names) { return false }

  var total = 0, previous: [u8]? = none
  for at in block.entries() {
    key = block.key(at)
    link = block.checked_link(at) else return false
    if previous is some(lower) and not lower.less(key) { return false }
    previous = key

    is_in_place = match kind {
      :names => key.utf8() is some(name) and is_name(name) and bounds.has(key)
      :name_ranges =>
        link.kind.is_folder and (at == first_entry or (bounds.has(key) and key != bounds.low))
      :chunks | :chunk_ranges | :guarded_chunks | :guarded_ranges =>
        not link.kind.is_folder and link.kind.is_guarded == kind.is_guarded
    }

    if not is_in_place { return false }
    total += if kind.is_folder { link.files() } else { link.amount }
  }

  total == amount
}
