// Keeps a rebalancing that repeats the last one from being a setback.
//
// Where room is short, a plan depends on where the copies already are. So planning again may come
// out worse, with fewer extra copies or with a safe file exposed. Such a plan is dropped, and the
// volume is left as it is, if all of these hold:
// 1. Nothing has changed since the last rebalancing. The anchor's `is_changed` says so, even across
//    a mount: a rebalancing's commit clears it, and every other commit sets it.
// 2. No block has a dead copy, and none has just been found lost.
// 3. No twin is damaged beyond mending in place.
// 4. The blocks are balanced. An older version's anchor never tells of a change, so this is all
//    that there is to go by on its disks.
//
// The first two are known before planning. The others take longer, so they wait for a worse plan.
import ./block { Block }
import ./replicas
import ./tree { Node, Tree }

// `is_safe` is for each open block: it lists a guarded file's data, and that data, the block and
// those above it all have two copies.
pub data Standing { extra_copies: Size, is_safe: List<Bool> }

// Returns how a tree that was just surveyed stands, unless it has changed or a block is damaged.
pub fn standing_if_repeat(tree: Tree) -> Standing? {
  if tree.store.anchor.is_changed or tree.nodes.any(node => node.needs_writing()) { return none }
  standing(tree)
}

// Whether the tree's plans should be dropped. `files` is each open block's importance.
pub fn is_setback(tree: Tree, before: Standing, files: [Size]) -> Bool {
  standing(tree).is_worse_than(before)
    and not tree.nodes.any(node => had_damaged_twin(tree, node))
    and are_links_balanced(tree.nodes, files)
}

// Returns the standing of a surveyed tree, by its blocks' plans if they have any.
fn standing(tree: Tree) -> Standing {
  var is_copied = tree.nodes.map(node => node.extras_paid() > 0)
  for id, node in tree.nodes {
    if not is_copied[node.parent] { is_copied[id] = false }
  }

  Standing {
    extra_copies: tree.store.allowance().spent,
    is_safe: List.filled_by(is_copied.size, id => is_copied[id] and has_twins(tree.nodes[id])),
  }
}

fn Standing.is_worse_than(self, other: Standing) -> Bool {
  if @extra_copies < other.extra_copies { return true }
  for id, was_safe in other.is_safe {
    if was_safe and not @is_safe[id] { return true }
  }

  false
}

// Whether the blocks' links leave none with fewer copies than one that fewer files depend on.
fn are_links_balanced(nodes: [Node], files: [Size]) -> Bool {
  ranked = List.filled_by(nodes.size, id => (files[id], nodes[id].link.copies.size)).sorted()
  ranked.map(((_, copies)) => copies).is_sorted()
}

fn has_twins(node: Node) -> Bool {
  if node.link.kind is not :guarded_chunks { return false }
  for index in 0..node.chunk_count() {
    if node.chunk(index).copies.size < 2 { return false }
  }

  true
}

// A plan always gives up or replaces a damaged twin, so it has edited the block that lists it. The
// block as it was is still on the disk.
fn had_damaged_twin(tree: Tree, node: Node) -> Bool {
  if node.link.kind is not :guarded_chunks or not node.is_edited { return false }
  sector = replicas.read_any(tree.store.disk, node.link.copies.all(), node.link.checksum)
    else panic("the block was just read")
  was = Block.from_sector(tree.store.geometry(), sector) else panic("the block was just read")
  for index in 0..node.chunk_count() {
    chunk = was.checked_chunk(node.link.kind, index) else panic("mounting checks every chunk")
    if chunk.copies.size == 2 and tree.store.count_good(chunk) < 2 { return true }
  }

  false
}
