// Finds copies for the halves of a block that splits, when the allowance can't pay for them all.
//
// The halves and the blocks above them share out what they have between them. As in a rebalancing,
// every sector is taken before anything is written, so no block gives up a copy that a half then
// has no room for.
import ./allowance { Bid, settle_bids }
import ./copies { Copies }
import ./geometry { Place }
import ./placement
import ./problem { Problem }
import ./tree { Node, Tree, anchor_node }

// The places that were taken for the halves, which the allowance hasn't been charged for yet. The
// block's own plan is for its new top if it's a folder's top block, and else for the earlier half.
pub data Halves { earlier: Copies? = none, later: Copies? = none }

// Plans the copies of the last open block and those above it, if it has outgrown its sector and the
// allowance can't give both halves as many as it has. Otherwise nothing is planned.
pub fn plan(edit tree: Tree) -> Halves fails Problem {
  claim if succeeds and (old tree).is_paid_up() { tree.is_paid_up() }
  claim tree.nodes.size == (old tree).nodes.size

  last = tree.nodes.size - 1
  if tree.nodes[last].block.fits() { return Halves {} }

  is_top = tree.is_folder_top(tree.nodes[last])
  new_blocks = if is_top { 2 } else { 1 }
  if new_blocks * tree.nodes[last].extras_paid() <= tree.store.allowance().left() {
    return Halves {}
  }

  refund_emptied(edit tree)
  path = path_to(tree.nodes, last)
  var bids = bids_along(tree.nodes, path, is_top)
  for at, edit bid in bids {
    bid.copies.add(place_for_bid(edit tree, path.get(at), Copies()) else fail Problem.full)
  }

  limit = tree.store.allowance().left() + path.sum(id => tree.nodes[id].extras_paid())
  settle_bids(edit bids, limit, (at, copies) => place_for_bid(edit tree, path.get(at), copies))
  for at, id in path { tree.cut_down(id, bids[at].copies) }
  Halves {
    earlier: if is_top { bids[path.size].copies } else { none },
    later: bids[bids.size - 1].copies,
  }
}

// A move's source is written after its target, so the blocks that it empties still have their part
// of the allowance.
fn refund_emptied(edit tree: Tree) {
  claim if (old tree).is_paid_up() { tree.is_paid_up() }
  claim tree.nodes.size == (old tree).nodes.size

  var emptied_children = List.filled(tree.nodes.size, 0)
  for id in reverse 1..tree.nodes.size {
    node = tree.nodes[id]
    if not tree.is_folder_top(node) and node.block.entries().size == emptied_children[id] {
      emptied_children[node.parent] += 1
      tree.cut_down(id, Copies())
    }
  }
}

// Returns the nodes from the anchor down to one.
fn path_to(nodes: [Node], id: Int) -> List<Int> {
  var path: List<Int> = [id]
  while path[path.size - 1] != anchor_node { path.push(nodes[path[path.size - 1]].parent) }
  path.reverse()
  path
}

// Returns a bid for each block on the path to one that splits, and then for each new half. So in a
// tie, the block that's nearer the top keeps its copy.
fn bids_along(nodes: [Node], path: [Int], is_top: Bool) -> List<Bid> {
  // No block above has been recounted yet, for this path or for a move's other one.
  var added = nodes.map(node => node.files_added)
  for id in reverse 1..nodes.size { added[nodes[id].parent] += added[id] }
  var bids = path.map(id => Bid {
    files: nodes[id].link.amount + added[id],
    most: nodes[id].extras_paid() + 1,
  })

  whole = bids[bids.size - 1]
  if not is_top { bids.pop() }
  var earlier = copy nodes[path[path.size - 1]].block
  later = earlier.split()
  for half in [earlier, later] { bids.push(Bid { ..whole, files: half.count_files() }) }
  bids
}

// `node` is none for a new half. If a block under a node has split in the same change, the node
// already has places.
fn place_for_bid(edit tree: Tree, node: Int?, copies: Copies) -> Place? {
  id = node else return tree.store.take_place(copies)
  if tree.nodes[id].planned is some(planned) and planned.all().get(copies.size) is some(kept) {
    return kept
  }

  placement.take_for_plan(edit tree, id, copies)
}
