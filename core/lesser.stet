// The copies whose sectors a rebalancing gives to what matters more, where none is free.
//
// A block that finds no place for its second copy costs every less important one its own, and every
// guarded file its turn. So it's better that the least of those goes without.
import ./allowance { Share }
import ./geometry { Place }
import ./store { Store }
import ./tree { Node, Tree, anchor_node }
import ./twins { Sector }

// Offers the extra copies of unguarded files' blocks of chunks, which are the first to go.
pub fn offer_index_copies(edit store: Store, nodes: [Node]) {
  claim store.credit() == (old store).credit() and store.extras() == (old store).extras()
  claim store.allowance() == (old store).allowance() and store.anchor == old store.anchor

  if store.is_roomy() { return }
  for node in nodes {
    if node.link.kind is :chunks and not node.is_lost {
      for place in node.working.all()[1..] { store.offer(place) }
    }
  }
}

// Takes a twin's sector for a block's second copy, from the last of `sectors` that has one to
// spare.
pub fn take_from_data(edit tree: Tree, edit sectors: List<Sector>, share: Share) -> Place? {
  claim if (old tree).is_paid_up() { tree.is_paid_up() }

  while holds_others_back(share) and sectors.pop() is some(sector) {
    chunk = tree.nodes[sector.node].chunk(sector.index)
    [_, twin] = chunk.copies.all() else continue
    if share.copies.is_apart(twin) and tree.store.count_good(chunk) == 2 {
      twins.drop(edit tree, sector)
      tree.store.reuse(twin)
      return twin
    }
  }

  none
}

// The same from the last of `holders`, so long as its own turn is still to come.
pub fn take_from_block(edit store: Store, edit holders: List<Share>, share: Share) -> Place? {
  claim store.credit() == (old store).credit() and store.extras() == (old store).extras()
  claim store.allowance() == (old store).allowance() and store.anchor == old store.anchor

  while holds_others_back(share) and holders.last() is some(last) and comes_after(last, share) {
    left = store.not_reused(last.copies)
    if left.size > 1 and left.all().last_where(own => share.copies.is_apart(own)) is some(place) {
      store.reuse(place)
      return place
    }

    holders.pop()
  }

  none
}

// Returns the blocks that have extra copies and weren't offered, in the order of their turns for a
// second.
pub fn blocks(tree: Tree, files: [Size]) -> List<Share> {
  var holders = List<Share>()
  if tree.store.is_roomy() { return holders }
  for block, node in tree.nodes {
    if node.link.kind is not :chunks and node.working.size > 1 {
      holders.push(Share { block, files: files[block], copies: node.working })
    }
  }

  holders.sort_by_int(holder => -holder.files)
  holders
}

// Whether a block that several files depend on is asking for its second copy. The anchor can't use
// other blocks' sectors.
fn holds_others_back(share: Share) -> Bool {
  share.files > 1 and share.copies.size == 1 and share.block != anchor_node
}

fn comes_after(a: Share, b: Share) -> Bool { (-a.files, a.block) > (-b.files, b.block) }
