// The copies whose sectors a rebalancing lends to what matters more, where none is free.
//
// A block that finds no place for its second copy costs every less important one its own, and every
// guarded file its turn. So it's better that the least of those goes without.
import ./allowance { Share }
import ./copies { Copies }
import ./geometry { Place }
import ./tree { Tree, anchor_node }
import ./turn { Guarded, sectors_of }
import ./twins { Sector }

// The place of one of an open block's extra copies.
pub data Loan { node: Int, place: Place }

// A block that has extra copies, and how many files are reached through it.
data Holder { block: Int, files: Size }

// There are three kinds of lender, and in each list the first to lend is last.
pub type Lenders {
  // Each surface's extra copies of unguarded files' blocks of chunks.
  index_copies: Map<u8, List<Loan>> = Map(),
  // The guarded files' data, in the order of their turns.
  sectors: List<Sector> = [],
  // The other blocks, in the order of their turns for a second copy.
  holders: List<Holder> = [],
}

// Nothing lends while every surface has room. `files` is each open block's importance.
pub fn Lenders.new(tree: Tree, files: [Size], queued: [Guarded]) -> Lenders {
  if tree.store.is_roomy() { return Lenders {} }

  Lenders {
    index_copies: list_index_copies(tree),
    sectors: queued.flat_map(file => sectors_of(tree, file)),
    holders: list_holders(tree, files),
  }
}

// Once the guarded files have had their turn, their twins are settled. The blocks are listed again,
// since room may only now be short.
pub fn Lenders.end_turns(edit self, tree: Tree, files: [Size]) {
  @sectors.clear()
  @holders = if tree.store.is_roomy() { [] } else { list_holders(tree, files) }
}

// Lends a sector for a block's next copy. This is the order in which the lenders are tried.
pub fn Lenders.lend_to_block(edit self, edit tree: Tree, share: Share) -> Place? {
  claim tree.has_same_plans(old tree)
  claim if (old tree).is_paid_up() { tree.is_paid_up() }

  // The anchor can't use other blocks' sectors.
  if share.block == anchor_node or not share.outranks_one_file() { return none }
  if @lend_index_copy(edit tree, share.copies) is some(loan) { return loan.place }

  // The rest only give way to a second copy, since a block without one holds others back.
  if share.copies.size > 1 { return none }
  @lend_twin(edit tree, share.copies) else @lend_holders_copy(edit tree, share)
}

// Lends a sector that's apart from `copies`. This is the only kind that a guarded file can borrow.
pub fn Lenders.lend_index_copy(edit self, edit tree: Tree, copies: Copies) -> Loan? {
  claim tree.has_same_plans(old tree) and tree.store.allowance() == (old tree).store.allowance()

  for surface in @index_copies.keys() {
    if copies.has_surface(surface) { continue }
    at = @index_copies[surface].find_last_where(loan => copies.is_apart(loan.place)) else continue
    loan = @index_copies[surface].remove(at)
    tree.lend(loan.node, loan.place)
    return loan
  }

  none
}

// Undoes loans of index copies, once the store has been given their sectors back.
pub fn Lenders.take_back(edit self, edit tree: Tree, loans: [Loan]) {
  for loan in reverse loans {
    tree.take_back(loan.node, loan.place)
    @index_copies[loan.place.surface].push(loan)
  }
}

// A sector of data only lends its twin if its other copy is good.
fn Lenders.lend_twin(edit self, edit tree: Tree, copies: Copies) -> Place? {
  claim if (old tree).is_paid_up() { tree.is_paid_up() }

  while @sectors.pop() is some(sector) {
    chunk = tree.nodes[sector.node].chunk(sector.index)
    [_, twin] = chunk.copies.all() else continue
    if copies.is_apart(twin) and tree.store.count_good(chunk) == 2 {
      twins.drop(edit tree, sector)
      tree.store.reuse(twin)
      return twin
    }
  }

  none
}

// A block only lends while its own turn is still to come, and keeps a copy for itself.
fn Lenders.lend_holders_copy(edit self, edit tree: Tree, share: Share) -> Place? {
  claim tree.has_same_plans(old tree) and tree.store.allowance() == (old tree).store.allowance()

  while @holders.last() is some(last) and last.comes_after(share) {
    own = tree.nodes[last.block].own()
    if own.size > 1 and own.all().last_where(place => share.copies.is_apart(place)) is some(place) {
      tree.lend(last.block, place)
      return place
    }

    @holders.pop()
  }

  none
}

fn list_index_copies(tree: Tree) -> Map<u8, List<Loan>> {
  var loans = Map<u8, List<Loan>>()
  for id, node in tree.nodes {
    if node.link.kind is not :chunks or node.is_lost { continue }
    for place in node.working.all()[1..] {
      loans.get_or_insert(place.surface, []).push(Loan { node: id, place })
    }
  }

  loans
}

fn list_holders(tree: Tree, files: [Size]) -> List<Holder> {
  var holders = List<Holder>()
  for block, node in tree.nodes {
    if node.link.kind is not :chunks and node.working.size > 1 {
      holders.push(Holder { block, files: files[block] })
    }
  }

  holders.sort_by_int(holder => -holder.files)
  holders
}

fn Holder.comes_after(self, share: Share) -> Bool {
  (-@files, @block) > (-share.files, share.block)
}
