// The guarded files' turn in a rebalancing, which decides afresh which of them have a second copy.
import ./copies { Copies }
import ./geometry { Place }
import ./lenders { Lenders, Loan }
import ./placement
import ./problem { Problem }
import ./tree { Tree, anchor_node }
import ./twins { Sector }

// A guarded file. `blocks` is its index, and the blocks above it that no other file depends on.
pub data Guarded { path: Text, bytes: Size, blocks: List<Int> }

// The places that were taken for the files that are to have a second copy. The allowance hasn't
// been charged for them yet.
pub data Grants {
  blocks: Map<Int, Place> = Map(),
  sectors: List<(Sector, Place)> = [],
  // How many twins there will be, with those that are kept.
  twins: Size = 0,
}

// Returns the guarded files in the order of their turns. `files` is each open block's importance.
pub fn queue(tree: Tree, files: [Size]) -> List<Guarded> {
  claim if tree.nodes.all(node => not node.link.kind.is_guarded) { result.is_empty() }

  var queued = List<Guarded>(), owners = Map<Int, Int>()
  for id, node in tree.nodes {
    if not node.link.kind.is_guarded { continue }
    if tree.nodes[node.parent].link.kind.is_folder {
      blocks = unshared_above(tree, files, id)
      queued.push(Guarded { path: tree.path_of(id), bytes: node.link.amount, blocks })
    }

    owner = owners.get(node.parent) else (queued.size - 1)
    owners[id] = owner
    queued[owner].blocks.push(id)
  }

  queued.sort_by(file => (file.bytes, file.path[..]))
  queued
}

// Finds places for each file's whole second copy, if it costs no more than is `left`, and otherwise
// takes its twins away. `firsts` is where each block's first copy is to go, unless it's lost.
pub fn take_turns(
  edit tree: Tree,
  edit lenders: Lenders,
  queued: [Guarded],
  firsts: [Place?],
  left: Size,
) -> Grants fails Problem {
  claim if (old tree).is_paid_up() { tree.is_paid_up() }

  var grants = Grants {}
  for file in queued {
    sectors = sectors_of(tree, file)
    cost = file.blocks.size + sectors.size
    is_granted = grants.blocks.size + grants.twins + cost <= left
      and grant(edit tree, edit lenders, edit grants, file, sectors, firsts)
    if not is_granted {
      for sector in sectors { twins.drop(edit tree, sector) }
    }
  }

  grants
}

// Returns false, and grants nothing, if some of the file is lost or there's no room.
fn grant(
  edit tree: Tree,
  edit lenders: Lenders,
  edit grants: Grants,
  file: Guarded,
  sectors: [Sector],
  firsts: [Place?],
) -> Bool fails Problem {
  claim if (old tree).is_paid_up() { tree.is_paid_up() }

  if file.blocks.any(id => firsts[id] is none) { return false }

  // A twin that's good stays where it is.
  var lacking = List<Sector>(), dead = 0
  for sector in sectors {
    chunk = tree.nodes[sector.node].chunk(sector.index)
    good = tree.store.mend_chunk(chunk)
    if good == 0 { return false }
    if good == 2 { continue }

    dead += chunk.copies.extras()
    twins.drop(edit tree, sector)
    lacking.push(sector)
  }

  var kept = List<(Int, Place)>(), moved = List<Int>(), singles = List<Place>()
  for id in file.blocks {
    first = firsts[id] else panic("none of them is lost")
    if own_second(tree, id, first, is_unchanged: lacking.is_empty()) is some(place) {
      kept.push((id, place))
    } else {
      moved.push(id)
      singles.push(first)
    }
  }

  for sector in lacking {
    singles.push(tree.nodes[sector.node].chunk(sector.index).copies.all()[0])
  }

  seconds = take_seconds(edit tree, edit lenders, singles) else return false
  for (id, place) in kept { grants.blocks[id] = place }
  for n, id in moved { grants.blocks[id] = seconds[n] }
  for n, sector in lacking { grants.sectors.push((sector, seconds[moved.size + n])) }
  grants.twins += sectors.size
  tree.store.note_replaced(dead)
  true
}

// Takes or borrows a place for a second copy of what's at each of `singles`. If there's no room for
// one of them, it keeps none.
fn take_seconds(edit tree: Tree, edit lenders: Lenders, singles: [Place]) -> List<Place>? {
  claim if (old tree).is_paid_up() { tree.is_paid_up() }

  var seconds = List<Place>(), loans = List<Loan>()
  for first in singles {
    if tree.store.zone_of(first) is :anchor {
      seconds.push(tree.store.take_anchor_place(Copies.of(first)) else break)
    } else if tree.store.take_twin(first) is some(place) {
      seconds.push(place)
    } else {
      loan = lenders.lend_index_copy(edit tree, Copies.of(first)) else break
      loans.push(loan)
      seconds.push(loan.place)
    }
  }

  if seconds.size == singles.size { return seconds }
  tree.store.give_back_now(seconds)
  lenders.take_back(edit tree, loans)
  none
}

// Returns one of a block's own places to stand in its plan beside `first`, if room may run short.
// So does a block of chunks that doesn't change and has two copies, since it needs no new room.
fn own_second(tree: Tree, id: Int, first: Place, is_unchanged: Bool) -> Place? {
  node = tree.nodes[id]
  stays = is_unchanged and node.link.kind.has_chunks and node.working.size >= 2
  if id == anchor_node or (tree.store.is_roomy() and not stays) { return none }
  placement.find_own(tree.store, node.own(), Copies.of(first))
}

fn unshared_above(tree: Tree, files: [Size], top: Int) -> List<Int> {
  var blocks = List<Int>(), id = top
  while id != anchor_node and files[tree.nodes[id].parent] == 1 {
    id = tree.nodes[id].parent
    blocks.push(id)
  }

  blocks
}

pub fn sectors_of(tree: Tree, file: Guarded) -> List<Sector> {
  var sectors = List<Sector>()
  for node in file.blocks {
    for index in 0..tree.nodes[node].chunk_count() { sectors.push(Sector { node, index }) }
  }

  sectors
}
