// Checking and repairing the two copies of a guarded file's data.
import ./geometry { Place }
import ./problem { Problem }
import ./tree { Tree }

// A sector of data, by its position in an open block of chunks.
pub data Sector { node: Int, index: Int }

// Returns how many good copies a sector has, once a garbled one is mended. A dead one is noted, and
// is replaced with the call's other repairs.
pub fn check(edit tree: Tree, sector: Sector) -> Size fails Problem {
  claim if (old tree).is_paid_up() { tree.is_paid_up() }

  chunk = tree.nodes[sector.node].chunk(sector.index)
  good = tree.store.mend_chunk(chunk)
  if 0 < good < chunk.copies.size { tree.half_dead.push(sector) }
  good
}

// Replaces the dead copies that were noted. One that there's no room for is given up.
pub fn replace_dead(edit tree: Tree) fails Problem {
  claim if (old tree).is_paid_up() { tree.is_paid_up() }

  if tree.half_dead.is_empty() { return }
  sectors = replace(edit tree.half_dead, [])
  for sector in sectors { drop(edit tree, sector) }

  hold_blocks_places(edit tree)
  for sector in sectors {
    first = tree.nodes[sector.node].chunk(sector.index).copies.all()[0]
    add(edit tree, sector, tree.store.take_twin(first) else continue)
    tree.store.note_replaced(1)
  }
}

// Gives a sector that has one copy a twin, at a place that was taken for it.
pub fn add(edit tree: Tree, sector: Sector, place: Place) fails Problem {
  claim if (old tree).is_paid_up() { tree.is_paid_up() }

  chunk = tree.store.add_twin(tree.nodes[sector.node].chunk(sector.index), place)
  tree.set_chunk(sector.node, sector.index, chunk)
}

// Leaves a sector with one copy, which is good if either was.
pub fn drop(edit tree: Tree, sector: Sector) {
  claim if (old tree).is_paid_up() { tree.is_paid_up() }

  chunk = tree.nodes[sector.node].chunk(sector.index)
  if chunk.copies.size > 1 {
    tree.set_chunk(sector.node, sector.index, tree.store.drop_twin(chunk))
  }
}

// Takes the places of every block that's going to be written, so that data can't take their room.
fn hold_blocks_places(edit tree: Tree) fails Problem {
  claim if (old tree).is_paid_up() { tree.is_paid_up() }

  var will_change = tree.nodes.map(node => node.is_edited)
  for id, node in reverse tree.nodes {
    if will_change[id] or node.needs_writing() { will_change[node.parent] = true }
  }

  for id in 1..tree.nodes.size {
    if will_change[id] {
      tree.hold_places(id)
    } else if tree.nodes[id].needs_writing() and not tree.nodes[id].is_lost {
      // It isn't rewritten, so only its dead copies need places.
      (working, had) = (tree.nodes[id].working, tree.nodes[id].link.copies.size)
      tree.cut_down(id, tree.store.take_places(working, had))
    }
  }
}
