// Compares what a rebalancing would leave with what the last one did.
//
// Where room is short, a plan depends on where the copies already are. So planning again may come
// out differently, even with nothing changed, and it's only worth having if it's no worse.
import ./tree { Node, Tree }

// `is_safe` is for each open block: it lists a guarded file's data, and that data, the block and
// those above it all have two copies.
pub data Standing { extra_copies: Size, is_safe: List<Bool> }

// Returns the standing of a surveyed tree, by its blocks' plans if they have any.
pub fn standing(tree: Tree) -> Standing {
  var is_copied = tree.nodes.map(node => node.extras_paid() > 0)
  for id, node in tree.nodes {
    if not is_copied[node.parent] { is_copied[id] = false }
  }

  Standing {
    extra_copies: tree.store.allowance().spent,
    is_safe: List.filled_by(is_copied.size, id => is_copied[id] and has_twins(tree.nodes[id])),
  }
}

pub fn Standing.is_worse_than(self, other: Standing) -> Bool {
  if @extra_copies < other.extra_copies { return true }
  for id, was_safe in other.is_safe {
    if was_safe and not @is_safe[id] { return true }
  }

  false
}

// Whether the blocks' links leave none with fewer copies than one that fewer files depend on.
pub fn are_links_balanced(nodes: [Node], files: [Size]) -> Bool {
  ranked = List.filled_by(nodes.size, id => (files[id], nodes[id].link.copies.size)).sorted()
  ranked.map(((_, copies)) => copies).is_sorted()
}

fn has_twins(node: Node) -> Bool {
  if node.link.kind is not :guarded_chunks { return false }
  for index in 0..node.chunk_count() {
    if node.chunk(index).copies.size < 2 { return false }
  }

  true
}
