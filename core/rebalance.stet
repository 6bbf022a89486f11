// Shares the allowance out afresh, by each block's importance as it is now.
//
// Every copy's sector is taken before anything is written, in order of its worth. So what's planned
// is exactly what's committed, and if the disk runs short, it's the least useful copies that go
// without.
import ./allowance { Share, share_out }
import ./copies { Copies }
import ./geometry { Place }
import ./problem { Problem }
import ./survey
import ./tree { Tree, anchor_node }

pub fn rebalance(edit tree: Tree) fails Problem {
  survey.open_all(edit tree)

  var shares = List<Share>()
  for id, files in importance(tree) {
    var copies = Copies()
    if tree.nodes[id].is_lost {
      tree.nodes[id].planned = copies
    } else {
      copies.add(next_place(edit tree, id, copies) else fail Problem.full)
      shares.push(Share { block: id, files, copies })
    }
  }

  tree.store.refund(tree.store.allowance().spent)
  limit = tree.store.allowance().limit
  spent = share_out(edit shares, limit, share => next_place(edit tree, share.block, share.copies))
  tree.store.spend(spent)
  for share in shares { tree.nodes[share.block].planned = share.copies }
}

// Each open block's files, less those under the lost blocks that are about to be written off.
fn importance(tree: Tree) -> List<Size> {
  var files = tree.nodes.map(node => if node.is_lost { 0 } else { node.link.files() })
  for id in reverse 1..tree.nodes.size {
    node = tree.nodes[id]
    if tree.nodes[node.parent].link.kind.is_folder {
      files[node.parent] -= node.link.files() - files[id]
    }
  }

  files
}

// A block of chunks never changes, so it keeps the copies that it has. Any other block changes if a
// child's copies do, which isn't known yet, so it's given new places in case it needs them.
fn next_place(edit tree: Tree, id: Int, copies: Copies) -> Place? {
  if tree.nodes[id].link.kind is :chunks
      and tree.nodes[id].working.all().get(copies.size) is some(kept) {
    return kept
  }

  tree.store.take_place(copies, is_anchor: id == anchor_node)
}
