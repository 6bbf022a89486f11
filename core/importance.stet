// A block's importance is the number of files that are reached through it.
import ./tree { Node }

// Returns each open block's. The links' own counts won't do, since they include what's under blocks
// that were just found lost.
pub fn importance(nodes: [Node]) -> List<Size> {
  claim counts_files(nodes, result, from: 0)

  var files: List<Size> =
    nodes.map(node => if node.is_lost or node.link.kind.is_folder { 0 } else { 1 })
  for id in reverse 1..nodes.size {
    invariant counts_files(nodes, files, from: id)

    parent = nodes[id].parent
    if parent >= id or nodes[parent].is_lost {
      panic("a block is opened from a parent that was read")
    }

    if nodes[parent].link.kind.is_folder { files[parent] += files[id] }
  }

  files
}

// `files` says how many files are reached through each block. That's none for a lost block, one for
// a part of a file, and for a part of a folder, the total of the blocks that it links to. Children
// before the node `from` aren't counted yet.
pub spec fn counts_files(nodes: [Node], files: [Size], from: Int) -> Bool {
  files.size == nodes.size and every id, node in nodes {
    files[id]
      == if node.is_lost {
        0
      } else if node.link.kind.is_folder {
        total_under(nodes, files, id, max(from, id + 1))
      } else {
        1
      }
  }
}

// The files of those children of `parent` that are at `from` or later.
spec fn total_under(nodes: [Node], files: [Size], parent: Int, from: Int) -> Int {
  decreases nodes.size - from

  if not 0 <= from < min(nodes.size, files.size) { return 0 }
  total_under(nodes, files, parent, from + 1)
    + if nodes[from].parent == parent { files[from] } else { 0 }
}
