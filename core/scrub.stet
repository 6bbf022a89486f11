// Finding what damage has cost, and carrying on without it.
import ./problem { Problem }
import ./survey
import ./tree { Node, Tree }
import ./twins { Sector }

pub type LossKind =
  // Nothing in the folder can be reached.
  | folder
  // A range of the folder's names can't be reached. The others can, but the folder can't be listed.
  | part_of_folder
  // Some or all of the file can't be read.
  | file

pub data Loss { path: Text, kind: LossKind }

// Reads every block and every sector of data, and returns each path that has lost something, once.
pub fn find_losses(edit tree: Tree) -> List<Loss> fails Problem {
  proved require tree.is_just_opened()
  claim tree.is_paid_up()

  survey.open_all(edit tree)

  var losses = Set<Loss>()
  for id in 0..tree.nodes.size {
    if tree.nodes[id].is_lost or check_data(edit tree, id) == 0 {
      losses.add(Loss { path: tree.path_of(id), kind: loss_kind(tree, tree.nodes[id]) })
    }
  }

  losses.keys().sorted_by(loss => loss.path[..])
}

// Returns the guarded files that depend on a block or a sector with fewer than two good copies, in
// order of their paths.
pub fn find_exposed(edit tree: Tree) -> List<Text> fails Problem {
  proved require tree.is_just_opened()
  claim tree.is_paid_up()

  // A repair that cost a copy would make the answer wrong.
  tree.mark_repairs_only()
  survey.open_all(edit tree)

  // A block is weak if it, or one above it, has fewer than two good copies.
  var is_weak = tree.nodes.map(node => node.working.size < 2), paths = Set<Text>()
  for id in 1..tree.nodes.size {
    if is_weak[tree.nodes[id].parent] { is_weak[id] = true }
    if tree.nodes[id].link.kind.is_guarded and (is_weak[id] or check_data(edit tree, id) < 2) {
      paths.add(tree.path_of(id))
    }
  }

  paths.keys().sorted()
}

// Replaces each lost block of a folder with an empty one.
pub fn forget_lost_names(edit tree: Tree) fails Problem {
  proved require tree.is_just_opened()
  claim tree.is_paid_up()

  survey.open_all(edit tree)
  for edit node in tree.nodes {
    if node.is_lost and node.link.kind.is_folder {
      node.is_edited = true
      node.files_added = -node.link.amount
    }
  }
}

// Checks all the data that a block lists, and returns the fewest good copies that any sector has.
// That's two if it lists none.
fn check_data(edit tree: Tree, node: Int) -> Size fails Problem {
  claim if (old tree).is_paid_up() { tree.is_paid_up() }

  var fewest: Size = 2
  for index in 0..tree.nodes[node].chunk_count() {
    fewest = min(fewest, twins.check(edit tree, Sector { node, index }))
  }

  fewest
}

fn loss_kind(tree: Tree, node: Node) -> LossKind {
  if not node.link.kind.is_folder { return :file }
  if tree.nodes[node.parent].link.kind is :names { :folder } else { :part_of_folder }
}
