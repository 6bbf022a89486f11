// Paths, and the calls that look up and change the names in folders.
import ./block { Block, Link, first_entry, max_name_size }
import ./files
import ./geometry { sector_size }
import ./problem { Problem }
import ./reindex
import ./tree { Tree, anchor_node }

pub data Entry {
  name: Text,
  is_folder: Bool,
  // How many files are reached through it, which is 1 for a file.
  files: Size,
  // A file's size. It's 0 for a folder.
  bytes: Size,
  // Whether it's a file whose contents should be kept twice. That doesn't say that they are.
  is_guarded: Bool = false,
}

// Where a name is or would go: its block of names, and its offset there if it exists.
pub data Spot { node: Int, at: Int? }

// Returns the names along a path, starting with the top folder's, which is empty.
pub fn names_of(path: Str) -> List<Str> fails Problem {
  var names: List<Str> = [""]
  for name in path.split('/') {
    if name.is_empty() { continue }
    if not is_name(name) { fail Problem.bad_path }
    names.push(name)
  }

  names
}

pub fn is_name(name: Str) -> Bool {
  1 <= name.size <= max_name_size and name != "." and name != ".." and not name.has('/')
}

// Opens the blocks on the way to a path's last name, but not the block that the name links to.
pub fn locate(edit tree: Tree, names: [Str]) -> Spot fails Problem {
  claim if (old tree).is_paid_up() { tree.is_paid_up() }

  var spot = Spot { node: anchor_node, at: tree.nodes[anchor_node].block.find(names[0]) }
  for name in names[1..] {
    var node = open_folder(edit tree, spot)
    while tree.nodes[node].link.kind is :name_ranges {
      node = tree.open(node, tree.nodes[node].block.range_of(name))
    }

    spot = Spot { node, at: tree.nodes[node].block.find(name) }
  }

  spot
}

pub fn make_folder(edit tree: Tree, names: [Str]) fails Problem {
  claim if (old tree).is_paid_up() { tree.is_paid_up() }

  spot = locate(edit tree, names)
  if spot.at is not none { fail Problem.exists }
  tree.insert(spot.node, names[names.size - 1], write_empty_folder(edit tree))
}

pub fn make_root(edit tree: Tree) fails Problem {
  claim if (old tree).is_paid_up() { tree.is_paid_up() }

  tree.relink(anchor_node, first_entry, write_empty_folder(edit tree))
}

pub fn list(edit tree: Tree, names: [Str]) -> List<Entry> fails Problem {
  claim if (old tree).is_paid_up() { tree.is_paid_up() }

  tree.mark_repairs_only()
  top = open_folder(edit tree, locate(edit tree, names))
  var entries = List<Entry>(), unvisited: List<Int> = [top]
  while unvisited.pop() is some(node) {
    offsets = tree.nodes[node].block.entries()
    if tree.nodes[node].link.kind is :names {
      for at in offsets { entries.push(entry_at(tree.nodes[node].block, at)) }
    } else {
      for at in reverse offsets { unvisited.push(tree.open_new(node, at)) }
    }
  }

  entries
}

pub fn describe(edit tree: Tree, names: [Str]) -> Entry fails Problem {
  claim if (old tree).is_paid_up() { tree.is_paid_up() }

  tree.mark_repairs_only()
  spot = locate(edit tree, names)
  entry_at(tree.nodes[spot.node].block, spot.at else fail Problem.missing)
}

pub fn remove(edit tree: Tree, names: [Str]) fails Problem {
  claim if (old tree).is_paid_up() { tree.is_paid_up() }

  if names.size == 1 { fail Problem.is_root }
  spot = locate(edit tree, names)
  at = spot.at else fail Problem.missing
  if tree.nodes[spot.node].block.link(at).kind.is_folder {
    top = tree.open_new(spot.node, at)
    if not tree.nodes[top].block.is_empty() { fail Problem.not_empty }
    tree.discard_from(top)
  } else {
    files.release(edit tree, spot.node, at)
  }

  tree.remove(spot.node, at)
}

// Moves only the link, which carries its own count, so nothing under it is opened.
pub fn move(edit tree: Tree, from: [Str], to: [Str]) fails Problem {
  claim if (old tree).is_paid_up() { tree.is_paid_up() }

  source = locate(edit tree, from)
  at = source.at else fail Problem.missing
  if to == from { return }

  target = locate(edit tree, to)
  if to.starts_with(from) { fail Problem.inside_itself }
  if target.at is not none { fail Problem.exists }
  link = tree.remove(source.node, at)
  tree.insert(target.node, to[to.size - 1], link)
}

pub fn write_file(edit tree: Tree, names: [Str], contents: [u8]) fails Problem {
  claim if (old tree).is_paid_up() { tree.is_paid_up() }

  spot = locate(edit tree, names)
  replaced = spot.at.map(at => tree.nodes[spot.node].block.link(at))
  if replaced is some(link) and link.kind.is_folder { fail Problem.not_a_file }

  // What plainly can't fit is refused before any of it is written.
  if contents.size.ceil_div(sector_size) > tree.store.room() { fail Problem.full }

  if spot.at is some(at) {
    files.release(edit tree, spot.node, at)
    tree.remove(spot.node, at)
  }

  top_copies = replaced?.copies.size else 1
  link = if replaced is some(was) and was.kind.is_guarded {
    reindex.write_guarded(edit tree, contents, top_copies)
  } else {
    files.write(edit tree.store, contents, top_copies)
  }

  tree.insert(spot.node, names[names.size - 1], link)
}

// Returns up to `size` bytes from `offset` on, and fewer if the file ends first.
pub fn read_file(edit tree: Tree, names: [Str], offset: Size, size: Size) -> List<u8>
    fails Problem {
  claim if (old tree).is_paid_up() { tree.is_paid_up() }

  tree.mark_repairs_only()
  (parent, at) = locate_file(edit tree, names)
  end = tree.nodes[parent].block.link(at).amount
  files.read(edit tree, tree.open_new(parent, at), min(offset, end), min(offset + size, end))
}

pub fn set_guarded(edit tree: Tree, names: [Str], is_guarded: Bool) fails Problem {
  claim if (old tree).is_paid_up() { tree.is_paid_up() }

  (parent, at) = locate_file(edit tree, names)
  if tree.nodes[parent].block.link(at).kind.is_guarded == is_guarded {
    tree.mark_repairs_only()
  } else {
    tree.relink(parent, at, reindex.set_guarded(edit tree, parent, at, is_guarded))
  }
}

// Returns the block of names that a file is in, and its offset there.
fn locate_file(edit tree: Tree, names: [Str]) -> (Int, Int) fails Problem {
  spot = locate(edit tree, names)
  at = spot.at else fail Problem.missing
  if tree.nodes[spot.node].block.link(at).kind.is_folder { fail Problem.not_a_file }
  (spot.node, at)
}

fn write_empty_folder(edit tree: Tree) -> Link fails Problem {
  copies = tree.store.take_paid_places(1)
  tree.store.write_block(:names, 0, Block(tree.store.geometry()), copies)
}

fn open_folder(edit tree: Tree, spot: Spot) -> Int fails Problem {
  at = spot.at else fail Problem.missing
  if not tree.nodes[spot.node].block.link(at).kind.is_folder { fail Problem.not_a_folder }
  tree.open(spot.node, at)
}

fn entry_at(block: Block, at: Int) -> Entry {
  link = block.link(at)
  Entry {
    name: block.key(at).utf8() else panic("mounting checks every name"),
    is_folder: link.kind.is_folder,
    files: link.files(),
    bytes: if link.kind.is_folder { 0 } else { link.amount },
    is_guarded: link.kind.is_guarded,
  }
}
