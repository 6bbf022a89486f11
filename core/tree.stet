// The part of the tree that one call has opened. The call edits blocks in memory, and they're then
// written from the bottom up, each once, and committed together.
import ./block { Block, Chunk, Link, first_entry }
import ./copies { Copies, CopyCount }
import ./geometry { Place }
import ./placement
import ./problem { Problem }
import ./replicas { is_good }
import ./splits { Halves }
import ./store { Store }
import ./twins { Sector }

// The anchor is opened as a block of names whose one entry, with an empty name, is the top folder.
pub const anchor_node = 0

// An open block. It's under the entry `key` of the node `parent`, which comes earlier in the list.
pub data Node {
  parent: Int,
  key: List<u8>,
  link: Link,
  // The copies that aren't dead, and those of them whose sectors a rebalancing has lent out.
  working: Copies,
  lent: List<Place> = [],
  block: Block,
  // A lost block has no good copy, and is opened as an empty one. The anchor is also in memory, so
  // it's never lost.
  is_lost: Bool = false,
  is_edited: Bool = false,
  // How many more files are under it than `link` says.
  files_added: Int = 0,
  // Where a rebalancing or a split wants its copies. The allowance has already been charged for
  // them.
  planned: Copies? = none,
}

// How many copies a block should have once it's committed.
pub spec fn Node.copies_due(self) -> Int { (@planned else @link.copies).size }

pub spec fn Node.is_as_planned(self, copies: Copies) -> Bool {
  @planned is none or copies.size == @copies_due()
}

// The block's extra copies that the allowance has been charged for.
pub fn Node.extras_paid(self) -> Size {
  if @planned is some(planned) { planned.extras() } else { @link.copies.extras() }
}

// How many sectors of data the block itself lists.
pub fn Node.chunk_count(self) -> Size {
  if @link.kind.has_chunks { @block.chunk_count(@link.kind) } else { 0 }
}

pub fn Node.chunk(self, index: Int) -> Chunk {
  @block.checked_chunk(@link.kind, index) else panic("mounting checks every chunk")
}

// The places that the block may stay in.
pub fn Node.own(self) -> Copies {
  if @lent.is_empty() { @working } else { @working.without(@lent) }
}

pub fn Node.needs_writing(self) -> Bool {
  had = @link.copies.size
  @is_edited
    or @working.size != had
    or not @lent.is_empty()
    or (@planned is some(planned) and planned.size != had)
}

// What a call's commit is for.
type Purpose =
  | change
  // The call has nothing else to write, and gives its repairs up if they'd cost a working copy.
  | repairs_only
  // The new anchor says that nothing has changed since, which repeats.stet relies on.
  | rebalancing

pub type Tree {
  pub store: Store,
  pub nodes: List<Node> = [],
  // The data that the call found with one good copy and one dead one.
  pub half_dead: List<Sector> = [],
  purpose: Purpose = :change,
}

// The allowance has been charged for just the extra copies that there will be once the nodes' plans
// are carried out.
pub spec fn Tree.is_paid_up(self) -> Bool { @has_credit(0) }

// Only the anchor is open, as at the start of a call's work.
pub spec fn Tree.is_just_opened(self) -> Bool {
  @nodes.size == 1 and @nodes[anchor_node].planned is none and @is_paid_up()
}

// The extra copies that are counted are just those that the open blocks' links list.
pub spec fn Tree.is_surveyed(self) -> Bool {
  @store.extras() == @nodes.sum(node => node.link.copies.extras())
}

// The accounts balance as they did, and the same blocks are open, with the same links and plans.
pub spec fn Tree.has_same_plans(self, was: Tree) -> Bool {
  @store.credit() == was.store.credit()
    and @store.extras() == was.store.extras()
    and @store.anchor == was.store.anchor
    and @nodes.size == was.nodes.size
    and every id, node in @nodes {
      node.link == was.nodes[id].link
        and node.is_lost == was.nodes[id].is_lost
        and node.planned == was.nodes[id].planned
    }
}

// The same as `is_paid_up`, but that this many more copies have been paid for.
spec fn Tree.has_credit(self, credit: Int) -> Bool {
  @store.credit() == credit + @nodes.sum(node => node.extras_paid() - node.link.copies.extras())
    and (@nodes.is_empty() or @nodes[anchor_node].link.copies.size == @store.anchor.copies.size)
}

pub fn Tree.new(take store: Store) -> Tree { Tree { store } }

// Does one call's work, and commits all of its edits or none. Either way, it replaces the dead
// copies that the work came across if it can, but if the work fails, not at the cost of a working
// one.
pub fn Tree.run<R: Owned>(edit self, work: fn(edit Tree) -> R fails Problem) -> R fails Problem {
  proved require @store.credit() == 0
  claim @store.credit() == 0
  claim @store.anchor.allowance == old @store.anchor.allowance

  @open_anchor()
  @half_dead.clear()
  @purpose = :change
  outcome = work(edit self) catch problem {
    @mark_repairs_only()

    // A survey that gave up doesn't know which sectors are in use, so a new copy could land on one.
    if problem is :corrupt or @has_edits() { @store.roll_back() } else { @commit_repairs() }
    fail problem
  }

  if @has_edits() { @commit() } else { @commit_repairs() }
  outcome
}

// Says that the call will edit nothing, and that its repairs aren't worth a working copy.
pub fn Tree.mark_repairs_only(edit self) { @purpose = :repairs_only }

// Has the anchor say that nothing has changed since a rebalancing, even if this one moves no copy.
pub fn Tree.mark_rebalanced(edit self) {
  claim if (old self).is_paid_up() { @is_paid_up() }

  @purpose = :rebalancing
  if @store.anchor.is_changed { @nodes[anchor_node].is_edited = true }
}

// Gives up all that the call has edited and planned, and closes its blocks.
pub fn Tree.abandon(edit self) {
  claim @is_paid_up()

  @store.roll_back()
  @nodes.clear()
}

// Opens the block under an entry, or finds it already open.
pub fn Tree.open(edit self, parent: Int, at: Int) -> Int fails Problem {
  claim if (old self).is_paid_up() { @is_paid_up() }

  key = @nodes[parent].block.key(at)
  for id in parent + 1..@nodes.size {
    if @nodes[id].parent == parent and @nodes[id].key == key { return id }
  }

  @open_new(parent, at)
}

// Opens a block that isn't open yet.
pub fn Tree.open_new(edit self, parent: Int, at: Int) -> Int fails Problem {
  claim if (old self).is_paid_up() { @is_paid_up() }

  id = @open_even_if_lost(parent, at)
  if @nodes[id].is_lost {
    // It's left for a survey to write off, which also recovers the space under it.
    @nodes.pop()
    fail Problem.lost
  }

  id
}

pub fn Tree.open_even_if_lost(edit self, parent: Int, at: Int) -> Int fails Problem {
  claim if (old self).is_paid_up() { @is_paid_up() }

  // A block that has a good copy is never given up as lost.
  claim if succeeds {
    @nodes.get(result) is some(node)
      and node.link == (old @nodes)[parent].block.link(at)
      and node.is_lost == not any place in node.link.copies.all() {
        is_good(old @store.disk, place, node.link.checksum)
      }
  }

  link = @nodes[parent].block.link(at)
  (block, working) = match take @store.read_block(link) {
    some(reading) => (take reading.block, reading.working)
    none => (Block(@store.geometry()), Copies())
  }

  key = copy @nodes[parent].block.key(at)
  @nodes.push(Node { parent, key, link, working, block, is_lost: working.is_empty() })
  @nodes.size - 1
}

// Closes a node and all that were opened after it, and releases their blocks.
pub fn Tree.discard_from(edit self, id: Int) {
  claim if (old self).is_paid_up() { @is_paid_up() }

  for at, node in @nodes[id..] {
    invariant @store.credit()
      == (old @store).credit()
        - @nodes[id..id + at].sum(done => done.extras_paid() - done.link.copies.extras())

    @store.release_block(node.link)
    @store.refund(node.extras_paid())
  }

  @nodes.truncate(id)
}

// The next three edit a node's entries, and note the files that it gains or loses.
pub fn Tree.insert(edit self, id: Int, key: [u8], link: Link) {
  edit node = @nodes[id]
  node.block.insert(key, link)
  node.files_added += link.files()
  node.is_edited = true
}

pub fn Tree.remove(edit self, id: Int, at: Int) -> ignorable Link {
  edit node = @nodes[id]
  link = node.block.link(at)
  node.block.remove(at)
  node.files_added -= link.files()
  node.is_edited = true
  link
}

pub fn Tree.relink(edit self, id: Int, at: Int, link: Link) {
  claim @nodes[id].block.checked_link(at) is some(stored) and stored.is_same_as(link)
  claim @nodes[id].is_edited

  edit node = @nodes[id]
  if node.link.kind.is_folder {
    node.files_added += link.files() - node.block.link(at).files()
  }

  node.block.set_link(at, link)
  node.is_edited = true
}

pub fn Tree.set_chunk(edit self, id: Int, index: Int, chunk: Chunk) {
  edit node = @nodes[id]
  node.block.set_chunk(node.link.kind, index, chunk)
  node.is_edited = true
}

// Plans no more copies for a node than have been paid for, and refunds the rest.
pub fn Tree.cut_down(edit self, id: Int, copies: Copies) {
  require copies.extras() <= @nodes[id].extras_paid()
  claim if (old self).is_paid_up() { @is_paid_up() }

  edit node = @nodes[id]
  placement.give_back_plan(edit @store, node, copies)
  @store.refund(node.extras_paid() - copies.extras())
  node.planned = copies
}

// Takes new places for a block that's sure to be rewritten, before something less important takes
// the room. It gets as many as it had, if there's room.
pub fn Tree.hold_places(edit self, id: Int) fails Problem {
  claim if (old self).is_paid_up() { @is_paid_up() }

  copies = placement.take_for_rewriting(edit @store, @nodes[id])
  @check_repair(@nodes[id], copies)
  @cut_down(id, copies)
}

// Lets something else have the sector of one of a block's extra copies.
pub fn Tree.lend(edit self, id: Int, place: Place) {
  @nodes[id].lent.push(place)
  @store.reuse(place)
}

pub fn Tree.take_back(edit self, id: Int, place: Place) {
  @nodes[id].lent.retain(lent => lent != place)
}

pub fn Tree.is_folder_top(self, node: Node) -> Bool { @nodes[node.parent].link.kind is :names }

// The path of the file or folder that a node is a part of.
pub fn Tree.path_of(self, id: Int) -> Text {
  var names = List<Str>(), at = id
  while @nodes[at].parent != anchor_node {
    node = @nodes[at]
    if @nodes[node.parent].link.kind is :names {
      names.push(node.key.utf8() else panic("mounting checks every name"))
    }

    at = node.parent
  }

  names.reverse()
  "/" + names.join("/")
}

fn Tree.open_anchor(edit self) fails Problem {
  claim if succeeds and @store.credit() == 0 { @is_just_opened() }

  working = @store.read_anchor()
  root = @store.anchor.root
  var block = Block(@store.geometry())
  block.insert("", root)
  link = Link { kind: :names, amount: root.files(), copies: @store.anchor.copies }
  @nodes.clear()
  @nodes.push(Node { parent: anchor_node, key: [], link, working, block })
}

fn Tree.has_edits(self) -> Bool {
  @store.has_pending_change() or @nodes.any(node => node.is_edited)
}

// A read is still good if there's no room to replace a dead copy. The next read tries again.
fn Tree.commit_repairs(edit self) fails Problem {
  proved require @is_paid_up()
  claim @store.credit() == 0
  claim @store.anchor.allowance == old @store.anchor.allowance

  @commit() catch :full {}
}

fn Tree.commit(edit self) fails Problem {
  proved require @is_paid_up()
  claim @store.credit() == 0
  claim @store.anchor.allowance == old @store.anchor.allowance

  @write_nodes() catch problem {
    @store.roll_back()
    fail problem
  }
}

fn Tree.write_nodes(edit self) fails Problem {
  proved require @is_paid_up()
  claim if succeeds { @store.credit() == 0 }
  claim @store.anchor.allowance == old @store.anchor.allowance

  twins.replace_dead(edit self)
  while not @nodes.is_empty() {
    decreases @nodes.size
    invariant @is_paid_up()

    halves = splits.plan(edit self)
    @write_node(@nodes.remove(@nodes.size - 1), halves)
  }
}

// Writes a node that has just been closed, if it has to be written. The last of them is the anchor.
fn Tree.write_node(edit self, take node: Node, halves: Halves) fails Problem {
  proved require @has_credit(node.extras_paid() - node.link.copies.extras())
  proved require not @nodes.is_empty() or node.link.copies.size == @store.anchor.copies.size
  claim if succeeds { @is_paid_up() }
  claim @store.anchor.allowance == old @store.anchor.allowance

  spec closed = old node

  // A plan is carried out: the new link to the block, or the new anchor, has that many copies.
  claim before Tree.relink(_, id, _, link) {
    id == closed.parent and (closed.is_lost or closed.is_as_planned(link.copies))
  }

  claim before Store.commit(_, _, copies, _, _) { closed.is_as_planned(copies) }

  // And there is a new one if the number has to change, unless the block is split or emptied.
  claim if succeeds and not closed.is_as_planned(closed.link.copies) {
    Tree.relink called
      or Store.commit called
      or (closed.is_edited and (closed.block.is_empty() or not closed.block.fits()))
  }

  if not node.needs_writing() {
    placement.give_back_plan(edit @store, node, Copies())
    if @nodes.is_empty() { @store.end_without_commit() }
  } else if @nodes.is_empty() {
    @write_anchor(node)
  } else if node.is_edited {
    @write_edited(node, halves)
  } else if node.is_lost {
    @write_off(node)
  } else {
    @recopy(node)
  }
}

// Fails if a call that only makes repairs would leave a block that it rewrites fewer working
// copies. A copy that's written over counts as lost too, since a power cut could leave it garbled.
fn Tree.check_repair(self, node: Node, copies: Copies) fails Problem {
  if @purpose is :repairs_only and copies.without(node.working.all()).size < node.working.size {
    fail Problem.full
  }
}

// Counts the dead copies that a block's new places make up for.
fn Tree.note_replaced(edit self, node: Node, copies: Copies) {
  replaced = min(copies.size, node.link.copies.size) - @store.count_working(node.link.copies.all())
  if not node.is_lost { @store.note_replaced(max(replaced, 0)) }
}

fn Tree.write_anchor(edit self, node: Node) fails Problem {
  proved require @store.credit() == node.extras_paid() - @store.anchor.copies.extras()
  proved require node.link.copies.size == @store.anchor.copies.size

  copies = placement.choose_for_anchor(edit @store, node)
  @check_repair(node, copies)
  @note_replaced(node, copies)
  is_changed = @purpose is not :rebalancing
  held_back = @store.commit(node.block.link(first_entry), copies, is_changed: is_changed)
  @store.write_after_commit(held_back)
}

// Takes a lost block's copies out of its link, so that its ancestors stop counting its files.
fn Tree.write_off(edit self, node: Node) {
  @store.release_block(node.link)
  @store.refund(node.extras_paid())
  amount = if node.link.kind.is_folder { 0 } else { node.link.amount }
  @relink(node.parent, @entry_of(node), Link { kind: node.link.kind, amount })
}

// Changes where an unedited block's copies are.
fn Tree.recopy(edit self, node: Node) fails Problem {
  copies = placement.choose_for_unedited(edit @store, node)
  @note_replaced(node, copies)
  @store.recopy_block(node.link.copies, node.own(), copies)
  @relink(node.parent, @entry_of(node), Link { ..node.link, copies })
}

fn Tree.write_edited(edit self, take node: Node, halves: Halves) fails Problem {
  @store.release_block(node.link)

  // Above the block where a move's two paths meet, the gain and the loss have canceled out.
  amount = node.link.amount + node.files_added
  if node.files_added != 0 { @store.activity.blocks_recounted += 1 }

  at = @entry_of(node)
  is_folder_top = @is_folder_top(node)
  if node.block.is_empty() and not is_folder_top {
    @store.refund(node.extras_paid())
    @remove(node.parent, at)
    return
  }

  kind = if node.block.is_empty() { :names } else { node.link.kind }
  copies = placement.choose_for_edited(edit @store, node)
  @check_repair(node, copies)
  @note_replaced(node, copies)
  own = node.own()
  for place in copies.all() {
    if own.all().has(place) { @store.reuse(place) }
  }

  if node.block.fits() {
    @relink(node.parent, at, @store.write_block(kind, amount, node.block, copies))
    return
  }

  // The block above the halves is the more important, so it gets the copies that are already paid
  // for.
  later = node.block.split()
  later_key = later.key(first_entry)
  later_files = later.count_files()
  earlier_copies = if is_folder_top { @place_half(halves.earlier, copies.size) } else { copies }
  earlier_link = @store.write_block(kind, amount - later_files, node.block, earlier_copies)
  later_link = @store.write_block(kind, later_files, later, @place_half(halves.later, copies.size))
  if is_folder_top {
    var top = Block(@store.geometry())
    top.insert("", earlier_link)
    top.insert(later_key, later_link)
    @relink(node.parent, at, @store.write_block(:name_ranges, amount, top, copies))
  } else {
    // A first entry may hold names that are below its key, and so below `later_key` too.
    @remove(node.parent, at)
    @insert(node.parent, if at == first_entry { [] } else { node.key }, earlier_link)
    @insert(node.parent, later_key, later_link)
  }
}

// Returns where the copies of a new half go, and charges them to the allowance.
fn Tree.place_half(edit self, planned: Copies?, wanted: CopyCount) -> Copies fails Problem {
  copies = planned else return @store.take_paid_places(wanted)
  @store.spend(copies.extras())
  copies
}

fn Tree.entry_of(self, node: Node) -> Int {
  @nodes[node.parent].block.find(node.key) else panic("an open block's entry stays in its parent")
}
