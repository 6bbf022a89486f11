// Chooses the places of an open block's copies, between its own places and free ones.
//
// A block that's rewritten needs a free sector for its first copy, so that the old version is whole
// until the commit. The others can stay where they are and be written after it. So a block never
// needs more room on a surface to keep the copy that it has there.
//
// Two layers are under this one. The store takes free sectors for the change in progress, and
// space.stet knows which are best. In all three, a `take` function takes the free sectors that it
// returns, and a `find` function leaves them free.
import ./copies { Copies }
import ./geometry { Place }
import ./problem { Problem }
import ./store { Store }
import ./tree { Node, Tree, anchor_node }

// Returns a place for one more of an open block's copies, for a rebalancing's or a split's plan.
//
// A block of chunks never changes, so it keeps the copies that it has. Any other block changes if a
// child's copies do, which isn't known yet, so it's planned as if it will be rewritten.
pub fn take_for_plan(edit tree: Tree, id: Int, copies: Copies) -> Place? {
  claim identical(tree.nodes, old tree.nodes) and tree.store.anchor == old tree.store.anchor
  claim tree.store.credit() == (old tree).store.credit()

  if id == anchor_node { return tree.store.take_anchor_place(copies) }

  own = tree.nodes[id].own()
  if tree.nodes[id].link.kind is not :chunks {
    return take_own_or_free(edit tree.store, own, copies)
  }

  own.all().get(copies.size) else tree.store.take_place(copies)
}

// Gives back the places that were taken for a node's plan, but for those that are `kept`.
pub fn give_back_plan(edit store: Store, node: Node, kept: Copies) {
  planned = node.planned else return
  own = node.own()
  for place in planned.all() {
    if not kept.all().has(place) and not own.all().has(place) { store.give_back_later(place) }
  }
}

// Returns where the next anchor's copies go. This and the next two follow the node's plan, if it
// has one. Otherwise it gets as many copies as it had, if there's room, and they're paid for.
pub fn choose_for_anchor(edit store: Store, node: Node) -> Copies fails Problem {
  claim if node.planned is some(planned) { succeeds and result.size == planned.size }
  claim if succeeds and node.planned is none {
    result.is_grown_from(Copies(), node.link.copies.size)
  }

  if node.planned is some(planned) { return planned }
  store.refund(node.link.copies.extras())
  copies = store.take_anchor_places(Copies(), node.link.copies.size)
  store.spend(copies.extras())
  copies
}

// An edited block leaves its own places wherever there's room to.
pub fn choose_for_edited(edit store: Store, node: Node) -> Copies fails Problem {
  claim if node.planned is some(planned) { succeeds and result.size == planned.size }
  claim if succeeds and node.planned is none {
    result.is_grown_from(Copies(), node.link.copies.size)
  }

  if node.planned is some(planned) { return renew(edit store, node.own(), planned) }
  store.refund(node.link.copies.extras())
  copies = take_for_rewriting(edit store, node)
  store.spend(copies.extras())
  copies
}

// An unedited block stays in its own places, unless its plan has more copies than those.
pub fn choose_for_unedited(edit store: Store, node: Node) -> Copies fails Problem {
  claim if node.planned is some(planned) { succeeds and result.size == planned.size }
  claim if succeeds and node.planned is none {
    result.is_grown_from(node.own(), node.link.copies.size)
  }

  own = node.own()
  planned = node.planned else {
    store.refund(node.link.copies.extras())
    copies = store.take_places(own, node.link.copies.size)
    store.spend(copies.extras())
    return copies
  }

  if planned.size <= own.size {
    kept = own.first(planned.size)
    give_back_plan(edit store, node, kept)
    return kept
  }

  // The block gains copies. A plan that starts with its own first place only adds to what it has.
  if planned.all().first() == own.all().first() { return planned }

  // Any other plan moves it. If room was short, the plan tried the block's own places first, but
  // they're only a last resort for a block that moves.
  if store.is_roomy() { planned } else { renew(edit store, own, planned) }
}

// Returns as many places as a block had, if there's room, and all free ones if possible.
pub fn take_for_rewriting(edit store: Store, node: Node) -> Copies fails Problem {
  claim if succeeds { 1 <= result.size <= max(node.link.copies.size, 1) }

  (own, wanted) = (node.own(), node.link.copies.size)
  free = store.take_places(Copies(), wanted)
  if free.size >= wanted { return free }
  store.give_back_now(free.all())

  var copies = Copies.of(take_first(edit store, own) else fail Problem.full)
  while copies.size < wanted {
    copies.add(take_own_or_free(edit store, own, copies) else break)
  }

  renew(edit store, own, copies)
}

// Returns one of a block's `own` places that's apart from `copies`.
pub fn find_own(store: Store, own: Copies, copies: Copies) -> Place? {
  // The last of them pays back the sector that the first copy took, which the next change may need.
  if copies.size >= own.size and not store.has_room_to_rewrite() { return none }
  try own.all().first_where(place => copies.is_apart(place))
}

// Returns a place for a rewritten block's next copy. If room may run short, its own come first.
fn take_own_or_free(edit store: Store, own: Copies, copies: Copies) -> Place? {
  if copies.is_empty() { return take_first(edit store, own) }
  if store.is_roomy() and store.take_place(copies) is some(place) { return place }
  find_own(store, own, copies) else store.take_place(copies)
}

// Swaps the block's own places among `copies` for free ones, where there's room.
fn renew(edit store: Store, own: Copies, copies: Copies) -> Copies {
  claim result.size == copies.size

  var renewed = copies
  for place in copies.all() {
    if not own.all().has(place) { continue }
    free = store.take_place(renewed.without([place])) else continue
    renewed = renewed.moved(place, free)
  }

  renewed
}

// Takes the next free sector, or another if that one would stand in the way of the other copies.
fn take_first(edit store: Store, own: Copies) -> Place? {
  next = try store.take_place(Copies())
  for others in blocked_by(edit store, own, next) {
    if store.take_place(others) is some(place) {
      store.give_back_now([next])
      return place
    }
  }

  next
}

// If `first` would cost the block a copy, returns the places that it would keep the others from.
// There may be more than one choice of those.
fn blocked_by(edit store: Store, own: Copies, first: Place) -> List<Copies> {
  if own.all().first_where(place => place.surface == first.surface) is some(on_surface)
      and own.all().first_where(place => place.track == first.track) is some(on_track)
      and on_surface != on_track {
    return [own.without([on_surface]), own.without([on_track])]
  }

  if store.find_last_room_beside(first) is some(place) { [Copies.of(place)] } else { [] }
}
