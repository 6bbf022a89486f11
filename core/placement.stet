// Where the copies of a block go when it may be written again, and `own` is where they are now.
//
// Its first copy goes to a free sector, so that the old version is whole until the commit. The
// others can stay where they are and be written after it. So a block never needs more room on a
// surface to keep the copy that it has there.
import ./copies { Copies, CopyCount }
import ./geometry { Place }
import ./problem { Problem }
import ./store { Store }

// Returns up to `wanted` places for a block that's sure to be written, all free ones if possible.
pub fn for_rewriting(edit store: Store, own: Copies, wanted: CopyCount) -> Copies fails Problem {
  claim if succeeds { 1 <= result.size <= max(wanted, 1) }

  free = store.find_places(Copies(), wanted)
  if free.size >= wanted { return free }
  store.give_back_now(free.all())

  var copies = Copies.of(first_place(edit store, own) else fail Problem.full)
  while copies.size < wanted { copies.add(next_place(edit store, own, copies) else break) }
  renew(edit store, own, copies)
}

// Returns a place for the block's next copy. If room may run short, its own places come first.
pub fn next_place(edit store: Store, own: Copies, copies: Copies) -> Place? {
  if copies.is_empty() { return first_place(edit store, own) }
  if store.is_roomy() and store.take_place(copies, is_anchor: false) is some(place) { return place }
  own_place(store, own, copies) else store.take_place(copies, is_anchor: false)
}

// Returns one of the block's own places that's apart from `copies`.
pub fn own_place(store: Store, own: Copies, copies: Copies) -> Place? {
  left = store.not_reused(own)

  // The last of them pays back the sector that the first copy took, which the next change may need.
  if copies.size >= left.size and not store.has_room_to_rewrite() { return none }
  try left.all().first_where(place => copies.is_apart(place))
}

// Swaps the block's own places among `copies` for free ones, where there's room.
pub fn renew(edit store: Store, own: Copies, copies: Copies) -> Copies {
  claim result.size == copies.size

  var renewed = copies
  for place in copies.all() {
    if not own.all().has(place) { continue }
    free = store.take_place(renewed.without([place]), is_anchor: false) else continue
    renewed = renewed.moved(place, free)
  }

  renewed
}

// Takes the next free sector, or another if that one would stand in the way of the other copies.
fn first_place(edit store: Store, own: Copies) -> Place? {
  next = try store.take_place(Copies(), is_anchor: false)
  for others in blocked_by(edit store, own, next) {
    if store.take_place(others, is_anchor: false) is some(place) {
      store.give_back_now([next])
      return place
    }
  }

  next
}

// If `first` would cost the block a copy, returns the places that it would keep the others from.
// There may be more than one choice of those.
fn blocked_by(edit store: Store, own: Copies, first: Place) -> List<Copies> {
  if own.all().first_where(place => place.surface == first.surface) is some(on_surface)
      and own.all().first_where(place => place.track == first.track) is some(on_track)
      and on_surface != on_track {
    return [own.without([on_surface]), own.without([on_track])]
  }

  if store.last_room_beside(first) is some(place) { [Copies.of(place)] } else { [] }
}
