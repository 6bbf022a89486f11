// Takes sectors for the next anchor, which has a zone of its own. Where that's short of room, some
// of them may be the present anchor's.
part of store

// Takes a place for one more copy of the next anchor, which leaves room for as many more as there
// can be.
pub fn Store.take_anchor_place(edit self, copies: Copies) -> Place? {
  all = @space.find_for_anchor(@disk, copies, @geometry().most_copies(), @anchor.copies)
  place = try all.all().get(copies.size)
  @take_for_anchor(place)
  place
}

// Adds places for the next anchor to `kept` until there are `wanted`, or there's room for no more.
pub fn Store.take_anchor_places(edit self, kept: Copies, wanted: CopyCount) -> Copies
    fails Problem {
  claim identical(@disk, old @disk) and @credit() == (old self).credit()
  claim if succeeds { result.is_grown_from(kept, wanted) }

  var copies = kept
  found = @space.find_for_anchor(@disk, kept, max(wanted, 1), @anchor.copies)
  while copies.size < max(wanted, 1) and found.all().get(copies.size) is some(place) {
    @take_for_anchor(place)
    copies.add(place)
  }

  if copies.is_empty() { fail Problem.full }
  copies
}

// Takes places for an anchor with no fewer working copies than this one, and no more than it lists.
// Each goes beside one that works, since a free choice could use up a worn surface's only track.
fn Store.take_next_anchor(edit self) -> Copies fails Problem {
  claim differs_only_at(old @disk, @disk, @anchor.copies)

  had = @anchor.copies
  working = @read_anchor()
  var beside = Copies()
  for place in working.all() {
    beside.add(@space.take_anchor_beside(@disk, place, beside) else continue)
  }

  @change.taken.extend(beside.all())
  @refund(had.extras())
  copies = @take_anchor_places(beside, had.size)
  @spend(copies.extras())
  if copies.without(had.all()).size < working.size { fail Problem.full }
  @note_replaced(copies.size - working.size)
  copies
}

// Takes a place, unless the present anchor has it.
fn Store.take_for_anchor(edit self, place: Place) {
  if @space.occupy(place) { @change.taken.push(place) }
}
