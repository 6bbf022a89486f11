// Takes sectors for the change in progress, and gives back those that it doesn't need. Only
// `take_paid_places` charges the allowance.
part of store

// Takes a free sector for one more copy of a block, or for a sector of data's first.
pub fn Store.take_place(edit self, copies: Copies) -> Place? {
  place = try if copies.is_empty() {
    @space.take_next(@disk, @accounts.reserve(@geometry()))
  } else {
    @space.take_apart(@disk, copies)
  }

  @change.taken.push(place)
  place
}

// Adds free sectors to `kept` until there are `wanted`, or the disk has room for no more.
pub fn Store.take_places(edit self, kept: Copies, wanted: CopyCount) -> Copies fails Problem {
  claim identical(@disk, old @disk) and @credit() == (old self).credit()
  claim if succeeds { result.is_grown_from(kept, wanted) }

  var copies = kept
  if copies.is_empty() { copies.add(@take_place(copies) else fail Problem.full) }
  while copies.size < wanted {
    decreases wanted - copies.size

    copies.add(@take_place(copies) else break)
  }

  copies
}

// Takes up to `wanted` places for a new block, as far as the allowance can pay, and charges it.
pub fn Store.take_paid_places(edit self, wanted: CopyCount) -> Copies fails Problem {
  claim @credit() == (old self).credit() + if succeeds { result.extras() } else { 0 }
  claim if succeeds { result.is_grown_from(Copies(), wanted) }

  copies = @take_places(Copies(), min(wanted, @allowance().left() + 1))
  @spend(copies.extras())
  copies
}

// Takes a free sector for a guarded file's second copy of what's at `first`.
pub fn Store.take_twin(edit self, first: Place) -> Place? {
  place = try @space.take_twin(@disk, Copies.of(first))
  @change.taken.push(place)
  place
}

// Takes one for each of `firsts`, or none at all if there's no room for one of them.
pub fn Store.take_twins(edit self, firsts: [Place]) -> List<Place>? {
  var seconds = List<Place>()
  for first in firsts {
    seconds.push(@take_twin(first) else {
      @give_back_now(seconds)
      return none
    })
  }

  seconds
}

pub fn Store.find_last_room_beside(edit self, place: Place) -> Place? {
  @space.find_last_room_beside(@disk, place)
}

// Keeps a working sector that the change releases. What's written to it waits for the commit.
pub fn Store.reuse(edit self, place: Place) {
  @change.reused[place] = copy @disk.read(place) else panic("only a working sector is reused")
}

// Gives back places that were just taken or reused, and that nothing has been written to. The same
// change can take them again.
pub fn Store.give_back_now(edit self, places: [Place]) {
  for place in reverse places {
    if @change.reused.swap_remove(place) is not none { continue }
    if @change.taken.find_last_where(taken => taken == place) is some(at) {
      @space.release(@disk, @change.taken.remove(at))
    }
  }
}

// The same for a place that was taken long ago, such as for a plan that turned out not to need it.
// That saves a search of all that the change has taken, but it's only free once the change ends.
pub fn Store.give_back_later(edit self, place: Place) {
  if @change.reused.swap_remove(place) is none { @change.released.push(place) }
}
