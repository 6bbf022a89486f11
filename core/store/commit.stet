// Ends the change in progress, in one of three ways: by `commit` and then `write_after_commit`, by
// `end_without_commit` or by `roll_back`.
part of store

// Makes the change permanent, by writing an anchor to places that were taken for it. The first of
// those writes is the moment at which the change happens, and at which any `new_allowance` applies.
// So the later ones may be over the old anchor. What it returns is for `write_after_commit`.
pub fn Store.commit(
  edit self,
  root: Link,
  copies: Copies,
  new_allowance: Size? = none,
  is_changed: Bool = true,
) -> HeldBack fails Problem {
  require @allowance().spent <= (new_allowance else @anchor.allowance)

  // No change is committed with an extra copy that wasn't paid for.
  proved require @credit() == copies.extras() - @anchor.copies.extras()
  claim if succeeds { @credit() == 0 }

  claim @anchor.allowance
    == if succeeds and new_allowance is some(limit) { limit } else { old @anchor.allowance }

  claim if succeeds {
    @anchor.root == root
      and @anchor.copies == copies
      and @anchor.generation > old @anchor.generation
  }

  claim if succeeds {
    every place in copies.all() {
      if @disk.sector(place) is not none and not (old @anchor).copies.all().has(place) {
        has_good_copy(@disk, place, @anchor)
      }
    }
  }

  claim if succeeds { identical(result, old @change.reused) }

  has_grown = @accounts.sectors + @accounts.parents > @committed.sectors + @committed.parents
  if has_grown and @room_after(anchor: copies) < 0 { fail Problem.full }

  previous = @anchor.copies
  @release_unkept(previous, copies)
  @accounts.extras += copies.extras() - previous.extras()
  @check_accounts(anchor: copies)

  allowance = new_allowance else @anchor.allowance
  anchor = Anchor { generation: @anchor.generation + 1, allowance, copies, root, is_changed }

  sector = anchor.to_sector(@geometry())
  @write_copies(copies, sector)

  // An old anchor leads to sectors that are about to be reused, so it must never be found.
  @erase_unkept(previous, copies)
  @anchor = anchor
  @accounts.allowance.set_limit(allowance)
  @committed = @accounts
  @free_released()
}

// Writes the sectors that the change reused, which the old anchor still needed until the commit.
pub fn Store.write_after_commit(edit self, held_back: HeldBack) fails Problem {
  claim if succeeds {
    every place, sector in held_back {
      @disk.sector(place) is none or @disk.sector(place) == sector[..]
    }
  }

  claim every place: Place {
    held_back.has(place) or @disk.sector(place) == (old @disk).sector(place)
  }

  for place, sector in held_back { @write(place, sector) }
}

// Ends a change that turned out to have nothing to write.
pub fn Store.end_without_commit(edit self) {
  proved require @credit() == 0

  @check_accounts(anchor: @anchor.copies)
  @committed = @accounts
  _ = @free_released()
}

// Ends a change by undoing it.
pub fn Store.roll_back(edit self) {
  for place in @change.taken { @space.release(@disk, place) }
  @accounts = @committed
  @change.clear()
}

// Erases the anchors of an earlier volume, or of a commit that the power cut short.
pub fn Store.erase_other_anchors(edit self) fails Problem {
  for place in anchor_places(@geometry()) {
    if read_anchor(@disk, place) is not none and not @anchor.copies.all().has(place) {
      @erase(place)
    }
  }
}

// Frees the sectors that a change released, once it's kept, and returns the writes that it held
// back.
fn Store.free_released(edit self) -> HeldBack {
  held_back = replace(edit @change.reused, Map())
  for place in @change.released {
    if not held_back.has(place) { @space.release(@disk, place) }
  }

  @activity.copies_repaired += @change.replaced
  @change.clear()
  held_back
}

// The room that the change in progress leaves. A copy that the anchor gives up to a split moves out
// of the anchor's zone, and the slack covers that, so that it's no reason to refuse the change.
fn Store.room_after(self, anchor: Copies) -> Int {
  given_up = max(@count_working(@anchor.copies.all()) - anchor.size, 0)
  @room() + @count_working(@change.released) - @change.reused.size + given_up
}

// Every sector that stays in use is file data, a block's first copy, the anchor's first copy or one
// of the extra copies that are counted. A volume has no anchor until its first commit.
fn Store.check_accounts(self, anchor: Copies) {
  counted = @accounts.sectors + min(anchor.size, 1) + @accounts.extras + @accounts.twins
  if @space.in_use() - @change.released.size + @change.reused.size != counted {
    panic("the accounts don't match the sectors in use")
  }
}

fn Store.write_copies(edit self, copies: Copies, sector: [u8]) fails Problem {
  claim differs_only_at(old @disk, @disk, copies)
  claim if succeeds {
    every place in copies.all() { @disk.sector(place) is none or @disk.sector(place) == sector }
  }

  for place in copies.all() { @write(place, sector) }
}

fn Store.erase_unkept(edit self, copies: Copies, kept: Copies) fails Problem {
  claim differs_only_at(old @disk, @disk, copies)

  for place in copies.all() {
    if not kept.all().has(place) { @erase(place) }
  }
}

fn Store.erase(edit self, place: Place) fails Problem {
  @disk.erase(place) catch _ { fail Problem.power_cut }
}
