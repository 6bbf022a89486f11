// Raises or lowers the allowance.
part of store

// Commits a new allowance, as a change of its own. Only the anchor is read and written.
pub fn Store.set_allowance(edit self, allowance: Size) fails Problem {
  proved require @credit() == 0
  claim @credit() == 0
  claim @anchor.allowance == if succeeds { allowance } else { old @anchor.allowance }

  // With the power on, the same allowance succeeds and one that's too low is refused, and neither
  // changes anything.
  claim if (old @disk).has_power() and allowance == old @anchor.allowance {
    succeeds and identical(self, old self)
  }

  claim if (old @disk).has_power() and allowance < (old self).allowance().spent {
    fails Problem.allowance_in_use and identical(self, old self)
  }

  // The allowance is on the disk, in each new place of the anchor that isn't dead.
  claim if succeeds {
    every place in @anchor.copies.all() {
      if @disk.sector(place) is not none and not (old @anchor).copies.all().has(place) {
        has_good_copy(@disk, place, @anchor)
      }
    }
  }

  // The new anchor leads to the same top folder, and no sector is written but the two anchors'.
  claim if succeeds { @anchor.root == old @anchor.root }
  claim if succeeds {
    every place: Place {
      @anchor.copies.all().has(place)
        or (old @anchor).copies.all().has(place)
        or @disk.sector(place) == (old @disk).sector(place)
    }
  }

  // After a power cut, the disk may have another allowance than the one in memory.
  if not @disk.has_power() { fail Problem.power_cut }
  if allowance == @anchor.allowance { return }
  if allowance < @allowance().spent { fail Problem.allowance_in_use }

  added = allowance - @anchor.allowance
  if added > 0 and not @space.has_working(@disk, @accounts.reserve(@geometry()) + 2 * added) {
    fail Problem.full
  }

  root = @anchor.root
  _ = @commit(root, @take_next_anchor(), allowance) catch problem {
    @roll_back()
    fail problem
  }

  @space.resize_spare(spare_sectors(@geometry(), allowance))
}
