// Reads and writes replicated blocks, and keeps the accounts of space and of the allowance.
//
// A change writes new blocks to free sectors and then a new anchor, and only after that are the
// sectors that it released given out again. If there's no room for an extra copy, the change may
// reuse one of those sectors, and writes it after the anchor. A power cut then leaves that copy
// garbled, and it's mended like any other.
import ./accounts { Accounts, spare_sectors }
import ./allowance { Allowance }
import ./anchor { Anchor, has_good_copy, read_anchor }
import ./block { Block, Chunk, Kind, Link, checksum_of, first_entry }
import ./copies { Copies, CopyCount }
import ./disk { Disk }
import ./geometry { Geometry, Place, sector_size }
import ./problem { Problem }
import ./replicas { are_good, differs_only_at, is_good, is_mended }
import ./space { Space, Zone, anchor_places }

part store/places, store/anchor_places, store/blocks, store/chunks, store/recount

// What a volume has done since it was formatted or mounted. The anchor isn't among the blocks.
pub data Activity {
  blocks_read: Size = 0,
  blocks_written: Size = 0,
  // Blocks whose number of files changed.
  blocks_recounted: Size = 0,
  // Damaged copies that were written again, in place or somewhere else.
  copies_repaired: Size = 0,
}

// What the change in progress has done so far.
type Change {
  taken: List<Place> = [],
  released: List<Place> = [],
  // The sectors that it both releases and uses again, and what they'll hold once it's committed.
  reused: HeldBack = Map(),
  // The dead copies that it has replaced, which only count as repaired once it's committed.
  replaced: Size = 0,
}

// The bytes for sectors that can't be written until after a commit.
pub type HeldBack = Map<Place, List<u8>>

pub type Store {
  pub disk: Disk,
  pub activity: Activity = Activity {},
  pub readonly anchor: Anchor,
  space: Space,
  accounts: Accounts,
  // The accounts before the change in progress.
  committed: Accounts,
  change: Change = Change {},
}
  // What's committed has paid for exactly the extra copies that it has, from the volume's
  // allowance.
  claim @committed.allowance.spent == @committed.extras + @committed.twins
  claim @committed.allowance.limit == @anchor.allowance
    and @accounts.allowance.limit == @anchor.allowance

// The blocks' extra copies that have been written or found, and not released.
pub spec fn Store.extras(self) -> Int { @accounts.extras }

// The same for data.
pub fn Store.twins(self) -> Size { @accounts.twins }

// The extra copies that have been paid for, but not yet written.
pub spec fn Store.credit(self) -> Int {
  @accounts.allowance.spent - @accounts.extras - @accounts.twins
}

// Starts with every sector free. On a volume that isn't new, a survey has to occupy those in use.
pub fn Store.new(take disk: Disk, anchor: Anchor) -> Store {
  require anchor.allowance <= disk.geometry.sectors()
  claim result.anchor == anchor and result.credit() == 0

  accounts = Accounts { allowance: Allowance(anchor.allowance) }
  space = Space(disk.geometry, spare_sectors(disk.geometry, anchor.allowance))
  Store { disk, anchor, space, accounts, committed: accounts }
}

pub fn Store.geometry(self) -> Geometry { @disk.geometry }

pub fn Store.zone_of(self, place: Place) -> Zone { @space.zone_of(place) }

pub fn Store.allowance(self) -> Allowance { @accounts.allowance }

// The sectors that new files and folders may still use.
pub fn Store.room(self) -> Int { @space.free - @accounts.reserve(@geometry()) }

// Fails if what the change has written so far, and `more` sectors, cut into the reserve that it
// began with.
pub fn Store.check_room(self, more: Size = 0) fails Problem {
  if @space.free - more < @committed.reserve(@geometry()) { fail Problem.full }
}

// Whether any one surface has room for all the copies that a change could write.
pub fn Store.is_roomy(self) -> Bool { @space.least_free() >= @committed.reserve(@geometry()) }

// Whether the change began with room to write every parent again, however much of the allowance is
// then spent. Only damage can take that room.
pub fn Store.has_room_to_rewrite(self) -> Bool {
  @space.free + @change.taken.size >= @committed.reserve(@geometry()) - @committed.allowance.left()
}

// What a sector will hold once the change is committed and all written, unless it's dead.
pub spec fn Store.will_be_good(self, place: Place, checksum: u32) -> Bool {
  if @change.reused.get(place) is some(sector) { return checksum_of(sector) == checksum }
  @disk.sector(place) is none or is_good(@disk, place, checksum)
}

pub fn Store.spend(edit self, copies: Size) { @accounts.allowance.spend(copies) }

pub fn Store.refund(edit self, copies: Size) { @accounts.allowance.refund(copies) }

pub fn Store.note_replaced(edit self, copies: Size) { @change.replaced += copies }

pub fn Store.has_pending_change(self) -> Bool {
  @change.taken.size > 0 or @change.released.size > 0
}

// Makes the change permanent, by writing an anchor to places that were taken for it. The first of
// those writes is the moment at which the change happens, and at which any `new_allowance` applies.
// So the later ones may be over the old anchor. What it returns is for `write_after_commit`.
pub fn Store.commit(
  edit self,
  root: Link,
  copies: Copies,
  new_allowance: Size? = none,
  is_changed: Bool = true,
) -> HeldBack fails Problem {
  require @allowance().spent <= (new_allowance else @anchor.allowance)

  // No change is committed with an extra copy that wasn't paid for.
  proved require @credit() == copies.extras() - @anchor.copies.extras()
  claim if succeeds { @credit() == 0 }

  claim @anchor.allowance
    == if succeeds and new_allowance is some(limit) { limit } else { old @anchor.allowance }

  claim if succeeds {
    @anchor.root == root
      and @anchor.copies == copies
      and @anchor.generation > old @anchor.generation
  }

  claim if succeeds {
    every place in copies.all() {
      if @disk.sector(place) is not none and not (old @anchor).copies.all().has(place) {
        has_good_copy(@disk, place, @anchor)
      }
    }
  }

  claim if succeeds { identical(result, old @change.reused) }

  has_grown = @accounts.sectors + @accounts.parents > @committed.sectors + @committed.parents
  if has_grown and @room_after(anchor: copies) < 0 { fail Problem.full }

  previous = @anchor.copies
  @release_unkept(previous, copies)
  @accounts.extras += copies.extras() - previous.extras()
  @check_accounts(anchor: copies)

  allowance = new_allowance else @anchor.allowance
  anchor = Anchor { generation: @anchor.generation + 1, allowance, copies, root, is_changed }

  sector = anchor.to_sector(@geometry())
  @write_copies(copies, sector)

  // An old anchor leads to sectors that are about to be reused, so it must never be found.
  @erase_unkept(previous, copies)
  @anchor = anchor
  @accounts.allowance.set_limit(allowance)
  @keep_change()
}

// Writes the sectors that the change reused, which the old anchor still needed until the commit.
pub fn Store.write_after_commit(edit self, held_back: HeldBack) fails Problem {
  claim if succeeds {
    every place, sector in held_back {
      @disk.sector(place) is none or @disk.sector(place) == sector[..]
    }
  }

  claim every place: Place {
    held_back.has(place) or @disk.sector(place) == (old @disk).sector(place)
  }

  for place, sector in held_back { @write(place, sector) }
}

// Ends a change that turned out to have nothing to write.
pub fn Store.end_without_commit(edit self) {
  proved require @credit() == 0

  @check_accounts(anchor: @anchor.copies)
  _ = @keep_change()
}

// Ends a change by undoing it.
pub fn Store.roll_back(edit self) {
  for place in @change.taken { @space.release(@disk, place) }
  @accounts = @committed
  @change = Change {}
}

// Ends a change by keeping its accounts, and frees the sectors that it released.
fn Store.keep_change(edit self) -> HeldBack {
  proved require @credit() == 0

  Change { released, reused, replaced, .. } = replace(edit @change, Change {})
  for place in released {
    if not reused.has(place) { @space.release(@disk, place) }
  }

  @committed = @accounts
  @activity.copies_repaired += replaced
  reused
}

// Commits a new allowance, as a change of its own. Only the anchor is read and written.
pub fn Store.set_allowance(edit self, allowance: Size) fails Problem {
  proved require @credit() == 0
  claim @credit() == 0
  claim @anchor.allowance == if succeeds { allowance } else { old @anchor.allowance }

  // With the power on, the same allowance succeeds and one that's too low is refused, and neither
  // changes anything.
  claim if (old @disk).has_power() and allowance == old @anchor.allowance {
    succeeds and identical(self, old self)
  }

  claim if (old @disk).has_power() and allowance < (old self).allowance().spent {
    fails Problem.allowance_in_use and identical(self, old self)
  }

  // The allowance is on the disk, in each new place of the anchor that isn't dead.
  claim if succeeds {
    every place in @anchor.copies.all() {
      if @disk.sector(place) is not none and not (old @anchor).copies.all().has(place) {
        has_good_copy(@disk, place, @anchor)
      }
    }
  }

  // The new anchor leads to the same top folder, and no sector is written but the two anchors'.
  claim if succeeds { @anchor.root == old @anchor.root }
  claim if succeeds {
    every place: Place {
      @anchor.copies.all().has(place)
        or (old @anchor).copies.all().has(place)
        or @disk.sector(place) == (old @disk).sector(place)
    }
  }

  // After a power cut, the disk may have another allowance than the one in memory.
  if not @disk.has_power() { fail Problem.power_cut }
  if allowance == @anchor.allowance { return }
  if allowance < @allowance().spent { fail Problem.allowance_in_use }

  added = allowance - @anchor.allowance
  if added > 0 and not @space.has_working(@disk, @accounts.reserve(@geometry()) + 2 * added) {
    fail Problem.full
  }

  root = @anchor.root
  _ = @commit(root, @take_next_anchor(), allowance) catch problem {
    @roll_back()
    fail problem
  }

  @space.resize_spare(spare_sectors(@geometry(), allowance))
}

// Erases the anchors of an earlier volume, or of a commit that the power cut short.
pub fn Store.erase_other_anchors(edit self) fails Problem {
  for place in anchor_places(@geometry()) {
    if read_anchor(@disk, place) is not none and not @anchor.copies.all().has(place) {
      @erase(place)
    }
  }
}

// The room that the change in progress leaves. A copy that the anchor gives up to a split moves out
// of the anchor's zone, and the slack covers that, so that it's no reason to refuse the change.
fn Store.room_after(self, anchor: Copies) -> Int {
  given_up = max(@count_working(@anchor.copies.all()) - anchor.size, 0)
  @room() + @count_working(@change.released) - @change.reused.size + given_up
}

pub fn Store.count_working(self, places: [Place]) -> Size {
  places.count(place => @disk.read(place) is not none)
}

// Every sector that stays in use is file data, a block's first copy, the anchor's first copy or one
// of the extra copies that are counted. A volume has no anchor until its first commit.
fn Store.check_accounts(self, anchor: Copies) {
  counted = @accounts.sectors + min(anchor.size, 1) + @accounts.extras + @accounts.twins
  if @space.in_use() - @change.released.size + @change.reused.size != counted {
    panic("the accounts don't match the sectors in use")
  }
}

fn Store.mend(edit self, copies: Copies, good: [u8]) -> Copies fails Problem {
  mended = replicas.mend(edit @disk, copies, good) catch _ { fail Problem.power_cut }
  @activity.copies_repaired += mended.rewritten
  mended.working
}

fn Store.write_copies(edit self, copies: Copies, sector: [u8]) fails Problem {
  claim differs_only_at(old @disk, @disk, copies)
  claim if succeeds {
    every place in copies.all() { @disk.sector(place) is none or @disk.sector(place) == sector }
  }

  for place in copies.all() { @write(place, sector) }
}

fn Store.erase_unkept(edit self, copies: Copies, kept: Copies) fails Problem {
  claim differs_only_at(old @disk, @disk, copies)

  for place in copies.all() {
    if not kept.all().has(place) { @erase(place) }
  }
}

// Writes a sector, or if it's reused, keeps the bytes for after the commit.
fn Store.write_or_keep(edit self, place: Place, sector: [u8]) fails Problem {
  if @change.reused.has(place) { @change.reused[place] = sector } else { @write(place, sector) }
}

fn Store.write(edit self, place: Place, sector: [u8]) fails Problem {
  @disk.write(place, sector) catch _ { fail Problem.power_cut }
}

fn Store.erase(edit self, place: Place) fails Problem {
  @disk.erase(place) catch _ { fail Problem.power_cut }
}
