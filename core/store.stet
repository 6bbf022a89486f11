// A disk, with its accounts and the change that's in progress on it. The files in store/ have the
// calls that make a change and end it.
//
// A change writes new blocks to free sectors and then a new anchor, and only after that are the
// sectors that it released given out again. If there's no room for an extra copy, the change may
// reuse one of those sectors, and writes it after the anchor. A power cut then leaves that copy
// garbled, and it's mended like any other.
import ./accounts { Accounts, spare_sectors }
import ./allowance { Allowance }
import ./anchor { Anchor, has_good_copy, read_anchor }
import ./block { Block, Chunk, Kind, Link, checksum_of, first_entry }
import ./copies { Copies, CopyCount }
import ./disk { Disk }
import ./geometry { Geometry, Place, sector_size }
import ./problem { Problem }
import ./replicas { are_good, differs_only_at, is_good, is_mended }
import ./space { Space, Zone, anchor_places }

part store/places, store/anchor_places, store/blocks, store/chunks
part store/commit, store/set_allowance, store/recount

// What a volume has done since it was formatted or mounted. The anchor isn't among the blocks.
pub data Activity {
  blocks_read: Size = 0,
  blocks_written: Size = 0,
  // Blocks whose number of files changed.
  blocks_recounted: Size = 0,
  // Damaged copies that were written again, in place or somewhere else.
  copies_repaired: Size = 0,
}

// What the change in progress has done so far.
type Change {
  taken: List<Place> = [],
  released: List<Place> = [],
  // The sectors that it both releases and uses again, and what they'll hold once it's committed.
  reused: HeldBack = Map(),
  // The dead copies that it has replaced, which only count as repaired once it's committed.
  replaced: Size = 0,
}

// Unlike a new Change, this keeps the lists' memory for the next call.
fn Change.clear(edit self) {
  @taken.clear()
  @released.clear()
  @reused.clear()
  @replaced = 0
}

// The bytes for sectors that can't be written until after a commit.
pub type HeldBack = Map<Place, List<u8>>

pub type Store {
  pub disk: Disk,
  pub activity: Activity = Activity {},
  pub readonly anchor: Anchor,
  space: Space,
  accounts: Accounts,
  // The accounts before the change in progress.
  committed: Accounts,
  change: Change = Change {},
}
  // What's committed has paid for exactly the extra copies that it has, from the volume's
  // allowance.
  claim @committed.allowance.spent == @committed.extras + @committed.twins
  claim @committed.allowance.limit == @anchor.allowance
    and @accounts.allowance.limit == @anchor.allowance

// The blocks' extra copies that have been written or found, and not released.
pub spec fn Store.extras(self) -> Int { @accounts.extras }

// The same for data.
pub fn Store.twins(self) -> Size { @accounts.twins }

// The extra copies that have been paid for, but not yet written.
pub spec fn Store.credit(self) -> Int {
  @accounts.allowance.spent - @accounts.extras - @accounts.twins
}

// Starts with every sector free. On a volume that isn't new, a survey has to occupy those in use.
pub fn Store.new(take disk: Disk, anchor: Anchor) -> Store {
  require anchor.allowance <= disk.geometry.sectors()
  claim result.anchor == anchor and result.credit() == 0

  accounts = Accounts { allowance: Allowance(anchor.allowance) }
  space = Space(disk.geometry, spare_sectors(disk.geometry, anchor.allowance))
  Store { disk, anchor, space, accounts, committed: accounts }
}

pub fn Store.geometry(self) -> Geometry { @disk.geometry }

pub fn Store.zone_of(self, place: Place) -> Zone { @space.zone_of(place) }

pub fn Store.allowance(self) -> Allowance { @accounts.allowance }

// The sectors that new files and folders may still use.
pub fn Store.room(self) -> Int { @space.free - @accounts.reserve(@geometry()) }

// Fails if what the change has written so far, and `more` sectors, cut into the reserve that it
// began with.
pub fn Store.check_room(self, more: Size = 0) fails Problem {
  if @space.free - more < @committed.reserve(@geometry()) { fail Problem.full }
}

// Whether any one surface has room for all the copies that a change could write.
pub fn Store.is_roomy(self) -> Bool { @space.least_free() >= @committed.reserve(@geometry()) }

// Whether the change began with room to write every parent again, however much of the allowance is
// then spent. Only damage can take that room.
pub fn Store.has_room_to_rewrite(self) -> Bool {
  @space.free + @change.taken.size >= @committed.reserve(@geometry()) - @committed.allowance.left()
}

// What a sector will hold once the change is committed and all written, unless it's dead.
pub spec fn Store.will_be_good(self, place: Place, checksum: u32) -> Bool {
  if @change.reused.get(place) is some(sector) { return checksum_of(sector) == checksum }
  @disk.sector(place) is none or is_good(@disk, place, checksum)
}

pub fn Store.spend(edit self, copies: Size) { @accounts.allowance.spend(copies) }

pub fn Store.refund(edit self, copies: Size) { @accounts.allowance.refund(copies) }

pub fn Store.note_replaced(edit self, copies: Size) { @change.replaced += copies }

pub fn Store.has_pending_change(self) -> Bool {
  @change.taken.size > 0 or @change.released.size > 0
}

pub fn Store.count_working(self, places: [Place]) -> Size {
  places.count(place => @disk.read(place) is not none)
}

fn Store.mend(edit self, copies: Copies, good: [u8]) -> Copies fails Problem {
  mended = replicas.mend(edit @disk, copies, good) catch _ { fail Problem.power_cut }
  @activity.copies_repaired += mended.rewritten
  mended.working
}

// Writes a sector, or if it's reused, keeps the bytes for after the commit.
fn Store.write_or_keep(edit self, place: Place, sector: [u8]) fails Problem {
  if @change.reused.has(place) { @change.reused[place] = sector } else { @write(place, sector) }
}

fn Store.write(edit self, place: Place, sector: [u8]) fails Problem {
  @disk.write(place, sector) catch _ { fail Problem.power_cut }
}
