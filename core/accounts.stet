// What a volume's sectors are used for, and how many of the free ones have to be kept from files.
import ./allowance { Allowance }
import ./block { Kind }
import ./copies { Copies }
import ./geometry { Geometry }

pub data Accounts {
  allowance: Allowance,
  // File data and first copies.
  sectors: Size = 0,
  // The other copies that have been written, and not released, of blocks and of data.
  extras: Size = 0,
  twins: Size = 0,
  // Blocks that may have to be written again when something under them changes. That's all but the
  // blocks of chunks of files that aren't guarded.
  parents: Size = 0,
}

// The sectors that are kept for the unspent allowance, and so that every parent and every extra
// copy can be replaced in one change. That's why a full volume can still unguard, remove
// and rebalance.
pub fn Accounts.reserve(self, geometry: Geometry) -> Size {
  @parents + @allowance.left() + @allowance.limit + slack(geometry)
}

pub fn Accounts.add_block(edit self, kind: Kind, copies: Copies) {
  @sectors += 1
  @extras += copies.extras()
  if kind is not :chunks { @parents += 1 }
}

pub fn Accounts.remove_block(edit self, kind: Kind, copies: Copies) {
  @sectors -= 1
  @extras -= copies.extras()
  if kind is not :chunks { @parents -= 1 }
}

// How many sectors the spare zone should have.
pub fn spare_sectors(geometry: Geometry, allowance: Size) -> Size {
  2 * allowance + slack(geometry)
}

// Free sectors are no use to a block if they're on the surfaces or tracks of its other copies.
fn slack(geometry: Geometry) -> Size { 2 * geometry.surfaces * geometry.most_copies() }
