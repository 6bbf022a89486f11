// A file system for worn disks, which keeps extra copies of the bookkeeping blocks that the most
// files depend on.

pub module

import ./core/anchor { Anchor, find_newest }
import ./core/block { Link }
import ./core/copies { Copies }
import ./core/disk
import ./core/folders { names_of }
import ./core/geometry
import ./core/problem
import ./core/rebalance { rebalance }
import ./core/scrub
import ./core/store { Store }
import ./core/survey
import ./core/tree { Tree }

pub const sector_size = geometry.sector_size

pub type Geometry = geometry.Geometry
pub type SurfaceCount = geometry.SurfaceCount
pub type TrackCount = geometry.TrackCount
pub type SlotCount = geometry.SlotCount
pub type Place = geometry.Place

pub type Disk = disk.Disk
pub type Damage = disk.Damage
pub type Scratch = disk.Scratch
pub type PowerCut = disk.PowerCut
pub type NotAnImage = disk.NotAnImage

pub type Problem = problem.Problem
pub type Entry = folders.Entry
pub type Activity = store.Activity
pub type BlockInfo = survey.BlockInfo
pub type Role = survey.Role
pub type Loss = scrub.Loss
pub type LossKind = scrub.LossKind

// A file system and the disk that it's on. A path is names with "/" between them.
//
// Nothing is cached, so every call reads the blocks on its path, checks each of their copies, and
// repairs the damaged ones. That's why the calls that only read also edit the volume.
pub type Volume { tree: Tree }
  // The allowance has paid for every extra copy that was written, and for none that was released.
  claim @tree.store.credit() == 0
  // No other call changes the allowance.
  claim every pub method except [set_allowance] { @allowance() == (old self).allowance() }

// Makes an empty volume, in place of whatever is on the disk. It will never keep more than
// `allowance` sectors of extra copies, unless `set_allowance` raises that.
pub fn Volume.format(take disk: Disk, allowance: Size) -> Volume fails Problem {
  claim if succeeds { result.allowance() == allowance }

  if allowance > disk.geometry.sectors() { fail Problem.full }

  root = Link { kind: :names, amount: 0 }
  var tree = Tree(Store(disk, Anchor { generation: 0, allowance, copies: Copies(), root }))
  tree.store.erase_other_anchors()
  tree.run((edit open) => folders.make_root(edit open))
  tree.run((edit open) => rebalance(edit open))
  Volume { tree }
}

// Opens the volume on a disk. This reads all of the bookkeeping, and repairs what it can.
pub fn Volume.mount(take disk: Disk) -> Volume fails Problem {
  // It goes on from the newest anchor, if that could have been written to this disk.
  claim before recover(opened) { find_newest(old disk) == opened.store.anchor }
  claim if find_newest(old disk) is some(found) and found.suits((old disk).geometry) {
    recover called
  }

  newest = find_newest(disk) else fail Problem.no_volume
  if not newest.suits(disk.geometry) { fail Problem.corrupt }

  var tree = Tree(Store(disk, newest))
  recover(edit tree)
  Volume { tree }
}

// Makes all of a mount's repairs.
fn recover(edit tree: Tree) fails Problem {
  proved require tree.store.credit() == 0
  claim tree.store.credit() == 0

  // A commit that was cut short is finished before the anchor that it replaced is given up.
  _ = tree.store.read_anchor()
  tree.store.erase_other_anchors()
  tree.run((edit open) => survey.open_all(edit open))
}

// Gives the disk back, with its power on. Every change is on it as soon as its call has returned.
pub fn Volume.unmount(take self) -> Disk {
  var unmounted = take @tree.store.disk
  unmounted.restore_power()
  unmounted
}

// Makes a folder, inside one that exists.
pub fn Volume.make_folder(edit self, path: Str) fails Problem {
  names = names_of(path)
  @tree.run((edit tree) => folders.make_folder(edit tree, names))
}

// Returns a folder's entries, in the order of their names' bytes.
pub fn Volume.list(edit self, path: Str) -> List<Entry> fails Problem {
  names = names_of(path)
  @tree.run((edit tree) => folders.list(edit tree, names))
}

// Returns what a listing would say about one file or folder.
pub fn Volume.describe(edit self, path: Str) -> Entry fails Problem {
  names = names_of(path)
  @tree.run((edit tree) => folders.describe(edit tree, names))
}

// Makes a file in a folder that exists, or replaces the file that's there.
pub fn Volume.write(edit self, path: Str, contents: [u8]) fails Problem {
  names = names_of(path)
  @tree.run((edit tree) => folders.write_file(edit tree, names, contents))
}

pub fn Volume.read(edit self, path: Str) -> List<u8> fails Problem {
  @read_part(path, 0, @tree.store.geometry().sectors() * sector_size)
}

// Returns `size` bytes of a file from `offset` on, or fewer if it ends first. Damage to the file's
// other sectors doesn't matter, so this can also save what's left of a damaged file.
pub fn Volume.read_part(edit self, path: Str, offset: Size, size: Size) -> List<u8> fails Problem {
  names = names_of(path)
  @tree.run((edit tree) => folders.read_file(edit tree, names, offset, size))
}

// Marks a file as one whose contents should be kept twice. It gets that second copy at once if
// there's room and what's left of the allowance can pay, and otherwise the call succeeds without
// it.
pub fn Volume.guard(edit self, path: Str) fails Problem {
  names = names_of(path)
  @tree.run((edit tree) => folders.set_guarded(edit tree, names, true))
}

// Takes a file's mark off, and gives its data's second copies back to the allowance.
pub fn Volume.unguard(edit self, path: Str) fails Problem {
  names = names_of(path)
  @tree.run((edit tree) => folders.set_guarded(edit tree, names, false))
}

// Moves or renames a file or a folder. `to` is its whole new path, which mustn't be taken. Only the
// blocks on the two paths are read, and only those below where the paths meet are recounted.
pub fn Volume.move(edit self, from: Str, to: Str) fails Problem {
  (from_names, to_names) = (names_of(from), names_of(to))
  @tree.run((edit tree) => folders.move(edit tree, from_names, to_names))
}

// Removes a file, even a damaged one, or an empty folder.
pub fn Volume.remove(edit self, path: Str) fails Problem {
  names = names_of(path)
  @tree.run((edit tree) => folders.remove(edit tree, names))
}

// Spends the allowance on the blocks that the most files now depend on, and on guarded files, the
// smallest first. Afterward no block has fewer copies than a less important one. Until the next
// call, a new file or folder gets a single copy and only a split moves any between blocks, so call
// this after a batch of changes. It reads all the bookkeeping. With no change or damage since the
// last call, it leaves no fewer extra copies, and exposes no file that was safe.
pub fn Volume.rebalance(edit self) fails Problem { @tree.run((edit tree) => rebalance(edit tree)) }

// Reads the whole volume, repairs every block and every sector of data that has a good copy, and
// returns what can't be read, in order of its path.
pub fn Volume.scrub(edit self) -> List<Loss> fails Problem {
  @tree.run((edit tree) => scrub.find_losses(edit tree))
}

// Repairs as a scrub does, and returns the paths of the guarded files that aren't safe yet, in
// order. Any other guarded file that still has its name survives the death of any one surface or
// track.
pub fn Volume.exposed(edit self) -> List<Text> fails Problem {
  // Repairs may gain or cost copies, so they're committed before the walk that counts those.
  _ = @scrub()
  @tree.run((edit tree) => scrub.find_exposed(edit tree))
}

// Gives up on the names in lost blocks, so that their folders can be listed and written again. A
// folder that was lost altogether becomes empty. Damaged files stay until they're removed.
pub fn Volume.forget_lost_names(edit self) fails Problem {
  @tree.run((edit tree) => scrub.forget_lost_names(edit tree))
}

// Describes every bookkeeping block that can be read, after repairing it. Parents come first.
pub fn Volume.blocks(edit self) -> List<BlockInfo> fails Problem {
  // Repairs move blocks, so they're committed before the walk that reports the places.
  @tree.run((edit tree) => survey.open_all(edit tree))
  @tree.run((edit tree) => {
    survey.open_all(edit tree)
    survey.describe_blocks(tree)
  })
}

// The sectors that are left for new files and folders, as far as is known. A free sector is only
// found to be dead when it's tried, so on a worn disk this may be too high until it's nearly full.
pub fn Volume.free_sectors(self) -> Size { max(@tree.store.room(), 0) }

pub fn Volume.allowance(self) -> Size { @tree.store.allowance().limit }

// Raises or lowers the allowance, and leaves the copies as they are, so rebalance to spend a raise.
// Each sector of allowance keeps two from files, and a raise fails with `:full` without those. It
// fails with `:allowance_in_use` if it's less than `extra_copies`.
pub fn Volume.set_allowance(edit self, allowance: Size) fails Problem {
  claim @allowance() == if succeeds { allowance } else { (old self).allowance() }

  @tree.store.set_allowance(allowance)
}

// How much of the allowance is in use.
pub fn Volume.extra_copies(self) -> Size {
  claim result == @tree.store.extras() + @tree.store.twins() and result <= @allowance()

  @tree.store.allowance().spent
}

pub fn Volume.disk(self) -> read Disk { @tree.store.disk }

// Damages the disk under the volume, which only finds out when it reads there.
pub fn Volume.damage(edit self, damage: Damage) { @tree.store.disk.damage(damage) }

// Lets this many more sectors be written, and cuts the power during the next one.
pub fn Volume.cut_power_after(edit self, writes: Size) { @tree.store.disk.cut_power_after(writes) }

pub fn Volume.activity(self) -> Activity { @tree.store.activity }
