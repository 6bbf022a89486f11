# wornfs
A file system for worn disks, as a Stet package. One scratch through a top folder can hide every file under it. So wornfs counts the files that are reached through each bookkeeping block, and spends an allowance that you set on extra copies of the blocks that matter most. The copies go on different surfaces and distant tracks of a simulated disk, and reading a block repairs its damaged ones. You can also *guard* a file, to have its contents kept twice from the same allowance.

Add it to a program with `stet add PATH-TO-THIS-FOLDER charity/wornfs`.

```stet
import charity/wornfs { Disk, Geometry, Volume }

fn main() {
  disk = Disk(Geometry { surfaces: 4, tracks: 200, slots: 16 })  // A sector is 1,024 bytes.
  var volume = Volume.format(disk, allowance: 32)
  volume.make_folder("/stock")
  volume.write("/stock/laptops.csv", "T480,12\n")
  volume.guard("/stock/laptops.csv")
  volume.rebalance()  // Do this after each batch of changes. Until then, a new block has one copy.
  for path in volume.exposed() { Console.print("{path} isn't safe yet") }

  volume.damage(:dead_surface(3))
  image = volume.unmount().to_image()  // These bytes can be kept in a file.

  var again = Volume.mount(Disk.from_image(image))
  Console.print(again.read("/stock/laptops.csv").utf8_lossy())
}
```

`stet run demo/main.stet` scratches two disks that hold the same 261 records. With no allowance it can read none of them afterward, and with 32 of the disk's 12,800 sectors it can read 243.

| A volume's call | What it does |
|-|-|
| `format`, `mount`, `unmount` | Start a volume on a disk, open one, and give the disk back. |
| `write`, `read`, `read_part` | Write a whole file, and read all or part of one. |
| `make_folder`, `list`, `describe`, `move`, `remove` | Work with names. A folder's entry says how many files are under it, and a file's whether it's guarded. |
| `guard`, `unguard`, `exposed` | Choose the files whose contents are kept twice, and repair and list those that aren't safe yet. |
| `rebalance` | Share out the allowance by the counts as they are now. |
| `set_allowance` | Raise or lower the allowance, and leave the copies as they are. |
| `scrub`, `forget_lost_names` | Repair every block and guarded file and list what's lost, and carry on without lost folders' names. |
| `blocks`, `allowance`, `extra_copies`, `free_sectors`, `activity` | Show where the copies are, and what's been used and done. |
| `damage`, `cut_power_after` | Garble or destroy sectors, tracks and surfaces, or cut the power partway through a call. |

Calls fail with a `Problem`, such as `:missing`, `:full` or `:lost`. **Only bookkeeping and guarded files are copied.** A scratch through any other file's data loses that data, and reading it fails with `:damaged_data`.

- **A guarded file isn't always safe.** `guard` and `write` succeed without its second copy if the allowance can't pay or there's no room, and a rebalancing may give that copy to a smaller file. A move or a split can leave a block above it with one copy. Ask `exposed`. A second copy costs a sector for each 1,024 bytes, and about one more for each 85 of those.
- **A disk that has a guarded file can't be mounted by an older version** of this package.
- **A call can succeed with fewer copies** than a block had, if there's no room for them all. A block that's changed can keep the places that it has, but a new one can't, such as half of a split or a replaced file's index. Only `blocks`, `extra_copies` and `exposed` show it.
- **On a full disk with few tracks, copies may be lost or close together.** Filling a disk that has about as few tracks as surfaces can cost even the top folder a copy.
- **If the anchor has no place for another copy, a rebalancing gives no other block one.** The anchor only goes in the first two sectors of up to 16 evenly spaced tracks, starting with track 0. A surface on which all of those are dead can't have a copy of it, however much else works there. So on two surfaces, a rebalancing then leaves no extra copies, and every guarded file is exposed.
- **A `mount` or a `format` that fails doesn't give the disk back.** Keep a copy of the disk, or its image, if you may want to try again.

## When guarded files stay exposed
If `exposed` still lists files after a rebalancing, the allowance is probably too small. Raise it by what their second copies cost, and rebalance again, since the raise itself makes no copies.

```stet
var needed = 0
for path in volume.exposed() { needed += volume.describe(path).bytes.ceil_div(1000) + 1 }
volume.set_allowance(volume.allowance() + needed)
volume.rebalance()
```

- **Then ask `exposed` again.** Folders' blocks may have taken some of the raise, and if so, repeat it. But no allowance helps a file that `scrub` lists as damaged, or a disk with room on only one surface.
- **Each sector of allowance keeps two from files.** So you can add at most half of `free_sectors`, and more fails with `:full`. Dead sectors don't count, so on a worn disk it may be less.
- **A raise usually can't be undone once a rebalancing has spent it,** so raise it by no more than you need. Lowering gives the sectors back at once, even on a full disk, but it gives up no copies. Below `extra_copies` it fails with `:allowance_in_use`, and a rebalancing spends all that it can.

## How it works
- An *anchor* leads to the top folder, a folder is a B-tree of names, and a file has an index of its sectors. A link to a block holds its count of files, its checksum and the places of its copies.
- A change writes new blocks and then a new anchor, so it happens completely or not at all.
- On a surface that's full, a changed block's extra copy is written over the old one, after the anchor. In a rebalancing, folders and guarded files can take over the sectors of copies that matter less.
- A move carries its count in its link. Only the ancestors below where its two paths meet are recounted.
- Each extra copy goes where it saves the most files on average, if one copy in 16 is lost. So a block gets its third copy when one with a sixteenth of its files gets its second. An allowance of twice the number of folder blocks, which hold 10 to 30 names each, is a good start.
- The halves of a block that splits get as many copies as it had. If the allowance can't pay for that, they take copies from each other and from the blocks above them, wherever a copy would save more files.
- A guarded file's index has room for a *twin* of each sector. In a rebalancing, guarded files get their second copies, the smallest first, just before any block with one file would get its own.

With a million files on eight surfaces, a write takes about 16 µs, a read 5 µs, and a mount or a rebalancing 1 to 2 s. If they're all guarded, a rebalancing or `exposed` takes 4 to 5 s. Lowering the allowance takes about 30 ms on the largest disk. A raise tries the free sectors that the allowance will keep, which takes about 25 ms for each million of the new allowance. test/large.stet prints these times. On two of the largest surfaces, reading a guarded file of 500 MB after one of them dies takes about 0.5 s, and guarding 190 MB across a wide scratch about 0.2 s. test/worn_speed.stet checks those.

## What's proved, and what's tested
A *good* copy is one that matches its checksum, and a *dead* one is on a sector that can't be read. Two gaps apply to all the rules below.
- The proofs are about calls that return or fail, and don't rule out a panic.
- Nothing proves that a copy is made when there's room for it. The proofs would allow one copy of everything. The tests compare full, worn disks with roomy ones, and the anchor's copies with the most that its sectors allow. On drawn disks with a full surface, they check that changes and rebalancings leave the folders their copies.

**Extra copies never exceed their allowance.**
- Proved: after every call, even one that fails, the volume's count of extra copies, `extra_copies`, is within the allowance. A mount, a scrub or a rebalancing counts them afresh, and gets the right number for the blocks that it reaches.
- Checked before every commit: that count matches the sectors that are in use. Checked on every mount: the links and the indexes list no more than the allowance.
- Only tested: that those three calls reach every block and count every twin, and that a change frees the right sectors. Copies under a lost block stay counted until one of those calls.

**The allowance is what you last set, and changing it loses nothing.**
- Proved while the volume stays mounted: after `set_allowance` it's the number that you asked for, or what it was if the call failed, and no other call changes it. With the power on, asking for the same number changes nothing, and nor does asking for less than `extra_copies`, which is refused.
- Proved of a change that succeeds: it writes an anchor with the new allowance and the same top folder, and changes no sector but the old anchor's and the new one's.
- Only tested: that no byte is lost, and that a mount finds the new allowance. After `:power_cut` it may find the old one or the new.
- Also only tested: that a change succeeds when there's room, and how many sectors are free afterward. The tests compare the largest raise with the sectors that really work, and read every sector of damaged volumes before and after.

**Two copies of a block, or of a sector of data, never share a surface or a track.**
- Proved: no list of copies, whether it's planned or read from the disk, has two that do. A new block is written to each working place in its list and nowhere else, or is held back for a place that's still in use. What's held back is written to just those places. A link or an index's entry reads back with the list that it was given.
- Checked on every call: the allocator's choices are apart.
- Only tested: that the tracks are distant, copying an unchanged block to a new place, and that what's held back is written after each commit and no sooner.

**After rebalancing, no block has fewer copies than a less important one.**
- Proved of the counts: a lost block has no files, a file's block has one, and a folder's block has the total of the blocks that were found under it.
- Proved of the plan: each block that isn't lost gets a copy, and none gets fewer than a block with a lower count.
- Proved of the sharing: blocks get all of the allowance that doesn't go to guarded files' data, unless each has 16 copies or is held back. If no place is found for one block's next copy, that holds back every block that's no more important. Where files are guarded, a block is also held back while an equally important one has fewer copies.
- Proved of each block as it's written: if it's neither split nor emptied, its new link, or the new anchor, lists as many copies as were planned.
- Checked on every call: a rebalancing only drops its plan, under the next rule, if the blocks are already balanced.
- Only tested: that those steps add up to a balanced disk, that the counts stored in the links agree with the plan's, and that each copy goes where it saves the most files.

**Rebalancing again, with no change or damage since the last, leaves no fewer extra copies, and exposes no guarded file that was safe.** That holds across a mount, and for disks from older versions.
- Checked on every such call: the plan is compared with the copies that there are, and is dropped if it's worse.
- Proved: the anchor's mark that the volume has changed reads back as it was written.
- Only tested: the rule itself, and that changes set that mark and rebalancings clear it.

**When a block splits, neither half goes without a copy that would save more files than one kept by the other half or a block above it,** if there's room and the block had that many. Several splits in one change are settled from the lowest up.
- Proved: the sharing gives no block more copies than it asks for, and no more in all than it's given to share. The allowance's proofs, above, cover splits too.
- Only tested: the rule itself, and that the other blocks keep their copies. The tests draw changes that split blocks at every level, and compare the folders' blocks before and after.

**A folder that has only gained names has at most two blocks for each.**
- Proved: each half of a block that splits has at least two entries.
- Only tested: the rule itself, with names of any length in several orders.

**One good copy is enough to read a block.**
- Proved: a block is taken for lost exactly when it has no good copy. Otherwise reading the block gives a good copy and mends the garbled ones, unless the power is cut or the disk was forged. Mending changes no other sector and no copy that's already right, even in a power cut.
- Proved of the anchor: it reads back as it was written, and one good copy in a place where a mount looks is enough to find it, or a newer one. Its other copies are mended in the same way.
- Only tested: that anchors are put where a mount looks, the rest of mounting, following a path to its blocks, and replacing a dead copy.

**A guarded file that isn't listed as exposed reads back whole after any one surface or track dies.** The list is only good until the next change, rebalancing or damage. It also leaves out files whose names are already lost, so ask `scrub` too.
- Proved: a sector of data can be read exactly when it has a good copy. A new twin is good unless its sector is dead, or has its bytes held back if that sector is still in use, and writing it changes no other sector. After a sector with a good copy is mended, every copy that isn't dead is good, and just those are counted.
- Only tested: the rule itself, which files are listed, replacing a dead twin, and that a second copy is given whole. The tests damage drawn volumes, compare the list with what's on the disk, and then destroy each surface and each track in turn.
- Also only tested: which files a rebalancing gives a second copy, against a plain model. That they get no more than is left of the allowance is checked on every call.

**Giving up second copies never loses a byte that could be read before.**
- Proved of each sector: the copy that's kept is good if either was, and choosing it writes nothing.
- Only tested: that unguarding and rebalancing put that copy in the index, even if part of the index is lost.

Also only tested: the files' contents, which counts a move touches, that a refused change or a read costs no block a working copy, and recovery from a full disk or a power cut. Those tests include random calls that are compared with a plain Map, with and without damage that loses files, and a power cut at each write of a dozen sample calls and of a mount's own repairs.
