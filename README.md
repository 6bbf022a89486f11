# wornfs
wornfs is a file system for worn disks, as a Stet package. One scratch through a top folder can hide every file under it. So wornfs counts the files that depend on each piece of its bookkeeping, and keeps extra copies of the pieces that matter most. You say how much room it may spend on them. The copies go on different surfaces and distant tracks of a simulated disk, and reading repairs the damaged ones.

It doesn't copy a file's contents unless you *guard* that file. A scratch through any other file's data loses that data.

## Try it
With this folder named wornfs, run these commands in the folder above it.

```sh
stet new stock tool empty
cd stock
stet add ../wornfs charity/wornfs
```

Put this in src/main.stet. It guards a file, destroys one of the disk's four surfaces, and reads the file back.

```stet
import charity/wornfs { Disk, Geometry, Volume }

fn main() {
  disk = Disk(Geometry { surfaces: 4, tracks: 200, slots: 16 })
  var volume = Volume.format(disk, allowance: 32)
  volume.make_folder("/stock")
  volume.write("/stock/laptops.csv", "T480,12")
  volume.guard("/stock/laptops.csv")
  volume.rebalance()  // Do this after each batch of changes. Until then, a new block has one copy.

  volume.damage(:dead_surface(0))
  image = volume.unmount().to_image()  // These bytes can be kept in a file.

  var again = Volume.mount(Disk.from_image(image))
  Console.print(again.read("/stock/laptops.csv").utf8_lossy())

  // Ask both questions, since `exposed` leaves out a file whose folder is lost.
  Console.print("Lost: {again.scrub().map(loss => loss.path)}")
  Console.print("Not safe yet: {again.exposed()}")
}
```

`stet run` then prints this.

```text
T480,12
Lost: []
Not safe yet: []
```

For a larger example, run `stet run demo/main.stet` in this folder. It scratches two disks that hold the same 261 records. With no extra copies it can read none of them afterward, and with 32 of the disk's 12,800 sectors spent on copies it can read 243.

## How it works
**The disk** has surfaces, each surface has tracks, and each track has slots for sectors of 1,024 bytes. A track is the same ring on every surface. A *garbled* sector reads back wrong until it's written again, and a *dead* one can never be read. A *volume* is a file system on such a disk.

**A block** is one sector of bookkeeping. A folder is a tree of blocks that hold 10 to 30 names each, and a block that outgrows its sector *splits* into two halves. A file's blocks are its *index*, which lists the sectors of its data. The link to a block holds its count of files, its checksum and the places of its copies, and a copy is *good* if it matches that checksum. A move carries its count in its link, so only the folders below where its two paths meet are recounted.

**The anchor** is the block that leads to the top folder, and it's what a mount looks for. The first two sectors of up to 16 evenly spaced tracks, starting with track 0, are kept for it. A change writes new blocks and then a new anchor, so it happens completely or not at all. If a surface is full, a changed block's extra copy is written over the old one, after the anchor.

**The allowance** is how many sectors the extra copies may take. Each block's first copy is free, and its others count, even the anchor's. No two copies of a block share a surface or a track, so the disk's shape limits how many it can have. Each sector of allowance keeps two from files, one for a copy and one for its replacement during a change. Twice the number of folder blocks is a good allowance to start with.

**A rebalancing** shares out the whole allowance afresh. Each extra copy goes where it saves the most files on average, if one copy in 16 is lost. So a block gets its third copy when one with a sixteenth of its files gets its second. Where room is short, folders and guarded files can take over the sectors of copies that matter less.

Between rebalancings, only a split moves copies from one block to another. Its halves get as many copies as the block had. If the allowance can't pay for that, they take copies from each other and from the blocks above them, wherever a copy would save more files.

**A guarded file** can have a *second copy*, which is a *twin* of each sector of its data and a second copy of its index. That costs a sector of allowance for each 1,024 bytes, and about one more for each 85 of those. In a rebalancing, guarded files have their turn just before any block with one file would get its second copy, and the smallest goes first. A guarded file is *exposed* while it, or any block above it, lacks two good copies.

## The calls
| A volume's calls | What they do |
|-|-|
| `format`, `mount`, `unmount` | These start a volume on a disk, open one, and give the disk back. |
| `write`, `read`, `read_part` | These write a whole file, and read all or part of one. |
| `make_folder`, `list`, `describe`, `move`, `remove` | These work with names. A folder's entry says how many files are under it, and a file's says whether it's guarded. |
| `guard`, `unguard` | These choose the files whose contents are kept twice. |
| `rebalance` | This shares out the allowance by the counts as they are now. |
| `set_allowance` | This raises or lowers the allowance. It gives and takes no copies, and moves none but the anchor's. |
| `scrub`, `exposed` | Both repair every block and every guarded file. The first lists what's lost, and the second lists the guarded files that aren't safe yet. |
| `forget_lost_names` | This gives up on the names in lost blocks, so that their folders can be used again. |
| `blocks`, `allowance`, `extra_copies`, `free_sectors`, `activity` | These show where the copies are, and what's been used and done. |
| `damage`, `cut_power_after` | These garble or destroy sectors, tracks and surfaces, or cut the power partway through a call. |

A call fails with a `Problem`, such as `:missing` or `:full`. It's `:lost` if a block has no good copy, and `:damaged_data` if a sector of data has none. wornfs.stet describes each call, and NOTES.md has the finer rules.

## When guarded files stay exposed
If `exposed` still lists files after a rebalancing, the allowance is probably too small. Raise it by what their second copies cost, and rebalance again, since the raise itself makes no copies.

```stet
var needed = 0
for path in volume.exposed() { needed += volume.describe(path).bytes.ceil_div(1000) + 1 }
volume.set_allowance(volume.allowance() + needed)
volume.rebalance()
```

- **Then ask `exposed` again, and repeat the raise if you have to.** Folders take a raise first, so repeating a small one can take many rounds. It took 128 for one guarded file among 3,000 records, starting from an allowance of 15. No allowance helps a file that `scrub` lists as damaged, or a disk with room on only one surface.
- **You can add at most half of `free_sectors`,** and more fails with `:full`. Dead sectors don't count, so on a worn disk it may be less.
- **A raise usually can't be undone once a rebalancing has spent it,** so raise by no more than you need. Lowering gives the sectors back at once, even on a full disk, but it gives up no copies. Below `extra_copies` it fails with `:allowance_in_use`, and that number includes dead copies until a call finds them.

## Limits
### Guarded files
- A guarded file isn't always safe, so ask `exposed`. `guard` and `write` succeed without its second copy if the allowance can't pay or there's no room, and a rebalancing may give that copy to a smaller file. A move or a split can leave a block above it with one copy.
- `exposed` leaves out a guarded file whose folder is lost, so call `scrub` too.
- A guarded file with a lost sector or a lost index block loses its other second copies at the next rebalancing. Save what's left of it first, with `read_part`.
- An older version of this package, from before there were guarded files, can't mount a disk that has one. Its own disks still mount, with nothing guarded.

### Full and worn disks
- A call can succeed with fewer copies than a block had, if there's no room for them all. A block that's changed can keep the places that it has, but a new one can't, such as half of a split or a replaced file's index. Only `blocks`, `extra_copies` and `exposed` show it.
- On a nearly full disk, copies may be on neighboring tracks. Filling a disk that has about as few tracks as surfaces can cost even the top folder a copy.
- If the anchor has no place for another copy, a rebalancing gives no other block one. A surface on which all of the anchor's sectors are dead can't have a copy of it, however much else works there. So on two surfaces, a rebalancing then leaves no extra copies, and every guarded file is exposed.
- `forget_lost_names` can fail with `:full`. Removing another file makes room.

### The simulated disk
- A `mount` or a `format` that fails doesn't give the disk back. If you may want to try again, keep a copy of the disk or its image, which the call won't change.
- `damage` stops the program if the place isn't on the disk. A scratch whose tracks are in falling order does nothing.
- The disk takes memory by whole tracks, and extra copies are spread over many. On a disk of 4 surfaces, 65,536 tracks and 255 slots, 15,000 extra copies took the program from 0.4 GB to 4.2 GB.

### Speed
With a million files on eight surfaces, a write takes about 16 µs, a read 5 µs, and a mount or a rebalancing 1 to 2 s. If they're all guarded, a rebalancing or `exposed` takes 4 to 5 s. Lowering the allowance takes about 30 ms on the largest disk. A raise tries the free sectors that the allowance will keep, which takes about 25 ms for each million of the new allowance. test/large.stet prints these times.

On two of the largest surfaces, reading a guarded file of 500 MB after one of them dies takes about 0.5 s, and guarding 190 MB across a wide scratch about 0.2 s. test/worn_speed.stet checks those.

## What's proved, and what's tested
`stet prove --thorough` runs the proofs, and `stet test --thorough --scripts` runs the tests. Each file in tests/ has one subject.

Each rule below has parts that are proved for every input, and parts that are only tested. Some parts are checked by the program as it runs. Two gaps apply to all of them.
- The proofs are about calls that return or fail, and don't rule out a panic.
- Nothing proves that a copy is made when there's room for it, so the proofs would allow one copy of everything. The tests compare full, worn disks with roomy ones, and the anchor's copies with the most that its sectors allow. On drawn disks with a full surface, they check that changes and rebalancings leave the folders their copies.

**Extra copies never exceed their allowance.**
- It's proved that `extra_copies` is within the allowance after every call, even one that fails. It's also proved that a mount, a scrub or a rebalancing counts them afresh, and gets the right number for the blocks that it reaches.
- Before every commit, the program checks that this count matches the sectors that are in use. On every mount, it checks that the links and the indexes list no more than the allowance.
- It's only tested that those three calls reach every block and count every twin, and that a change frees the right sectors. Copies under a lost block stay counted until one of those calls.

**The allowance is what you last set, and changing it loses nothing.**
- It's proved that, while the volume stays mounted, `set_allowance` leaves the number that you asked for, or the old one if it failed, and that no other call changes it. With the power on, asking for the same number changes nothing, and nor does asking for less than `extra_copies`, which is refused.
- It's proved that a change that succeeds writes an anchor with the new allowance and the same top folder, and changes no sector but the old anchor's and the new one's.
- It's only tested that no byte is lost, and that a mount finds the new allowance. After `:power_cut` it may find the old one or the new.
- It's also only tested that a change succeeds when there's room, and how many sectors are free afterward. The tests compare the largest raise with the sectors that really work, and read every sector of damaged volumes before and after.

**Two copies of a block, or of a sector of data, never share a surface or a track.**
- It's proved that no list of copies has two that do, whether it's planned or read from the disk. A new block is written to each working place in its list and nowhere else, or is held back for a place that's still in use. What's held back is written to just those places. A link or an index's entry reads back with the list that it was given.
- On every call, the program checks that the places it chose are apart.
- It's only tested that the tracks are distant, that an unchanged block is rightly copied to a new place, and that what's held back is written after each commit and no sooner.

**After rebalancing, no block has fewer copies than a less important one.**
- The counts are proved right: a lost block has no files, a file's block has one, and a folder's block has the total of the blocks that were found under it.
- It's proved that the plan gives a copy to each block that isn't lost, and gives none fewer than a block with a lower count.
- It's proved that blocks get all of the allowance that doesn't go to guarded files' data, unless each has 16 copies or is held back. If no place is found for one block's next copy, that holds back every block that's no more important. Where files are guarded, a block is also held back while an equally important one has fewer copies.
- It's proved that when a block is written, and is neither split nor emptied, its new link or the new anchor lists as many copies as were planned.
- Before a rebalancing drops its plan, under the next rule, it checks that the blocks are already balanced.
- It's only tested that those steps add up to a balanced disk, that the counts stored in the links agree with the plan's, and that each copy goes where it saves the most files.

**Rebalancing again, with no change or damage since the last, leaves no fewer extra copies, and exposes no guarded file that was safe.** That holds across a mount, and for disks from older versions.
- Every such call compares its plan with the copies that there are, and drops the plan if it's worse.
- It's proved that the anchor's mark that the volume has changed reads back as it was written.
- The rule itself is only tested, and so is that changes set that mark and rebalancings clear it.

**When a block splits, neither half goes without a copy that would save more files than one kept by the other half or a block above it,** if there's room and the block had that many. Several splits in one change are settled from the lowest up.
- It's proved that the sharing gives no block more copies than it asks for, and no more in all than it's given to share. The allowance's proofs, above, cover splits too.
- The rule itself is only tested, and so is that the other blocks keep their copies. The tests draw changes that split blocks at every level, and compare the folders' blocks before and after.

**A folder that has only gained names has at most two blocks for each.**
- It's proved that each half of a block that splits has at least two entries.
- The rule itself is only tested, with names of any length in several orders.

**One good copy is enough to read a block.**
- It's proved that a block is taken for lost exactly when it has no good copy. Otherwise reading the block gives a good copy and mends the garbled ones, unless the power is cut or the disk was forged. Mending changes no other sector and no copy that's already right, even in a power cut.
- It's proved that the anchor reads back as it was written, and that one good copy in a place where a mount looks is enough to find it, or a newer one. Its other copies are mended in the same way.
- It's only tested that anchors are put where a mount looks. The rest of mounting, following a path to its blocks, and replacing a dead copy are only tested too.

**A guarded file that isn't listed as exposed reads back whole after any one surface or track dies.** The list is only good until the next change, rebalancing or damage, and it leaves out files whose names are already lost.
- It's proved that a sector of data can be read exactly when it has a good copy. A new twin is good unless its sector is dead, or has its bytes held back if that sector is still in use, and writing it changes no other sector. After a sector with a good copy is mended, every copy that isn't dead is good, and just those are counted.
- The rule itself is only tested, and so are which files are listed, the replacing of a dead twin, and that a second copy is given whole. The tests damage drawn volumes, compare the list with what's on the disk, and then destroy each surface and each track in turn.
- Which files a rebalancing gives a second copy is only tested, against a plain model. On every call, the program checks that they get no more than is left of the allowance.

**Giving up second copies never loses a byte that could be read before.**
- It's proved, for each sector, that the copy that's kept is good if either was, and that choosing it writes nothing.
- It's only tested that unguarding and rebalancing put that copy in the index, even if part of the index is lost.

**The rest is only tested.** That covers the files' contents, which counts a move touches, that a refused change or a read costs no block a working copy, and recovery from a full disk or a power cut. Those tests include random calls that are compared with a plain Map, with and without damage that loses files. They also cut the power at each write of a dozen sample calls, and of a mount's own repairs.
