# wornfs
A file system for worn disks, as a Stet package. One scratch through a top folder can hide every file under it. So wornfs counts the files that are reached through each bookkeeping block, and spends a fixed allowance on extra copies of the blocks that matter most. The copies go on different surfaces and distant tracks of a simulated disk, and reading a block repairs its damaged ones.

Add it to a program with `stet add PATH-TO-THIS-FOLDER charity/wornfs`.

```stet
import charity/wornfs { Disk, Geometry, Volume }

fn main() {
  disk = Disk(Geometry { surfaces: 4, tracks: 200, slots: 16 })  // A sector is 1,024 bytes.
  var volume = Volume.format(disk, allowance: 32)
  volume.make_folder("/stock")
  volume.write("/stock/laptops.csv", "T480,12\n")
  volume.rebalance()  // Do this after each batch of changes. Until then, a new block has one copy.

  volume.damage(:dead_surface(3))
  image = volume.unmount().to_image()  // These bytes can be kept in a file.

  var again = Volume.mount(Disk.from_image(image))
  Console.print(again.read("/stock/laptops.csv").utf8_lossy())
}
```

`stet run demo/main.stet` scratches two disks that hold the same 261 records. With no allowance it can read none of them afterward, and with 32 of the disk's 12,800 sectors it can read 243.

| A volume's call | What it does |
|-|-|
| `format`, `mount`, `unmount` | Start a volume on a disk, open one, and give the disk back. |
| `write`, `read`, `read_part` | Write a whole file, and read all or part of one. |
| `make_folder`, `list`, `describe`, `move`, `remove` | Work with names. Each folder's entry says how many files are under it. |
| `rebalance` | Share out the allowance by the counts as they are now. |
| `scrub`, `forget_lost_names` | Repair every block and list what's lost, and carry on without lost folders' names. |
| `blocks`, `allowance`, `extra_copies`, `free_sectors`, `activity` | Show where the copies are, and what's been used and done. |
| `damage`, `cut_power_after` | Garble or destroy sectors, tracks and surfaces, or cut the power partway through a call. |

Calls fail with a `Problem`, such as `:missing`, `:full` or `:lost`. **Only bookkeeping is copied.** A scratch through a file's own data loses that data, and reading it fails with `:damaged_data`.

## How it works
- An *anchor* leads to the top folder, a folder is a B-tree of names, and a file has an index of its sectors. A link to a block holds its count of files, its checksum and the places of its copies.
- A change writes new blocks and then a new anchor, so it happens completely or not at all.
- A move carries its count in its link. Only the ancestors below where its two paths meet are recounted.
- Each extra copy goes where it saves the most files on average, if one copy in 16 is lost. So a block gets its third copy when one with a sixteenth of its files gets its second. An allowance of twice the number of folder blocks, which hold 10 to 30 names each, is a good start.

With a million files on eight surfaces, a write takes about 16 µs, a read 5 µs, and a mount or a rebalancing 1 to 2 s. test/large.stet prints these times.

## What's proved, and what's tested
Proved:
- No list of a block's copies, whether it's planned or read from the disk, has two on one surface or one track. The allocator's choices are checked against this on every call. That blocks are written where their lists say is only tested.
- The plan that a rebalancing makes gives every block a copy, gives none fewer copies than a less important one, and has no more extra copies than the allowance. That it's given the right counts, uses all of the allowance that it can, and is carried out is only tested.
- The search for a block's contents succeeds exactly when some copy matches the checksum, and returns such a copy. Repairing the others is only tested.

Checked on every call: the running count of extra copies never passes the allowance. That it matches the disk is tested.

Only tested: the files' contents, the counts and which of them a move touches, mounting, and recovery from a full disk or a power cut. Those tests include random calls that are compared with a plain Map, and a power cut at each write of five sample changes.
