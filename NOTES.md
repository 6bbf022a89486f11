# Notes
README.md explains the words that are used here.

## Rules that must always hold
1. The extra copies, with those of data, never take more sectors than the allowance. The allowance is the number that I last set, also after mounting.
2. Two copies of a block, or of a sector of data, never share a surface or a track.
3. After rebalancing, no block has fewer copies than a block that fewer files depend on.
4. One good copy is enough to read a block or a sector of data, and reading it repairs the others.
5. Each block's count is the number of files that are reached through it, and a move recounts only the ancestors that gain or lose files.
6. I get back the bytes that I wrote, or I'm told that they're lost. I never get other bytes.
7. A change happens completely or not at all, even if the disk is full or the power fails.
8. When a block splits, neither half goes without a copy that would save more files than one kept by the other half or a block above it, if there's room for it and the block had that many.
9. A change that's refused, a read, a listing or a description costs no block a working copy.
10. A guarded file that isn't listed as exposed reads back whole after any one surface or any one track dies.
11. Giving up second copies, or changing the allowance, never loses a byte that could be read before, even if the power fails.
12. A folder to which names have only been added has at most two blocks for each name, or one if it's empty.
13. Rebalancing again, with no change or damage since the last, leaves no fewer extra copies, and exposes no guarded file that was safe. That holds across a mount, and for disks that an older version wrote. Such a disk counts as unchanged if it's balanced and undamaged, even if it was in fact changed.

## Other rules

### Names and files
- A name is up to 255 bytes, and is compared byte by byte. "." and ".." are refused, and a path's empty parts are ignored.
- A move never replaces what's at its target, and moving a path to itself does nothing. It may write the ancestors that it doesn't recount, since each block holds its children's checksums.
- Replacing a file needs room for the new contents, and their index, beside the old.
- A folder's blocks are freed when they're empty, and aren't merged before that.

### Room
- Beside the sectors that the allowance keeps from files, one is kept for each block that links to others or indexes a guarded file, and so is a little slack. That's all the room that a rebalancing needs for the copies that blocks already have, so a full volume can still unguard, remove and rebalance.
- The room that's kept is spread over all the surfaces that have any. Its sectors are tried as the volume fills, and dead ones don't count. Later damage can still take it, if it leaves too few free sectors or comes when the volume is nearly full.
- On a nearly full disk, files' index blocks may go without some of their copies.
- The anchor gets its copies if any choice of its working sectors keeps them apart. One of them must be a sector that the last anchor didn't have, and one sector is left for the next.
- A copy that the anchor gives up, to a split or in a rebalancing, lowers `free_sectors` by one. On a full volume it comes out of the slack, and the change isn't refused for it.

### Copies between rebalancings
- A block keeps its working copies when it's changed, so long as one free sector is apart from all but one of them. The exception is a block that splits, and those above it.
- A file that's replaced keeps its top block's number of copies, if there's room for them beside the old.
- What a split can spend includes the copies of blocks that the same move empties. If the halves and the blocks above them have to share, they go by the counts after the change. None gets more than it had, and no other block's copies change.
- In a tie, a block above keeps its copy, and the earlier half comes before the later. If one change splits several blocks, the lowest is settled against the blocks above it as they are before their own splits.

### Rebalancing
- Formatting rebalances the volume. After that, only the caller does.
- Of two equally important blocks, the one nearer the top gets a copy first. Blocks that no file depends on get what's left over.
- Where no sector is free, a guarded file, or a copy that comes before the guarded files, takes over the sector of an extra copy of a block that lists an unguarded file's data. Failing that, a folder block's second copy takes one from the data of the last guarded file to have its turn, and then from the least important block that comes after it.
- If there's no place for a block's nth copy, no less important block gets an nth, and some of the allowance may go unspent. So if a block that several files depend on has no place for its second, every guarded file is passed over. The sectors that a rebalancing frees may let the next one make more copies.
- The first rebalancing after a change writes an anchor, even if it moves no copy.

### Damage and power cuts
- A garbled copy is repaired in place, and a dead one somewhere else. If there's no room for that, the call still succeeds, the copy goes back to the allowance, and `copies_repaired` doesn't count it. Blocks have the first call on the room, before data.
- A call that fails still replaces the dead copies that it came across. It replaces none if a block above them has no room for its working copies beside the old ones, and the same goes for reading, listing, describing, and a repeated `guard` or `unguard`.
- A read checks both copies of the data that it reads, a scrub checks all of it, and a rebalancing that of each file that it can pay for. A mount checks none.
- A lost block's files stop counting, and their space is recovered, at the next `mount`, `rebalance`, `scrub`, `blocks` or `forget_lost_names`.
- Until a folder's lost names are forgotten, a name that sorts beside them may also give `:lost` once it's been removed.
- After `:power_cut`, the change may or may not have happened, and every call that uses the disk fails until the volume is unmounted and mounted again. A copy that was being written over an old one may be garbled until it's next read.
- A mount writes the missing copies of the newest anchor before it erases the older ones, and leaves no older one behind.
- The simulated disk keeps its writes in order, its damage is permanent, and a sector that can be read can be written. Damage is found by a 32-bit checksum, so about one garbled sector in four billion would pass.

### Changing the allowance
- A raise tries the free sectors that will be kept, so one that's refused may lower `free_sectors`.
- If damage leaves no room for the anchor's working copies beside the old ones, the call fails with `:full`, even to lower the allowance.
- Asking for the same allowance reads and writes nothing, but still fails after `:power_cut`.

### Guarded files
- The mark survives moves, replacement and mounting, and a move keeps the file's copies.
- A second copy is one more copy of each sector of the file's data, and a second of each of its index blocks that has only one. It's given whole or not at all. Data never gets a third copy, isn't a block for rule 3 or in `blocks`, and gives no copies to a split.
- Guarding a file, or replacing a guarded one, gives it its second copy at once if it can, counting what the old contents give back. The blocks above the file have the first call on the room. Repeating `guard` changes nothing, even if the second copy could now be paid for.
- In a rebalancing, files of the same size have their turns in order of their paths' bytes, and a second copy includes the blocks above the file that no other file depends on. A file that can't be paid for, or has no room, is passed over.
- A file with a sector that has no good copy, or with a lost index block, can be guarded and unguarded, but is given no second copy. If its whole index is lost, changing its mark also stops it counting as a file.
- Unguarding gives the data's second copies back at once, and the index keeps its own.
- An index block lists 85 sectors of a guarded file, and 127 of any other. So guarding and unguarding write the index again, and guarding may fail with `:full`. The new blocks take over the old ones' numbers of copies, the top block first, and any further block starts with one.
- A guarded file is exposed unless each sector of its data, each of its index blocks and each block above it, including the anchor, has two good copies. `exposed` lists those files in order of path.
