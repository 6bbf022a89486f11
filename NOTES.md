# Notes

## Open question
**Should a disk from an older version count as unchanged when it's first rebalanced?** Its anchor doesn't say. Rule 15 has to hold for such disks, so one that's balanced and undamaged is taken to be unchanged. If it was in fact changed, say by guarding a smaller file, a rebalancing won't take a safe file's copy for that until after the next change of any kind.

## Rules that must always hold
1. The extra copies, with those of data, never take more sectors than the allowance.
2. Two copies of a block, or of a sector of data, never share a surface or a track.
3. After rebalancing, no block has fewer copies than a block that fewer files depend on.
4. One good copy is enough to read a block or a sector of data, and reading it repairs the others.
5. Each block's count is the number of files that are reached through it, and a move recounts only the ancestors that gain or lose files.
6. I get back the bytes that I wrote, or I'm told that they're lost. I never get other bytes.
7. A change happens completely or not at all, even if the disk is full or the power fails.
8. When a block splits, neither half goes without a copy that would save more files than one kept by the other half or a block above it, if there's room for it and the block had that many.
9. A change that's refused, a read, a listing or a description costs no block a working copy.
10. A guarded file that isn't listed as exposed reads back whole after any one surface or any one track dies.
11. Giving up second copies never loses a byte that could be read before.
12. Once `set_allowance` succeeds, the allowance is the number that I asked for, also after mounting, and no other call changes it.
13. Changing the allowance never loses a byte that could be read before, even if the power fails.
14. A folder to which names have only been added has at most two blocks for each name, or one if it's empty.
15. Rebalancing again, with no change or damage since the last, leaves no fewer extra copies, and exposes no guarded file that was safe. That holds across a mount, and for disks that an older version wrote.

## Other rules
- A track is the same ring on every surface, so a block has at most `min(surfaces, tracks)` copies.
- A move leaves the common ancestors uncounted, and may write them again, since each block holds its children's checksums.
- Rebalancing happens on formatting and when the caller asks, and holds none of the allowance back.
- A call that has no room for all of a block's copies succeeds with fewer.
- The allowance is in sectors, is chosen on formatting, and is changed by `set_allowance`. A block's first copy is free, and the anchor's others count like any block's.
- An allowance of n keeps 2n sectors from files: n for the copies, and n for their replacements while a change is written. One sector for each block that links to others or indexes a guarded file, and a little slack, are kept too, so a full volume can still unguard, remove and rebalance. Those sectors are tried as the volume fills, and dead ones don't count. Later damage can still take that room, if it leaves too few free sectors or comes when the volume is nearly full.
- The room that's kept is spread over all the surfaces that have any, so filling a disk doesn't cost its folders their copies, unless it has about as few tracks as surfaces. On a nearly full disk, copies may be on neighboring tracks, and files' index blocks may go without some.
- Two sectors on each surface of up to 16 tracks are only for anchors. The anchor gets its copies if any choice of those that work keeps them apart. One of them must be a sector that the last anchor didn't have, and one sector is left for the next.
- Between rebalancings, a block keeps its working copies when it's changed, so long as one free sector is apart from all but one of them. The exception is a block that splits, and those above it. A file that's replaced keeps its top block's number of copies, if there's room for them beside the old.
- A changed block's copy that has nowhere else to go is written over the old one, after the commit, and so is one that takes over another's sector. A power cut can leave that copy garbled until it's next read.
- The halves of a block that splits get as many copies as it had, if what's left of the allowance can pay. That includes the copies of blocks that the same move empties. Otherwise the halves, and the blocks above them up to the anchor, share what they have by each copy's worth, reckoned as in a rebalancing by the counts after the change. None gets more than it had, and no other block's copies change.
- In a tie, a block above keeps its copy, and the earlier half comes before the later. If one change splits several blocks, the lowest is settled first, against the blocks above it as they are before their own splits.
- A copy that the anchor gives up, to a split or in a rebalancing, lowers `free_sectors` by one. On a full volume it comes out of the slack, and the change isn't refused for it.
- The anchor says whether anything has been written since the last rebalancing, so the first one after a change writes an anchor even if it moves no copy.
- A rebalancing needs a free sector for each block that links to others or indexes a guarded file, and no more room for the copies that a block already has.
- Where no sector is free, a guarded file, or a copy that comes before the guarded files, takes over the sector of an extra copy of a block that lists an unguarded file's data. Failing that, a folder block's second copy takes one from the data of the last guarded file to have its turn, and then from the least important block that comes after it.
- If a rebalancing has no place for a block's nth copy, no less important block gets an nth, and some of the allowance may go unspent. The sectors that it frees may let the next one make more copies.
- Of two equally important blocks, the one nearer the top gets a copy first. Blocks that no file depends on get what's left over.
- A garbled copy is repaired in place, and a dead one somewhere else. If there's no room for that, the read still succeeds, and `copies_repaired` doesn't count that copy.
- A call that fails still replaces the dead copies that it came across. It replaces none if a block above them has no room for its working copies beside the old ones, and the same goes for reading, listing, describing, and a repeated `guard` or `unguard`.
- A lost block's files stop counting, and their space is recovered, at the next `mount`, `rebalance`, `scrub`, `blocks` or `forget_lost_names`.
- Until a folder's lost names are forgotten, a name that sorts beside them may also give `:lost` once it's been removed.
- Replacing a file needs room for the new contents, and their index, beside the old.
- A move never replaces what's at its target. Moving a path to itself does nothing.
- A name is up to 255 bytes, and is compared byte by byte. "." and ".." are refused, and a path's empty parts are ignored.
- A folder's blocks are freed when they're empty, and aren't merged before that. So a folder that an older version bloated doesn't shrink.
- After `:power_cut`, the change may or may not have happened, and the volume reads and writes nothing until it's unmounted and mounted again.
- A mount writes the missing copies of the newest anchor before it erases the older ones, and leaves no older one behind.
- A `mount` or a `format` that fails doesn't give the disk back. A caller who kept the disk has it as it was before the call.
- The simulated disk keeps its writes in order, its damage is permanent, and a sector that can be read can be written. Damage is found by a 32-bit checksum, so about one garbled sector in four billion would pass.

## Changing the allowance
- It moves no copy but the anchor's, and gives or takes none. Later guards, replacements, splits and rebalancings draw on the new allowance.
- A raise fails with `:full` unless there are two free sectors for each that's added. They and the room that's already kept are tried first, and dead ones don't count, so a refusal may lower `free_sectors`.
- Lowering needs no free sectors, and gives two back for each at once. It gives up no copies, so it's refused below `extra_copies`, which counts dead copies and those under a lost block until a call finds them.
- The anchor is written again, and its dead copies are replaced or given up as in any change. If damage to the sectors that are kept for anchors leaves no room for its working copies beside the old ones, the call fails with `:full`, even to lower the allowance.
- Asking for the same allowance reads and writes nothing. After `:power_cut` it fails as any call does, since the disk may hold another.

## Guarded files
- The mark survives moves, replacement and mounting, and a move keeps the file's copies. Disks from before there were guarded files mount with nothing guarded.
- A *second copy* is one more copy of each sector of the file's data, and a second of each of its index blocks that has only one. It's given whole or not at all, and paid from the allowance. Data never gets a third copy, isn't a block for rule 3 or in `blocks`, and gives no copies to a split.
- Guarding a file, or replacing a guarded one, gives it its second copy at once if there's room and what's left of the allowance can pay, counting what the old contents give back. Otherwise the call succeeds without it. The blocks above the file have the first call on the room.
- Repeating `guard` changes nothing, even if the second copy could now be paid for.
- A rebalancing decides afresh, but leaves the volume as it is where that would break rule 15. Guarded files have their turn just before any block that only one file depends on would get a second copy, the smallest in bytes first, and equals in order of their paths' bytes. There a second copy includes the blocks above the file that no other file depends on. A file that can't be paid for, or has no room, is passed over.
- So if a rebalancing has no place for the second copy of a block that several files depend on, every guarded file is passed over, because of rule 3.
- A file with a sector that has no good copy, or with a lost index block, can be guarded and unguarded, but is given no second copy. It keeps one that it has until the next rebalancing. If its whole index is lost, changing its mark also stops it counting as a file.
- Unguarding gives the data's second copies back at once, and the index keeps its own.
- An index block lists 85 sectors of a guarded file, and 127 of any other. So guarding and unguarding write the index again, and guarding may fail with `:full`. The new blocks take over the old ones' numbers of copies, the top block first, and any further block starts with one.
- A read checks both copies of the sectors that it reads, a scrub checks them all, and a rebalancing those of each file that it can pay for. They repair and count damaged copies as for blocks, so a dead copy that there's no room to replace goes back to the allowance. Blocks have the first call on that room. Mounting reads no data.
- A guarded file is *exposed* unless each sector of its data, each of its index blocks and each block above it, including the anchor, has two good copies. `exposed` repairs as a scrub does, and then lists those files in order of path, leaving out any whose names are lost.
