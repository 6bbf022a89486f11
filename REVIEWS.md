# Reviews

## 2027-01-08, at dcf232c
Three bugs were found. The first two take away copies that there's room for, while every call succeeds.

**What I tried,** through callers that aren't committed:
- 12,000 drawn runs of up to 250 steps on 1 to 16 surfaces, with damage, power cuts, full disks and changes of allowance. They were compared with a Map and with a walk of the disk. None gave a panic, a wrong byte, a wrong `exposed` list, an unbalanced rebalancing or too many copies, and no call lost a sector that could be read before.
- README.md's way of raising the allowance, on 400 healthy disks that had been filled and thinned. Each ended with as many files exposed as on a roomy disk.
- Repeated rebalancings on 2,500 drawn disks, healthy and scratched. Only scratched ones showed bug 1.
- Scratches that end beside an anchor's track, and the times for a guarded file of 500 MB on disks up to the largest.

### Bug 1: after a raise on a scratched disk, every other rebalancing takes the guarded files' copies away
**Input.** Take 2 surfaces, 200 tracks and 16 slots, and scratch surface 1 from track 0 to 99. Format with an allowance of 0. Write "/record 0" to "/record 999", of 2,000 bytes each, and guard the first five. Set the allowance to 500. Rebalance four times, with no other change or damage.

**Right answer.** Nothing is exposed after any of the four. The first shows that there's room and that the allowance can pay, and 612 sectors are free throughout. The same disk formatted with 500 keeps 500 extra copies and exposes nothing. README.md says to rebalance after each batch of changes, so that mustn't undo the last one.

**What it did.**

| Rebalancing | Extra copies | Exposed | Folder blocks with one copy |
|-|-|-|-|
| 1st and 3rd | 320 | none | 0 of 64 |
| 2nd and 4th | 23 | all five | 42 of 64 |

If surface 0 dies after the first, all five files read back. After the second, none does.

- A plain write can do the same. Scratch tracks 0 to 149 instead, write 200 records of 14,000 bytes, guard five, raise 0 to 100 and rebalance. Replacing the unguarded "/record 9" with one byte leaves the top folder one copy, and the exposed files go from one to five, with 737 sectors free. Formatted with 100, it exposes none.
- It's rarer without a raise. With that scratch, an allowance of 100 from the start and the first input's files, rebalancings expose five, none, five, none.
- It also happens on 3 or 4 surfaces, if all but one are scratched.

### Bug 2: one scratch can leave a volume with no extra copies, though both surfaces have room
**Input.** Take 2 surfaces, 200 tracks and 16 slots, and an allowance of 100. Write /ledger of 10,000 bytes and /note of 100, guard both, and rebalance, which makes 15 extra copies. Scratch surface 1 from track 10 to 190. Rebalance.

**Right answer.** There are 15 extra copies and nothing is exposed, as happens if the same scratch is on surface 0. Surface 1 still has 304 working sectors, and two of those, on track 0, are kept for anchors. NOTES.md says that a block keeps its number of copies "if there's room on enough surfaces and tracks", and only lets a rebalancing hold copies back if it "has no place".

**What it did.** There are 0 extra copies, and both files are exposed. Raising the allowance to 500 and rebalancing changes nothing. The only anchor is on surface 0, track 0, and if that sector dies, `mount` fails with `:no_volume`. It's the same if the disk is scratched before formatting, or from track 1 to 199, or from 12 to 187. On 4 surfaces the scratch costs every block its fourth copy.

### Bug 3: reading a large guarded file takes minutes after one of two surfaces dies
**Input.** Take 2 surfaces, 65,536 tracks and 255 slots, and an allowance of 600,000. Write 500,000,000 bytes, guard the file, and rebalance. Destroy surface 1, mount, and read the file.

**Right answer.** The bytes, in a second or two. That's the read that guarding is for. On 4 such surfaces it takes 1.6 s, which includes making new copies.

**What it did.** It returned the right bytes after 178 s, and a second read took 0.4 s. With 63 slots the first took 42 s. With 16,383 tracks, 63 slots and 200 MB, it took 4 s.

### For the owner to decide
These are known or deliberate, but could hurt.
1. **A raise may be impossible to undo.** On the ticket's disk, write 3,000 small records, raise 500 to 3,083, which is the most that fits, and rebalance. Making a folder then fails with `:full`, and lowering by even one fails with `:allowance_in_use`. Nothing is guarded, so the only way out is to remove files or format. The ticket asks for any allowance "from 0 up". This is the open question in NOTES.md.
2. **`exposed` is empty when a guarded file's folder is lost.** Guard /stock/ledger, and destroy the only copy of /stock's block. The list goes from that file to nothing, which looks like success, and reading it fails with `:lost`. Only `scrub` tells, and README.md's first example doesn't call it.
3. **If the anchor has no place for a second copy, a rebalancing takes every other block's away.** In bug 2's input, scratch tracks 0 to 190 instead. The extra copies go from 15 to 0, though nine tracks of that surface work. It follows from rule 3.
4. **README.md's "repeat it" can take minutes.** With an allowance of 15 and one small guarded file, each round adds two sectors, which the folders take. It needed 128 rounds among 3,000 records, and 144 s among 30,000.
5. **Extra copies take a lot of memory on a large simulated disk.** With 4 surfaces, 65,536 tracks, 255 slots and 5,000 one-byte files, the rebalancing that spends an allowance of 15,000 takes the program from 0.4 GB to 4 GB.
