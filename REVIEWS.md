# Reviews

## 2027-01-08, at dcf232c
Three bugs were found. The first two take away copies that there's room for, while every call succeeds.

**What I tried,** through callers that aren't committed:
- 12,000 drawn runs of up to 250 steps on 1 to 16 surfaces, with damage, power cuts, full disks and changes of allowance. They were compared with a Map and with a walk of the disk. None gave a panic, a wrong byte, a wrong `exposed` list, an unbalanced rebalancing or too many copies, and no call lost a sector that could be read before.
- README.md's way of raising the allowance, on 400 healthy disks that had been filled and thinned. Each ended with as many files exposed as on a roomy disk.
- Repeated rebalancings on 2,500 drawn disks, healthy and scratched. Only scratched ones showed bug 1.
- Scratches that end beside an anchor's track, and the times for a guarded file of 500 MB on disks up to the largest.

### Bug 1: after a raise on a scratched disk, every other rebalancing takes the guarded files' copies away
**Input.** Take 2 surfaces, 200 tracks and 16 slots, and scratch surface 1 from track 0 to 99. Format with an allowance of 0. Write "/record 0" to "/record 999", of 2,000 bytes each, and guard the first five. Set the allowance to 500. Rebalance four times, with no other change or damage.

**Right answer.** Nothing is exposed after any of the four. The first shows that there's room and that the allowance can pay, and 612 sectors are free throughout. The same disk formatted with 500 keeps 500 extra copies and exposes nothing. README.md says to rebalance after each batch of changes, so that mustn't undo the last one.

**What it did.**

| Rebalancing | Extra copies | Exposed | Folder blocks with one copy |
|-|-|-|-|
| 1st and 3rd | 320 | none | 0 of 64 |
| 2nd and 4th | 23 | all five | 42 of 64 |

If surface 0 dies after the first, all five files read back. After the second, none does.

- A plain write can do the same. Scratch tracks 0 to 149 instead, write 200 records of 14,000 bytes, guard five, raise 0 to 100 and rebalance. Replacing the unguarded "/record 9" with one byte leaves the top folder one copy, and the exposed files go from one to five, with 737 sectors free. Formatted with 100, it exposes none.
- It's rarer without a raise. With that scratch, an allowance of 100 from the start and the first input's files, rebalancings expose five, none, five, none.
- It also happens on 3 or 4 surfaces, if all but one are scratched.

### Bug 2: one scratch can leave a volume with no extra copies, though both surfaces have room
**Input.** Take 2 surfaces, 200 tracks and 16 slots, and an allowance of 100. Write /ledger of 10,000 bytes and /note of 100, guard both, and rebalance, which makes 15 extra copies. Scratch surface 1 from track 10 to 190. Rebalance.

**Right answer.** There are 15 extra copies and nothing is exposed, as happens if the same scratch is on surface 0. Surface 1 still has 304 working sectors, and two of those, on track 0, are kept for anchors. NOTES.md says that a block keeps its number of copies "if there's room on enough surfaces and tracks", and only lets a rebalancing hold copies back if it "has no place".

**What it did.** There are 0 extra copies, and both files are exposed. Raising the allowance to 500 and rebalancing changes nothing. The only anchor is on surface 0, track 0, and if that sector dies, `mount` fails with `:no_volume`. It's the same if the disk is scratched before formatting, or from track 1 to 199, or from 12 to 187. On 4 surfaces the scratch costs every block its fourth copy.

### Bug 3: reading a large guarded file takes minutes after one of two surfaces dies
**Input.** Take 2 surfaces, 65,536 tracks and 255 slots, and an allowance of 600,000. Write 500,000,000 bytes, guard the file, and rebalance. Destroy surface 1, mount, and read the file.

**Right answer.** The bytes, in a second or two. That's the read that guarding is for. On 4 such surfaces it takes 1.6 s, which includes making new copies.

**What it did.** It returned the right bytes after 178 s, and a second read took 0.4 s. With 63 slots the first took 42 s. With 16,383 tracks, 63 slots and 200 MB, it took 4 s.

### For the owner to decide
These are known or deliberate, but could hurt.
1. **A raise may be impossible to undo.** On the ticket's disk, write 3,000 small records, raise 500 to 3,083, which is the most that fits, and rebalance. Making a folder then fails with `:full`, and lowering by even one fails with `:allowance_in_use`. Nothing is guarded, so the only way out is to remove files or format. The ticket asks for any allowance "from 0 up". This is the open question in NOTES.md.
2. **`exposed` is empty when a guarded file's folder is lost.** Guard /stock/ledger, and destroy the only copy of /stock's block. The list goes from that file to nothing, which looks like success, and reading it fails with `:lost`. Only `scrub` tells, and README.md's first example doesn't call it.
3. **If the anchor has no place for a second copy, a rebalancing takes every other block's away.** In bug 2's input, scratch tracks 0 to 190 instead. The extra copies go from 15 to 0, though nine tracks of that surface work. It follows from rule 3.
4. **README.md's "repeat it" can take minutes.** With an allowance of 15 and one small guarded file, each round adds two sectors, which the folders take. It needed 128 rounds among 3,000 records, and 144 s among 30,000.
5. **Extra copies take a lot of memory on a large simulated disk.** With 4 surfaces, 65,536 tracks, 255 slots and 5,000 one-byte files, the rebalancing that spends an allowance of 15,000 takes the program from 0.4 GB to 4 GB.

## 2027-01-08, at 51927ac
Two more bugs were found, both on disks with no damage and an allowance that was never changed. The three above are still open.

**What I tried,** through callers that aren't committed:
- Names of 200 to 255 bytes, in rising, falling and mixed order, on 4 to 16 surfaces. That found bug 5.
- Filling healthy disks to the last sector and rebalancing them repeatedly: 2,100 drawn ones of 2 to 16 surfaces, and over 1,000 set ones of 2 to 4. That found bug 4.
- Damaging full volumes, with dead surfaces, scratches and bands of up to 30 dead tracks. NOTES.md says that this can take the room that's kept. Three of the drawn rebalancings did then fail with `:full`, but I found no volume from which nothing could be removed.
- A small disk's image cut short at every byte, and with a bit flipped in every byte. Each was refused or read back right.
- An image stored in a file of another volume, a name with a newline and an emoji, `read_part` at the largest offset and size, README.md's first example as an imported package, and the demo. All were right.

### Bug 4: on a healthy, full disk, every other rebalancing takes copies from folders and guarded files
**Input.** Take 2 surfaces, 200 tracks and 63 slots, with no damage, and format with an allowance of 300. Write "/record 0", "/record 1" and so on, of 5,000 bytes each, until one fails with `:full`. Guard each of the first 50 as it's written. 3,995 fit. Rebalance four times, with no other change.

**Right answer.** Each of the four leaves what the first does, which shows that there's room. The same files on 400 tracks get that every time. NOTES.md says that "filling a disk doesn't cost its folders their copies, unless it has about as few tracks as surfaces", and that a rebalancing holds none of the allowance back.

**What it did.** Every call succeeded.

| Rebalancing | Extra copies | Guarded files that are safe | Folder blocks with one copy |
|-|-|-|-|
| 1st and 3rd | 300 | 7 | 0 of 252 |
| 2nd | 247 | none | 6 |
| 4th | 141 | none | 112 |

- On 2 surfaces, 200 tracks and 16 slots, with an allowance of 50, files of 10,000 bytes and five guarded, it's 50, 34, 50 and 34 extra copies. The one safe file is exposed each second time.
- It needs no guarded file: with that allowance and files of 100 bytes, it's 50, 48, 50, 48.
- The disk has to be all but full. With 3,980 records, which leave 97 sectors free, the first input is steady. It was rare and slight on 3 surfaces, and I never saw it on 4 or more.
- It looks like bug 1, but needs neither a scratch nor a raise, so try a cure for that on these inputs too.

### Bug 5: long names written in falling order fill the disk with 617 tiny files
**Input.** Take 16 surfaces, 200 tracks and 16 slots, and an allowance of 500. Write files of 7 bytes to the top folder, with names of 240 bytes: "099999", "099998" and so on downward, each followed by 234 x's. That's the order of an import that starts with the newest record.

**Right answer.** About 14,000 fit, since 14,047 do in rising order, where 617 of them take 2,176 of the 49,189 free sectors. NOTES.md allows names of up to 255 bytes, and README.md says that a folder is a B-tree, whose size shouldn't depend much on the order.

**What it did.** The 618th write failed with `:full`. The folder had 23,871 blocks for its 617 names, against 465 in rising order. Looking up a name read 155 blocks, against 7, and losing any of those would hide it.

- The cost grows with the square of the number of names. On 16 surfaces, 16,383 tracks and 63 slots, 5,000 names of 255 bytes took 3,137,514 sectors and 8 s, against 17,520 sectors and 0.1 s in rising order.
- It happens with names of 236 bytes or more on 16 surfaces, and of 252 or more on 13. It didn't on 4, 8 or 12.

### For the owner to decide
1. **One lost sector of a guarded file costs all the rest their second copies, at the next rebalancing.** On the ticket's disk with an allowance of 200, guard a file of 80,000 bytes, rebalance, and destroy both copies of its first sector. After a dead surface, `read_part` would still save 78 of its 79 sectors. Rebalance first, and it saves only 52 to 65, while 191 of the allowance go unspent. NOTES.md has this rule, but README.md doesn't warn to save a damaged file before rebalancing.
2. **`forget_lost_names` can fail with `:full`.** On the ticket's disk with an allowance of 32, make /stock, rebalance, make /new, fill /stock with empty files, and destroy /new's only block. Forgetting then fails with `:full`, and removing /new fails with `:lost`. Removing one other file is the way out, which nothing tells the user. It happened 69 times on the drawn disks.
3. **Guarding is slow on a large scratched disk too,** which is a case to try with bug 3. On 2 surfaces, 65,536 tracks and 255 slots, with surface 1 scratched from track 30,000 to 60,000 and an allowance of 200,000, writing 190 MB takes 0.1 s. Guarding it takes 16 s, and replacing it 18 s.
4. **A scratch whose tracks are given in falling order does nothing, without a word.** `Scratch { surface: 0, first_track: 50, last_track: 0 }` destroys no sector, so a trial of the disk that uses it seems to pass.
