# Notes

## Open questions
- **Is a "track" one ring of one surface, or that ring on every surface?** Copies on different surfaces could never share the first, so it's taken as the second (a cylinder). A block therefore has at most `min(surfaces, tracks)` copies.
- **Does a move have to leave the common ancestors unwritten, or only uncounted?** Only uncounted, here. Each block holds its children's checksums, so the blocks above a change are written again, with the counts that they had.
- **When does rebalancing happen?** When the caller asks, and once on formatting. It reads all of the bookkeeping, which is too much for every write.

## Rules that must always hold
1. The extra copies never take more sectors than the allowance.
2. Two copies of a block never share a surface or a track.
3. After rebalancing, no block has fewer copies than a block that fewer files depend on.
4. One good copy is enough to read a block, and reading it repairs the others.
5. Each block's count is the number of files that are reached through it, and a move recounts only the ancestors that gain or lose files.
6. I get back the bytes that I wrote, or I'm told that they're lost. I never get other bytes.
7. A change happens completely or not at all, even if the disk is full or the power fails.
