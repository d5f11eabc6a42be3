# Reviews

## 2027-01-07, at 0eea5ca
I found one bug, which only costs memory. I saw no wrong byte, count or refusal.

### What I tried
All of it was from a separate program that added the package with `stet add`.
- README.md's example, which prints what it says.
- 1.6 million random steps against a new plain model, mostly on volumes that could fill up. Blocks
  were 1 to 9,000 bytes, and units 1 to 2^56 blocks. Each step checked every byte and count. Writes
  and clears also checked which blocks moved or became holes, and exactly when they were `:full`.
  18,252 clears were refused, and 899 only fit because of the blocks that their own holes freed.
- Clearing a file of 250,000 and of 1,000,000 scattered blocks from the front, from the back, at
  random and at every other block. The time grew with the runs. A clone of what was left was quick.
- A 16 GiB log that's cleared behind its end, blocks of up to 16 GiB, 40 million files in one slot,
  and filling one volume again and again with files of different sizes.

### Bugs
**1. Small files don't reuse the memory of a large file's freed blocks.**
- **Input:** Make `Volume.new(262144)`, which is 1 GiB. Fill one file with 262,144 writes of 4,096
  bytes, and then `clear_range(file, 0, 1 << 30)` or delete it. Now create 262,144 files, and write
  3,000 bytes to each.
- **Right answer:** The program's peak memory stays near 1.07 GB. README.md says that "a volume
  reuses the memory of freed blocks", and the small files need less than was freed: 0.83 GB on a
  new volume.
- **What it did:** The peak resident memory was 1.88 GB, so none was reused. With 3,500 bytes in
  each file it was 1.98 GB. With 4,096 bytes it was 1.07 GB, and with the small files first it was
  1.08 GB. More rounds never took it past about twice the volume's size.

### For the owner to decide
README.md or NOTES.md names each of these, so they aren't bugs. But each could hurt a user.
1. **Sharing again can take far more memory than it frees, and the preview gives no warning.** With
   a 1 GiB image of equal blocks and 1,000 clones, it took the program from 1.1 GB to 5.8 GB. With
   random blocks, a tenth of them zeros, it freed 107 MB of blocks and took 840 MB of memory.
   Running out stops the program, and the volume goes with it.
2. **An unaligned clear can't win space back on a full volume, if it ends in a shared block.** This
   is the open question in NOTES.md. If its holes free too little, it fails with `:full` and makes
   none of them. It even fails if the bytes that it covers there are zeros already. With room,
   clearing 512 bytes of a clone took 32 more blocks.
3. **Clearing in pieces smaller than a block frees nothing,** as the ticket asks. A 1 MiB file that
   was cleared in 512-byte sectors kept all 256 blocks. A caller has to join such ranges first.
4. **Cloning twice in a row keeps memory for each run.** I cloned a file of 262,144 runs and wrote a
   byte to it, 500 times over. That took 39 MB, but with two clones before each write it took
   2.2 GB. README.md mentions the sorted references, but not what they cost.
5. **A `FileId` from another volume names an unrelated file, with no refusal.** The first file of
   every volume has the same id.
6. **A length above 2^56 panics,** so `clear_range(file, 0, Int.max_value())` doesn't clear to the
   end. The ticket says "however long it is", but also "as a read does", and a read has that limit.
7. **With huge units, a small clear or write can take seconds on a nearly full volume.** With
   `copy_blocks: 1 << 40`, and 20,000 extents over the same 20,000 runs, clearing one byte took
   2.8 s. That's four times as long as with 10,000 of each. With the default unit it took 11 µs.

## 2027-01-07, at 8082e06
This second review looked where the first didn't. I found one more bug, which also only costs
memory. I saw no wrong byte, count or refusal. I didn't try the first review's findings again.

### What I tried
- 3.5 million random steps against another new model, from a separate program. It predicted the
  exact block numbers, and which equal block `share_again` keeps. It compared one file's listings
  and all the counts after each step, and that file's bytes after one in eight.
  Files had over 1,000 extents, were cloned several times in a row, and had up to 300 copies of one
  unit. 850,000 allocations didn't fit in one free run, and 180,000 calls had no room to round.
- A file of over 2^32 blocks, and one write into 250,000 and into 1,000,000 free runs.
- 50,000 rounds of writes, clears, rolling snapshots and sharing again. Memory stayed at 24 MB.
- Copies of one volume in 16 tasks, which got the same answers as they do one at a time.
- Measuring and sharing again on scattered images and on large blocks. The preview took about 100
  bytes a block, as README.md says.
- The demo, and README.md's three jobs, which met their times and memory.

### Bugs
**1. If a scattered image has had two clones, snapshots of one can take gigabytes of memory.**
- **Input:** Make `Volume.new(1 << 20)`. Write a 1 GiB image as 262,144 blocks in a random order.
  Clone it and leave that clone alone. Clone it again, as `machine`. Then, 4,000 times over, append
  4,096 bytes to `machine` in each of 20 writes, and clone it once as a snapshot. Keep them all.
- **Right answer:** The program's peak memory is about 1.44 GB, which is the image, the 328 MB that
  were appended, and a little for each snapshot. That's what it takes without the clone that's left
  alone. SPEC.md says that a copy is nearly free, and README.md that clones share their tree's
  nodes. One idle clone of the image shouldn't change what another's snapshots cost.
- **What it did:** The peak resident memory was 5.64 GB. The extra grows with the snapshots times
  the writes: it was 0.5 GB for 1,000 snapshots and 40,000 writes, 2.1 GB for 2,000 and 80,000, and
  4.2 GB for 4,000 and 80,000. It also happens to the image's own snapshots, if it was once cloned
  twice in a row and both clones were deleted. This isn't the first review's gap 4, since here every
  snapshot comes after a write.

### For the owner to decide
README.md or NOTES.md allows each of these, so they aren't bugs. But each could hurt a user.
1. **Measuring or sharing a fleet is slow if its image is scattered.** README.md gives 0.3 ms and
   0.7 s for 1,000 clones of a 1 GiB image with one write each, but doesn't say that its image is
   one run. With the bug's image, measuring took 17 s, the preview 20 s and sharing again 58 s,
   where making all the clones took 0.07 s. It took about a tenth of that for 100 clones.
2. **Sharing again is slow for small files in large blocks.** For 100,000 files of 100 bytes, the
   preview took 56 s with blocks of 1 MiB, and 0.2 s with the default.
3. **Rounding can use up the room that the next write needs.** With 32 blocks free, writing one byte
   to a clone took all 32. Writing one byte to another of its units then failed with `:full`, though
   two blocks would have held both.
4. **A call that would fit can fail with `:full`.** I shared a file's two equal blocks again, and
   left one block free. Overwriting both in one write was refused, but two writes of one block each
   worked. And on a full volume, cutting a 1 MiB clone to 100 bytes is refused, though cutting it to
   4,096 works.
5. **Reading all of a large sparse file stops the program,** and the volume goes with it.
   `read(file, 0, 1 << 56)` ran out of memory on a hole of 2^50 bytes, with no `Refusal` to catch.
