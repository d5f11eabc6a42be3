# Notes

## Rules that must always hold
1. Writing to one clone never changes another. A file reads as if every clone were a full copy.
2. Every run's count equals the number of file ranges that point to it, so no block is lost or
   handed out twice. A count is of ranges and not of files, so a file can share a block with itself.
   Neighboring runs with equal counts are merged.
3. A block with a single owner is overwritten in place. A write to shared data gets private blocks,
   rounded outward, and rounding moves only shared blocks.
4. Cloning and sharing again take no blocks.
5. A call that's refused changes nothing.
6. A deleted file's id never names a later file.
7. Sharing again never changes any file's size or bytes, and leaves each unlisted file in exactly
   the blocks that it had. Afterward, no two different blocks of the listed files are equal, and
   none is all zeros.
8. The numbers are exact. Deleting some files frees what measuring them said, and sharing again
   frees what it returns and what the preview said.
9. A cleared range reads as zeros, and the file's size and its other bytes are as before. Each block
   that it covers whole becomes a hole, which takes no blocks and moves none, and no hole gets a
   block. A shared block that it covers in part is written to, so it's copied and rounded, or else
   the call is refused.
10. Cloning, clearing and measuring take time for the runs that they cover now, and not for their
    bytes or for the runs that a file used to have. Measuring reads no bytes. Sharing again and its
    preview take time for the listed files' runs before and after, and for their different blocks,
    however alike those are. None of this covers giving up the memory of blocks that a call frees.
11. The files that `clone` makes pay once for the memory of the runs that they have in common.
    That's so whatever was cloned or deleted before, and after they're shared again. A range that
    `clone_range` makes takes memory for its own runs.
12. A volume uses the memory of freed blocks again before it takes more, whatever the sizes of the
    files.

## Other rules
- Deleting small files moves no bytes. A later write may close up all the gaps that they left, and
  take the time for that.
- If the volume has room for a write but not for its rounding, the write goes ahead with no
  rounding. A unit is rounded whenever its shared blocks fit, even if it's larger than the free
  space.
- A write needs a free block for each hole or shared block that it covers, as they were before the
  write. It can't use a block that it frees itself.
- Clearing makes its holes first. The blocks that it covers in part, at most two, are then one
  write. So each that's still shared needs a free block, even if they only share with each other,
  and it rounds both or neither.
- New blocks go right after the file's previous block if they all fit there, or else in the shortest
  free run that holds them, or else in the longest free runs.
- Writing no bytes, or cloning a range of none, never grows a file. A length of 0 doesn't mean "to
  the end", as it does on Linux.
- Cloning a hole makes a hole in the target, and gives up the blocks that were there.
