# Notes

## Open questions about the spec
- **Does rule 17 cover `clone_range`?** The ticket's faults and cases all use `clone`, so we take it
  to mean the files that `clone` makes. A cloned range still takes memory for each of its runs, even
  if it's a whole file, since a tree's nodes only serve the offsets that they were made for.

## Rules that must always hold
1. Writing to one clone never changes another. A file reads as if every clone were a full copy.
2. Every run's count equals the number of file ranges that point to it, so no block is lost or
   handed out twice. A count is of ranges and not of files, so a file can share a block with itself.
3. Neighboring runs with equal counts are merged.
4. A block with a single owner is overwritten in place.
5. A write to shared data gets private blocks, rounded outward. Rounding moves only shared blocks.
6. Cloning takes no blocks. Its time depends on the number of runs that the file has now, and not on
   its bytes or on the runs that it used to have. That doesn't cover giving up the memory of blocks
   that it frees.
7. A call that's refused changes nothing.
8. A deleted file's id never names a later file.
9. Sharing again never changes any file's size or bytes, takes no blocks, and leaves each unlisted
   file in exactly the blocks that it had.
10. After sharing again, no two different blocks of the listed files are equal, and none is all
    zeros.
11. The numbers are exact. Deleting some files frees what measuring them said, and sharing again
    frees what it returns and what the preview said.
12. Measuring reads no bytes, and takes time for runs. Sharing again and its preview take time for
    the different blocks that the listed files point to, however alike their bytes are, and for
    those files' runs before and after.
13. A cleared range reads as zeros, and the file's size and its other bytes are as before.
14. Each block that a cleared range covers whole is a hole afterward, and no hole gets a block.
    Making those holes takes no blocks and moves none.
15. Clearing takes time for runs, and not for the range's length. That doesn't cover giving up the
    memory of blocks that it frees.
16. A shared block that's cleared in part is written to, so it's copied and rounded. With too few
    free blocks, the call is refused and makes no holes.
17. Memory for the runs that clones have in common is paid once, and not again for each clone.
    That's so whatever was cloned or deleted before, and after they're shared again.
18. A volume uses the memory of freed blocks again before it takes more, whatever the sizes of the
    files.

## Other rules
- Deleting small files moves no bytes. A later write may close up all the gaps that they left, and
  take the time for that.
- If the volume has room for a write but not for its rounding, the write goes ahead with no rounding.
- A unit is rounded whenever its shared blocks fit, even if it's larger than the free space.
- A write needs a free block for each hole or shared block that it covers, as they were before the
  write. It can't use a block that it frees itself.
- Clearing makes its holes first. The blocks that it covers in part, at most two, are then one
  write. So it needs a free block for each of them that's still shared, even if they only share with
  each other, and can use those that the holes freed. It rounds both or neither.
- New blocks go right after the file's previous block if they all fit there, or else in the shortest
  free run that holds them, or else in the longest free runs.
- Writing no bytes, or cloning a range of none, never grows a file. A length of 0 doesn't mean "to
  the end", as it does on Linux.
- Cloning a hole makes a hole in the target, and gives up the blocks that were there.
- It's the caller's duty to use a `FileId` only on the volume that made it. No volume checks that.
