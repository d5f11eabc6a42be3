# Notes

## Open questions about the spec
- **Does a count count files or ranges?** The spec says both "how many files share each run" and
  "the number of file ranges that point to it". They differ when a file shares blocks with itself.
  We count ranges, since otherwise a write to one of those ranges would change the other.
- **Does rounding outward move blocks that have a single owner?** We say no, because the spec has
  those overwritten in place. Rounding only copies blocks that are shared.

## Rules that must always hold
1. Writing to one clone never changes another. A file reads as if every clone were a full copy.
2. Every run's count equals the number of file ranges that point to it, so no block is lost or
   handed out twice.
3. Neighboring runs with equal counts are merged.
4. A block with a single owner is overwritten in place.
5. A write to shared data gets private blocks, rounded outward.
6. Cloning takes no blocks, and its time depends on the number of runs, not the number of bytes.
7. A call that's refused changes nothing.
8. A deleted file's id never names a later file.

## Other rules
- If the volume has room for a write but not for its rounding, the write goes ahead with no rounding.
- A write needs a free block for each hole or shared block that it covers, as they were before the
  write. It can't use a block that it frees itself.
- New blocks go right after the file's previous block if they all fit there, or else in the shortest
  free run that holds them, or else in the longest free runs.
- Writing no bytes, or cloning a range of none, never grows a file. A length of 0 doesn't mean "to
  the end", as it does on Linux.
- Cloning a hole makes a hole in the target, and gives up the blocks that were there.
