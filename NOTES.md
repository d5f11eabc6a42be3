# Notes

## Open questions about the spec
- **Does a count count files or ranges?** The spec says both "how many files share each run" and
  "the number of file ranges that point to it". They differ when a file shares blocks with itself.
  We count ranges, since otherwise a write to one of those ranges would change the other.
- **Does rounding outward move blocks that have a single owner?** We say no, because the spec has
  those overwritten in place. Rounding only copies blocks that are shared.
- **Should a volume refuse another volume's `FileId`?** It doesn't, so a write with the wrong id can
  change an unrelated file with no warning. To refuse it, each volume would need an identity, which
  would come from the caller or from the `Random` port. The package uses no ports today.
- **Should a unit that's larger than the free space be rounded at all?** Today it is, if its shared
  blocks fit, and finding that out takes time for each of its runs. With a `copy_blocks` of 2^40 and
  no room for a copy, 20,000 scattered writes take about 15 s. Never rounding such a unit would be
  quick, but would change which blocks a nearly full volume copies.
- **Does "time in proportion to the number of runs" cover the blocks that `clone_range` frees?** We
  say no. Their memory is given up at once, which takes about a 200th of the time that writing them
  did. The alternative is to keep it until those blocks are used again.

## Rules that must always hold
1. Writing to one clone never changes another. A file reads as if every clone were a full copy.
2. Every run's count equals the number of file ranges that point to it, so no block is lost or
   handed out twice.
3. Neighboring runs with equal counts are merged.
4. A block with a single owner is overwritten in place.
5. A write to shared data gets private blocks, rounded outward.
6. Cloning takes no blocks. Its time depends on the number of runs that the file has now, and not on
   its bytes or on the runs that it used to have.
7. A call that's refused changes nothing.
8. A deleted file's id never names a later file.

## Other rules
- If the volume has room for a write but not for its rounding, the write goes ahead with no rounding.
- A write needs a free block for each hole or shared block that it covers, as they were before the
  write. It can't use a block that it frees itself.
- New blocks go right after the file's previous block if they all fit there, or else in the shortest
  free run that holds them, or else in the longest free runs.
- Writing no bytes, or cloning a range of none, never grows a file. A length of 0 doesn't mean "to
  the end", as it does on Linux.
- Cloning a hole makes a hole in the target, and gives up the blocks that were there.
