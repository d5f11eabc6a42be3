# clones
This package makes instant copies of files, on a simulated volume that lives in memory. A copy is
called a clone. It shares the original's blocks, and the two are only separated where someone
writes. That suits snapshots of a database, or many machines that start from one disk image.

You can clone a whole file or a range of one, and list what's still shared. When space runs short,
you can measure what deleting some files would free, have them share their equal blocks again, or
clear a range of one.

## Getting started
In your Stet project, run `stet add DIR my/clones`, where DIR is this folder. Save this example as
src/main.stet, and run it with `stet run src/main.stet`. The comments show what it prints. A
program's first build against the package can take a few minutes.

```stet
import my/clones { Volume }

fn main() {
  var volume = Volume.new(block_count: 1000)
  original = volume.create()
  volume.write(original, 0, List.filled(1 << 20, u8('a')))

  draft = volume.clone(original)   // This takes no blocks.
  volume.write(draft, 0, "hello")  // This copies the first 128 KiB.

  Console.print(volume.read(original, 0, 5).utf8_lossy())  // aaaaa
  Console.print(volume.read(draft, 0, 5).utf8_lossy())     // hello
  for range in volume.shared_ranges(draft) {
    Console.print("{range.length} bytes at {range.offset}")  // 917504 bytes at 131072
  }

  usage = volume.measure([draft])
  Console.print("{usage.exclusive_blocks} of {usage.blocks} are its own")  // 32 of 256 are its own
  Console.print("{volume.preview_share_again([original, draft])}")  // 286
  Console.print("{volume.share_again([original, draft])}")  // 286, since only two blocks differ.

  volume.clear_range(draft, 0, length: 4096)  // This frees the block that had "hello".
  Console.print("{volume.used_blocks()}")     // 1
}
```

For a longer example, demo/main.stet draws what two clones of a disk image share as they change, and
wins some space back. In this folder, build it with `stet build demo/main.stet -o tmp/demo`, and run
`tmp/demo`.

## Words
- A **block** is the smallest piece of a volume that files can share. It's 4,096 bytes unless you
  choose another size.
- A block's **owners** are the places in files that point to it, and its **count** is how many there
  are. One file can own a block twice. A block is **shared** if it has more than one owner, and
  **free** if it has none.
- A **run** is some blocks in a row on the volume that all have the same count.
- An **extent** is a part of a file that's stored in blocks in a row on the volume. A file's runs
  are the runs that its extents cover, and a file is **scattered** if it has many extents.
- A **hole** is a part of a file that has no blocks. It reads as zeros, and takes no space.
- A **fleet** is many clones of one file, which is called their **image**.

## Calls
Offsets and lengths are in bytes. A call that can't be done fails with a `Refusal`, and changes
nothing. But it panics if an offset or a length is outside 0 to 2^56, or if an argument of
`Volume.new` is outside 1 to 2^56.

| Call | What it does |
|-|-|
| `Volume.new(block_count, block_size = 4096, copy_blocks = 32)` | Makes an empty volume in memory, which grows as blocks come into use. |
| `create()`, `delete(file)` | Make an empty file and return its `FileId`, or delete one. |
| `clone(file)` | Returns a new file that shares all of its blocks. |
| `clone_range(source, source_offset, target, target_offset, length)` | Shares a range, in place of what the target had there. The files may be the same, and the ranges may overlap. |
| `write(file, offset, bytes)` | Writes, and grows the file if need be. A gap reads as zeros. |
| `read(file, offset, length)`, `read_into(file, offset, edit buffer)` | Read into a new list or into yours, and stop at the end of the file. |
| `size(file)`, `resize(file, size)` | Get the size, or cut or extend the file. |
| `clear_range(file, offset, length)` | Sets a range to zeros, and gives up the blocks that it covers whole. It stops at the end of the file, and never changes the size. |
| `shared_runs()` | Lists the volume's shared runs of blocks, each with its number of owners. |
| `shared_ranges(file)` | Lists the bytes of a file that are still shared. |
| `extents(file)` | Lists a file's extents, with where each is stored and its number of owners. One is split wherever that number changes. |
| `measure(files)` | Counts the different `blocks` that a list of files points to, and the `exclusive_blocks` that no other file does. Deleting them all would free exactly those. |
| `share_again(files)` | Makes the files share their equal blocks, and returns how many blocks that freed. |
| `preview_share_again(files)` | Returns the number that `share_again` would now, and changes nothing. |
| `block_size()`, `used_blocks()`, `free_blocks()` | Describe the volume. |

- **Alignment.** `clone_range` takes offsets that are multiples of the block size. The length has to
  be one too, unless the range ends where the source does, and at or past the end of the target.
- **Rounding.** A file is divided into units of `copy_blocks` blocks. A write to a shared block
  gives the file its own copy of every shared block in that unit. Holes stay holes, and a block with
  a single owner is overwritten where it is. A write to a shared block goes through all of its
  unit's runs, even if there's no room to copy them, so huge units are slow on a nearly full volume.
- **Clearing.** The range needn't be aligned. Each block that it covers whole becomes a hole, and is
  freed if nothing else points to it. That includes a partial last block, if it covers all of the
  file's bytes there. A hole stays a hole. A block that it covers in part keeps its other bytes, and
  stays a block even if it's then all zeros. If that block is shared, it's copied and rounded as for
  a write, so an unaligned clear of a clone can take more blocks than it frees.
- **Clearing to win space back.** If that's your only reason to clear, join neighboring ranges
  first, and clear whole blocks. Smaller pieces free nothing, and on a clone they take blocks.
- **Lists of files.** A file that's listed twice counts at its first place only, and an empty list
  gives zeros. If any isn't on the volume, the call fails with `:no_such_file`.
- **Sharing again.** Blocks are equal when all their bytes are, wherever they are in the listed
  files. A partial last block counts as padded with zeros, and a block of all zeros becomes a hole.
  Of some equal blocks, it keeps the first that an unlisted file points to as well, or else the
  first, going through the files in the list's order. Unlisted files stay where they are.
- **The price of sharing again.** Files may end up in many more runs, as many as one for each block.
  That makes them slower to clone, read and delete. Clones pay once for the memory of the runs that
  they still have in common, in whatever order they're listed, but other files may each pay for
  their own. And a write that would have been in place may now need a free block, since its block is
  now shared or a hole. So it can fail with `:full`, or be rounded.
- **A full volume.** Cloning and sharing again always work, but a write to a shared block needs a
  free one. So does a `resize` that cuts a shared block in two. Both fail with `:full` if there's
  none. Clearing whole blocks always works. But a `clear_range` needs a free block for each shared
  one that it covers in part, and can use those that its holes free. With too few, it fails with
  `:full` and makes no holes either.
- **Limits.** A file can be 2^56 bytes, and a volume 2^48. Use a `FileId` only with the volume that
  made it, since on another it may name an unrelated file.
- **Memory.** Running out of it stops the program, and isn't a `Refusal`. `read` takes as much as it
  returns, even from a hole, so read a large file in pieces. A volume uses the memory of freed
  blocks again before it takes more, whatever the sizes of the files, give or take 1 MB. But it
  doesn't shrink, and keeps 8 bytes for each 4 KiB up to the highest block ever used. Sharing again
  and its preview take about 100 bytes for each different block while they run.

## What a clone costs in memory
A file takes about 20 bytes for each of its runs, and its clones share those. That's so whatever was
cloned or deleted before, and after they're shared again.

| What | Memory |
|-|-|
| A clone of a file in one run | 35 bytes |
| A clone of any other file, however many runs it has | 100 bytes |
| A write to a clone of a scattered 1 GiB image, apart from its bytes | About 2 KB |
| `clone_range`, which gives the target runs of its own | 20 bytes for each run in the range |

The volume also keeps two things for all of its files. Both can outlive those files, so each has a
limit, by the blocks that were in use when it last grew.
- **Sorted references** make it quicker to clone the scattered files that were last cloned several
  times in a row. They take about 20 bytes a run, or 40 once the file is gone. The volume keeps four
  files' worth, or more as long as they have no more runs in all than there are blocks in use.
- **The runs that sharing again made** are kept so that clones which a later call lists can share
  them too. They cost next to nothing while a file has them. The volume forgets them once there are
  eight for each block in use, and a later call then pays for them once more.

## Speed
A clone takes time for each of its file's extents and each run that they cover, and none for each
byte. The counts are exact after every call.

`measure` takes time for the same things, and reads no bytes. `share_again` and its preview also go
through each different block that the files point to, once however many of them share it.
`share_again` takes time for the runs that the files end up with, too.

`clear_range` takes time for the extents and runs in its range, and none for the range's length,
apart from giving up the memory of freed blocks. The blocks at its two ends cost what a write would.

The blocks that a write copies for rounding count as used on the volume, but take almost no time or
memory until they're written. That's because copies share their memory in pages of 4 KiB. It doesn't
help if the old and new blocks sit differently in their pages, as they mostly do when the block size
is 1,000.

These times are on one core of a shared machine, where they vary by a third. The three jobs are in
bench/load.stet, and the rest is in bench/main.stet.

| Job | Time | Memory |
|-|-|-|
| A 1 GiB database takes 250,000 writes and 1,000,000 reads, and is cloned 500 times | 3.9 s | 1.14 GB |
| 1,000 machines each make 1,200 requests to a clone of a scattered 1 GiB image | 9.1 s | 1.16 GB |
| A tree of 50,000 small files is cloned 100 times, and each copy is changed a little | 1.4 s | 0.62 GB |

| Work | Time |
|-|-|
| Clone a 1 GiB file that's in one run, and delete the clone | 0.07 µs |
| Clone a file of 10,000, 100,000 or 1,000,000 scattered runs | 0.6 ms, 7 ms or 80 ms |
| Clone one block, among 10,000 or 1,000,000 runs | 0.5 µs or 1 µs |
| Overwrite a random 4 KiB block of a 1 GiB file in place | 1.4 µs |

A fleet's times depend on its image's runs, since each clone's are gone through. These are for 1,000
clones of a 1 GiB image, with one write to each, and are in bench/fleet.stet.

| Work | An image in one run, written in order | A scattered image, written block by block in a random order |
|-|-|-|
| Measure them | 0.3 ms | 10 to 16 s |
| Preview sharing them again | 0.7 s | 17 s |
| Share them again | 0.7 s | 37 to 59 s |

Sharing a fleet again also takes time for the runs that it ends up with. If every other block of the
image in one run is zeros, those blocks become holes, and the 0.7 s for sharing becomes about 16 s.

## What's proved, and what's tested
These are proved for every volume and every call that returns or is refused. It's only tested that a
call doesn't panic instead, on one of the checks at the end of this section. The claims are on the
calls in clones.stet, and `stet prove --thorough` proves them.

- **Files act as full copies.** `write`, `resize`, `clone` and `clone_range` give their file exactly
  the size and bytes that the table of calls says, and a read returns those bytes. No call changes
  any other file's size or bytes, so writing to one clone never changes another.
- **Counts are exact.** Each block's count is the number of places in files that point to it.
  `free_blocks` is the number that have none, and only those are ever handed out.
- **Equal neighbors are merged.** `shared_runs` lists every shared block once and in order, with its
  true count, and no two runs that meet have the same count.
- **`shared_ranges` lists exactly the file's bytes that are in shared blocks,** in order, and no two
  of its ranges meet.
- **A write leaves a block with a single owner where it is.** Afterward, each block that it covers
  has a single owner.
- **Cloning takes no blocks and copies no bytes.** `clone_range` may free the blocks that it
  replaces, but changes none that stays in use.
- **A cleared range reads as zeros,** and the file's size and its other bytes are as before.
- **Clearing makes holes of exactly the blocks that it covers whole,** and no hole gets a block. Any
  other block with a single owner stays where it is. Unless the range starts or ends inside a shared
  block, it takes no blocks and moves none.
- **Measuring is exact.** It counts the blocks that the listed files point to, and those of them
  that no other file does. Deleting the files then frees exactly the second number.
- **Sharing again changes no file's size or bytes.** It takes no blocks, and each unlisted file
  stays in the blocks that it had.
- **Sharing again leaves no repeats.** Afterward, no two different blocks of the listed files are
  equal, and none is all zeros. It frees exactly the number that it returns, which is the preview's.
- **A volume never uses an id twice.** A new one wasn't in use there, and a deleted one never names
  one of its files again.
- **A call that's refused leaves the whole volume as it was.**
- **Most calls work even on a full volume.** `clone`, `delete`, `read`, `read_into`, `measure`,
  `share_again` and its preview only need their files to exist. `clone_range` accepts exactly the
  ranges that are aligned, inside the source and within the size limit.
- **A write is only `:full`** if it covers a hole or a shared block, and covers more blocks in all
  than are free. A `resize` is only `:full` if it cuts the file and no block is free. A
  `clear_range` is only `:full` if it starts or ends inside a shared block, and fewer than two
  blocks are free.
- **No call loops forever,** and no index, slice or sum goes out of range, unless a count passes
  2^63.

The rest is only tested, by `stet test --thorough --scripts`:
- Which neighbors a write or a clear copies for rounding. It's proved that none has a single owner.
- That a write, a cut or a clear succeeds whenever the blocks that it needs are free, and which free
  blocks it's given.
- That a cut gives up the blocks past the new end, and that the gap left by a `resize` or a write
  takes no blocks.
- Which of some equal blocks `share_again` keeps, and that repeating it frees and moves nothing.
- Which `Refusal` `clone_range` gives for a bad range.
- That `resize` leaves a block with a single owner where it is.
- What `extents` lists, and what `used_blocks` returns.
- That the tree of a file's extents stays balanced and merges them.
- That the device holds no memory for a page whose blocks are all free.
- That clones pay once for the runs that they have in common, and that freed blocks' memory is used
  again. test/memory.stet checks the peak memory of some fixed cases, and slow/full_size.stet runs
  the main ones at 1 GiB. test/drawn_memory.stet checks it for random histories of snapshots, of
  fleets that are shared again, and of files whose sizes keep changing.
- The cost of cloning. test/cost.stet times `clone` and `clone_range` at two sizes, and fails if the
  larger is five times slower than its runs explain, even for a file that once had many more.
  test/scale.stet tries the calls on many extents over the same many runs. Neither counts the time
  that `clone_range` takes to give up the memory of blocks that it frees, which is a step for each
  4 KiB, or about 1.5 ms for each GiB, or that a clone takes to give up older sorted references.
- The cost of clearing. test/scale.stet times it on one long run, on many small ranges, and on many
  extents over the same many runs.
- The cost of measuring, sharing again and its preview. test/scale.stet times them on a fleet of
  clones, on a file of equal blocks, and on many extents over the same many runs.

The tests make random calls on both a volume and a plain version that copies everything, and compare
the bytes, block numbers and counts after each. They include offsets up to 2^56, and deleted ids.
The trees, the allocator and the device have plain versions too. test/load.stet checks that the
three jobs get the answers that they did before the package was tuned.

Some things are checked at run time, and it's only tested that the checks never fail. The package
panics rather than share a free block, let a count go below zero, allocate when no block is free,
write to a hole, go on without a listed file, count a file by another's sorted references, or join
tree nodes of different heights. It also panics if a count passes 2^63 or there are over 2^40 files,
though memory would run out first.

## How it works
You don't need this part to use the package. AGENTS.md says where the code and its tests are.

- **The counts** are in a radix tree, where a block's run is found by counting bits.
- **A file** that has only ever been one extent has no tree. Any other has a B+ tree of its extents,
  whose nodes its clones share.
- **Sorted references** let a file that's cloned again and again be counted in one pass. They last
  until it's cut or cleared to its end, many of its blocks change, sharing again moves it, or newer
  files' take their place. The code calls them a baseline's footprint, and internals/baselines.stet
  says exactly when a file has one.
- **Sharing again** finds each block among the others by its SipHash, and then compares the bytes.
- **The simulated device** keeps its bytes in pages of 4 KiB, and a copied page shares the
  original's memory until one of them is written.
