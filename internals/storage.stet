// What all of a volume's files have in common.

import ./device { Device }
import ./runs { Run, net_changes }
import ./space { Space }

pub data Storage {
  block_size: Int,
  copy_blocks: Int,
  space: Space,

  // It only reaches as far as the highest block that has been allocated.
  device: Device = Device.new(),
}

// Adds an amount to the counts of blocks that are in use, and discards those that become free.
pub inline fn Storage.adjust(edit self, start: Size, end: Size, amount: Int) {
  require amount != 0

  if not @space.adjust(Run { start, end, value: amount }) { return }
  @space.each_run(start, end, run => if run.value == 0 {
    @device.discard(run.start * @block_size, run.end * @block_size)
  })
}

// Adds the same amount to the counts of many ranges, which may overlap and be in any order.
//
// A short range covers only a few runs, so it's counted at once. The long ones are summed first, or
// else a file with many ranges over the same many runs would take time for each pair of them.
pub type Batch { amount: Int, long: List<Run> }

const longest_short_range = 128

pub fn Batch.new(amount: Int) -> Batch { Batch { amount, long: [] } }

pub inline fn Batch.add(edit self, edit storage: Storage, start: Size, end: Size) {
  if end - start <= longest_short_range {
    storage.adjust(start, end, @amount)
  } else {
    @long.push(Run { start, end, value: @amount })
  }
}

pub fn Batch.finish(take self, edit storage: Storage) {
  changes = if @long.size > 1 { net_changes(@long) } else { take @long }
  for change in changes { storage.adjust(change.start, change.end, change.value) }
}

// Adds the same amount to the counts of all these runs' blocks, as a batch.
pub fn Storage.adjust_all(edit self, runs: [Run], amount: Int) {
  var batch = Batch.new(amount)
  for at, run in runs {
    @space.prefetch_after(runs, at)
    batch.add(edit self, run.start, run.end)
  }

  batch.finish(edit self)
}
