// What all of a volume's files have in common.

import ./device { Device }
import ./run_tree { Run }
import ./space { Space }

pub data Storage {
  block_size: Int,
  copy_blocks: Int,
  space: Space,

  // It only reaches as far as the highest block that has been allocated.
  device: Device = Device.new(),
}

// Changes counts as `Space.adjust` does, and has the device discard the blocks that become free.
pub fn Storage.adjust(edit self, changes: [Run]) {
  for run in @space.adjust(changes) {
    @device.discard(run.start * @block_size, run.end * @block_size)
  }
}
