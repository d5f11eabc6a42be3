// Gives each block of many ranges one more reference, or one fewer. The ranges may overlap and be
// in any order.
//
// A short range covers only a few runs, so it's counted at once. The long ones are summed first, or
// else a file with many ranges over the same many runs would take time for each pair of them.

import ./runs { Run, coverage, times_covered, total_at }
import ./spans { Span, Spanned }
import ./storage { Storage }

pub type Direction = gain | loss

pub type Batch { pub readonly direction: Direction, long: List<Span> }

const longest_short_range = 128

pub inline fn is_long(span: Span) -> Bool { span.end - span.start > longest_short_range }

pub fn Direction.step(self) -> Int {
  if self is :gain { 1 } else { -1 }
}

pub spec fn Direction.applied(self, amount: Int) -> Int {
  if self is :gain { amount } else { -amount }
}

// The count that a block will have once the batch is finished.
pub spec fn Batch.count(self, storage: Storage, block: Int) -> Int {
  storage.count(block) + @direction.applied(times_covered(@long, block))
}

// Says if only the counts have changed, apart from the bytes of any blocks that a loss has freed.
pub spec fn Direction.is_all_that_changed(self, was: Storage, now: Storage) -> Bool {
  now.keeps_blocks_of(was) and (self is :loss or now.frees_nothing_of(was))
}

pub fn Batch.new(direction: Direction) -> Batch { Batch { direction, long: [] } }

pub inline fn Batch.add(edit self, edit storage: Storage, span: Span) {
  claim @direction == old @direction and @direction.is_all_that_changed(old storage, storage)
  claim every block: Int {
    @count(storage, block)
      == (old self).count(old storage, block) + @direction.applied(Int(span.has(block)))
  }

  if is_long(span) { @long.push(span) } else { storage.adjust(span, @direction.step()) }
}

pub fn Batch.finish(self, edit storage: Storage) {
  claim @direction.is_all_that_changed(old storage, storage)
  claim every block: Int { storage.count(block) == @count(old storage, block) }

  match @long {
    [] => {}
    [only] => storage.adjust(only, @direction.step())
    else => adjust_each(edit storage, coverage(@long), @direction)
  }
}

// Adds each run's references to its blocks' counts, or subtracts them.
pub inline fn adjust_each(edit storage: Storage, runs: [Run], direction: Direction) {
  proved require every run in runs { run.count > 0 }
  claim direction.is_all_that_changed(old storage, storage)
  claim every block: Int {
    storage.count(block) == (old storage).count(block) + direction.applied(total_at(runs, block))
  }

  for run in runs {
    invariant direction.is_all_that_changed(old storage, storage)

    storage.adjust(run.span(), if direction is :gain { run.count } else { -run.count })
  }
}

// Counts all of these spans' blocks, as one batch.
pub fn adjust_all(edit storage: Storage, spans: [Span], direction: Direction) {
  claim direction.is_all_that_changed(old storage, storage)
  claim every block: Int {
    storage.count(block)
      == (old storage).count(block) + direction.applied(times_covered(spans, block))
  }

  var batch = Batch.new(direction)
  for done, span in spans {
    invariant batch.direction == direction and direction.is_all_that_changed(old storage, storage)
    invariant every block: Int {
      batch.count(storage, block)
        == (old storage).count(block) + direction.applied(times_covered(spans[..done], block))
    }

    storage.space.prefetch_after(spans, done)
    batch.add(edit storage, span)
  }

  batch.finish(edit storage)
}
