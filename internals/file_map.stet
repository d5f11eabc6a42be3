// Says where on the volume each of a file's blocks is.

import ./baselines { History }
import ./limits { block_limit, location_limit }
import ./run_tree { KnownNodes, RunTree, Segment, Window }
import ./spans { Span, Spanned }

// The number of one of the volume's blocks.
pub type Location = Int where 0 <= it < location_limit

// A range of a file's blocks. They're stored in a row from the volume's block `location`, or else
// they're a hole, which reads as zeros.
pub data BlockExtent { start: Size, end: Size, location: Location? }
  where start < end and (location is not some(first) or first + end - start <= location_limit)

// Most files are one extent, so they're just a number of blocks in a row and the location of the
// first. The rest of such a file is a hole.
//
// Any other has a tree, with each block's location minus its position in the file. That's the same
// all along an extent, so extents that continue each other are merged like any other runs.
pub type FileMap = row(u32, Location) | tree(Box<Scattered>)

pub data Scattered { shifts: RunTree, history: History = History.new() }

// No real shift is this far from 0.
const hole = Int.min_value()

// Where one of the file's blocks is on the volume, or -1 if it's in a hole.
pub spec fn FileMap.at(self, block: Int) -> Int {
  match self {
    :row(length, location) => if block < length { location + block } else { -1 }
    :tree(tree) => shifted(tree.shifts, block)
  }
}

pub spec fn shifted(shifts: RunTree, block: Int) -> Int {
  if shifts.at(block) == hole { -1 } else { block + shifts.at(block) }
}

pub spec fn BlockExtent.at(self, block: Int) -> Int {
  if @location is some(first) { first + block - @start } else { -1 }
}

pub spec fn FileMap.has(self, extent: BlockExtent) -> Bool {
  every block in extent.start..extent.end { @at(block) == extent.at(block) }
}

pub spec fn FileMap.is_valid(self) -> Bool {
  match self {
    :row(length, location) => location + length <= location_limit
    :tree(tree) => are_shifts(tree.shifts) and tree.history.describes(tree.shifts)
  }
}

pub spec fn are_shifts(shifts: RunTree) -> Bool {
  shifts.size == block_limit and every block in 0..block_limit {
    shifts.at(block) == hole or 0 <= block + shifts.at(block) < location_limit
  }
}

pub spec fn are_in_order(extents: [BlockExtent]) -> Bool {
  every j in 0..extents.size {
    every i in 0..j { extents[i].end <= extents[j].start }
  }
}

pub spec fn is_among(extents: [BlockExtent], block: Int) -> Bool {
  any extent in extents { extent.start <= block < extent.end }
}

pub fn FileMap.new() -> FileMap { :row(0, 0) }

pub fn FileMap.location_of(self, block: Size) -> Location? {
  require block < block_limit
  proved require @is_valid()
  claim (result else -1) == @at(block)

  var extents = @extents(block, block + 1)
  extents.next()?.location
}

// Goes through the extents from `from` to `end` in order, including holes. The first and last are
// cut to fit that range.
pub type Extents {
  pub readonly map: read FileMap,
  pub readonly from: Size,
  pub readonly end: Size,
  window: Window,
}
  claim @map.is_valid()
    and (@from >= @end or @map is not :tree(tree) or @window.shows(tree.shifts, @from))

pub spec fn Extents.is_within(self, map: FileMap, start: Int, end: Int) -> Bool {
  identical(@map, map) and @end == end and start <= @from <= max(start, end)
}

pub inline fn FileMap.extents(self, start: Size, end: Size) -> Extents {
  proved require @is_valid()
  claim identical(result.map, self) and result.from == start and result.end == end

  Extents { map: self, from: start, end, window: Window.empty() }
}

pub Extents is Iterator {
  inline fn next(edit self) -> BlockExtent? {
    claim identical(@map, old @map) and @end == old @end and (result is none) == (old @from >= @end)
    claim if result is some(extent) {
      extent.start == old @from and extent.end == @from and @from <= @end and @map.has(extent)
    } else {
      @from == old @from
    }

    if @from >= @end { return none }

    extent = match @map {
      :row(length, location) => if @from < length {
        BlockExtent { start: @from, end: min(length, @end), location: location + @from }
      } else {
        BlockExtent { start: @from, end: @end, location: none }
      }
      :tree(tree) => {
        if @window.is_empty() { @window = tree.shifts.window_at(@from, @end) }
        shift = @window.pop(@from, proof_only(tree.shifts))
        location: Location? = if shift.value == hole { none } else { shift.start + shift.value }
        BlockExtent { start: @from, end: min(shift.end, @end), location }
      }
    }

    @from = extent.end
    extent
  }
}

// An extent that isn't a hole: some of the volume's blocks, and the position in the file of the
// first.
pub data Stored { blocks: Span, position: Size }

pub Stored is Spanned {
  inline fn span(self) -> Span { @blocks }
}

// Returns the extents before `end` that aren't holes, in the file's order.
pub fn FileMap.stored_extents(self, end: Size) -> List<Stored> {
  proved require @is_valid()
  claim are_in_file_order(result, end) and @is_listed_in(result, end)

  var stored = List<Stored>()
  for extent in @extents(0, end) {
    invariant _rest.is_within(self, 0, end) and are_in_file_order(stored, _rest.from)
    invariant @is_listed_in(stored, _rest.from)

    if extent.blocks() is some(blocks) { stored.push(Stored { blocks, position: extent.start }) }
  }

  stored
}

spec fn Stored.end_in_file(self) -> Int { @position + @blocks.end - @blocks.start }

// Where in the file the stored extents before this one end.
pub spec fn end_before(stored: [Stored], at: Int) -> Int {
  if 0 < at <= stored.size { stored[at - 1].end_in_file() } else { 0 }
}

// Says if each stored extent is where the map has it, and the other blocks before `end` are holes.
pub spec fn FileMap.is_listed_in(self, stored: [Stored], end: Int) -> Bool {
  (every at, extent in stored {
    (every block in end_before(stored, at)..extent.position { @at(block) == -1 })
      and every block in extent.position..extent.end_in_file() {
        @at(block) == extent.blocks.start + block - extent.position
      }
  }) and every block in end_before(stored, stored.size)..end { @at(block) == -1 }
}

pub spec fn are_in_file_order(stored: [Stored], end: Int) -> Bool {
  (every extent in stored { extent.end_in_file() <= end })
    and every i in 1..stored.size { stored[i - 1].end_in_file() <= stored[i].position }
}

// Says if two maps have their blocks in the same places, whatever their histories.
pub fn FileMap.matches(self, other: FileMap) -> Bool {
  match (self, other) {
    (:tree(left), :tree(right)) => left.shifts == right.shifts
    (:row(a, b), :row(c, d)) => a == c and b == d
    else => false
  }
}

// Says if this is an earlier map with some extents in place of what was there.
pub spec fn FileMap.has_replaced(self, was: FileMap, extents: [BlockExtent]) -> Bool {
  (every extent in extents { @has(extent) })
    and every block in 0..block_limit { is_among(extents, block) or @at(block) == was.at(block) }
}

pub fn FileMap.replace(edit self, extents: [BlockExtent]) {
  proved require @is_valid() and are_in_order(extents)
  claim @is_valid() and @has_replaced(old self, extents)

  if self is :row(length, location) {
    if row_after(length, location, extents) is some(row) {
      self = row
      return
    }

    var shifts = RunTree.new(block_limit, hole)
    if length > 0 {
      shifts.update([Segment { start: 0, end: length, value: location }])
    }

    self = :tree(Box.of(Scattered { shifts }))
  }

  :tree(tree) = edit self else panic("a row has just become a tree")
  tree.history.note_changes(extents)
  changes = extents.map(shift_of)
  tree.shifts.update(changes)
}

// Replaces extents that the file's clones are likely to be given too, so that only the first of
// them takes memory for those.
pub fn FileMap.replace_in_common(edit self, extents: [BlockExtent], edit known: KnownNodes) {
  proved require @is_valid() and are_in_order(extents)
  claim @is_valid() and @has_replaced(old self, extents)

  if extents.is_empty() { return }

  var was: RunTree? = none
  if edit self is :tree(tree) {
    was = tree.shifts

    // Each clone would have its own list of the changes.
    tree.history.forget()
  }

  @replace(extents)
  if edit self is :tree(tree) { tree.shifts.share_new_nodes(was, edit known) }
}

// Returns the row that's left if the extents only cut one short, extend it or replace all of it.
fn row_after(length: u32, location: Location, extents: [BlockExtent]) -> FileMap? {
  spec was = FileMap.row(length, location)

  proved require was.is_valid() and are_in_order(extents)
  claim if result is some(row) {
    row is :row(_, _) and row.is_valid() and row.has_replaced(was, extents)
  }

  var end: Size = length, first: Location = location
  for extent in extents {
    if extent.end < end { return none }
    if extent.location is some(at) {
      if extent.start > 0 and (extent.start > end or at != first + extent.start) { return none }
      (first, end) = (at - extent.start, extent.end)
    } else {
      end = min(end, extent.start)
    }
  }

  :row(try u32.of(end), first)
}

// Returns the volume's blocks that an extent points to.
pub inline fn BlockExtent.blocks(self) -> Span? {
  start = try @location
  Span { start, end: start + @end - @start }
}

// Returns an extent as a file's tree has it.
fn shift_of(extent: BlockExtent) -> Segment {
  value = if extent.location is some(location) { location - extent.start } else { hole }
  Segment { start: extent.start, end: extent.end, value }
}
