// Closes up the shelves' gaps, so that the memory of spare short frames can go to other sizes.

part of frames

// Fewer spare short frames than this aren't worth going through the shelves for.
const fewest_to_remove = 32

// Takes back the memory of the spare short frames, if the pool would otherwise have to grow or
// they're most of those that there are.
inline fn Frames.make_room(edit self) {
  claim @has_moved_user(old self, none, none)

  if @short.spare_count < fewest_to_remove { return }
  if @unused.is_empty() or @short.are_mostly_spare() { @remove_spares() }
}

fn Frames.remove_spares(edit self) {
  claim @has_moved_user(old self, none, none)

  for size in 0..longest_short + 1 by room_step {
    while @short.take_spare(size) is some(index) {
      invariant @has_moved_user(old self, none, none)
      decreases @short.spare_count

      @remove_short(index)
    }
  }
}

fn Frames.remove_short(edit self, index: ShortNumber) {
  spec frame = Frame.short(index)

  proved require @users_of(frame) == 1
  claim @has_moved_user(old self, frame, none) and @short.spare_count == old @short.spare_count

  successor = @short.successor(index)
  if successor != index and @short.user_count(successor) > 0 {
    @copy_range(:short(successor), :short(index), 0, @short.room_in(index))
  }

  if @short.remove(index) is some(page) { @unused.push(page) }
}
