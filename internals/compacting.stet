// Closes up the shelves' gaps, so that the memory of spare short frames can go to other sizes.

part of frames

// Fewer spare short frames than this aren't worth going through the shelves for.
const fewest_to_remove = 32

// Takes back the memory of the spare short frames, if the pool would otherwise have to grow or
// they're most of those that there are.
inline fn Frames.make_room(edit self) {
  claim @has_moved_user(old self, none, none)

  if @short.spare_count < fewest_to_remove { return }
  if @unused.is_empty() or @short.are_mostly_spare() { @remove_spares() }
}

fn Frames.remove_spares(edit self) {
  claim @has_moved_user(old self, none, none)

  for size in 0..longest_short + 1 by room_step {
    while @short.next_spare(size) is some(index) {
      decreases @short.spare_count

      @remove_spare(index)
    }
  }
}

// The last frame on the spare's shelf moves into its place.
fn Frames.remove_spare(edit self, spare: ShortNumber) {
  proved require @short.is_next_spare(spare)
  claim @has_moved_user(old self, none, none) and @short.spare_count < old @short.spare_count

  last = @short.successor(spare)
  if @short.user_count(last) > 0 {
    @copy_range(:short(last), :short(spare), 0, @short.room_in(spare))
  }

  if @short.remove_spare(spare) is some(page) { @unused.push(page) }
}
