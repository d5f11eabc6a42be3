// Returns each frame that's in use, with its number of users.
pub fn in_use(frames: Frames) -> Map<Frame, Int> {
  var counts = Map<Frame, Int>()
  for frame, users in frames.users {
    counts[frame] = users + (frames.more_users.get(frame) else 0)
  }

  for index, short in frames.short { counts[~index] = short.users }
  for frame in frames.unused + frames.unused_short { _ = counts.swap_remove(frame) }
  counts
}
