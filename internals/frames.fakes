import ./shelves { shelved_pages, users_by_frame }
import ./user_counts { users_by_page }

// Returns each frame that's in use, with its number of users.
pub fn in_use(frames: Frames) -> Map<Frame, Int> {
  var counts = Map<Frame, Int>()
  for page, users in users_by_page(frames.users) { counts[:full(page)] = users }
  for page in frames.unused + shelved_pages(frames.short) { _ = counts.swap_remove(:full(page)) }
  for index, users in users_by_frame(frames.short) { counts[:short(index)] = users }
  counts
}
