// Returns each short frame that hasn't been given up, with its number of users.
pub fn users_by_frame(shelves: Shelves) -> Map<Size, Int> {
  var counts = Map<Size, Int>()
  for index, short in shelves.frames { counts[index] = short.users }
  for index in shelves.unused + shelves.shelves.flat_map(shelf => shelf.spares) {
    _ = counts.swap_remove(index)
  }

  counts
}

pub fn shelved_pages(shelves: Shelves) -> List<PageNumber> {
  shelves.shelves.flat_map(shelf => shelf.pages)
}
