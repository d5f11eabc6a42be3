// Returns the number of users of each page.
pub fn users_by_page(counts: UserCounts) -> List<Int> {
  List.filled_by(counts.bytes.size, page => counts.bytes[page] + (counts.more.get(page) else 0))
}
