// Returns the number of each page that has a frame, in order.
pub fn pages_with_memory(device: Device) -> List<Int> {
  var found = List<Int>()
  for index, page in device.pages {
    if page.used_frame() is not none { found.push(index) }
  }

  found
}
