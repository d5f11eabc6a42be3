// How large things can be, and why.

// The most bytes that a file can have. It's the largest `Size`.
pub const largest_file = 1 << 56

// A block has at least one byte, so the positions of a file's blocks are all below this.
pub const block_limit = largest_file

// The most items that Stet lets a list have. So the numbers of pages and of short frames, which are
// places in lists, are all below it.
pub const longest_list = 1 << 48

// The most bytes that a volume can have, since the device's frames are in one list.
pub const largest_device = longest_list

// The numbers of a volume's blocks are all below this, even if each is one byte.
pub const location_limit = largest_device
