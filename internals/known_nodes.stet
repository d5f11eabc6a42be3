// Lets trees that are changed in the same way share the nodes that they get.

part of run_tree

// The nodes that some changes made, by their checksums. It only saves memory, so it can be
// forgotten at any point, and a node can take the place of another with the same checksum.
pub type KnownNodes {
  by_checksum: Map<u64, Frozen<Node>>,

  // The number of runs and children that have been added.
  entry_count: Int,
}

pub fn KnownNodes.new() -> KnownNodes { KnownNodes { by_checksum: Map(), entry_count: 0 } }

// There's room for several versions of a file with a run for each block, since which of its equal
// blocks it keeps can depend on the files that it's shared again with.
const entries_per_block = 8

// Nodes stay known for the clones that a later call changes. But they may outlive their files, so
// this forgets them all if there are too many.
pub fn KnownNodes.limit_to(edit self, used_blocks: Int) {
  if @entry_count / entries_per_block > used_blocks { self = KnownNodes.new() }
}

// Swaps each node for an equal one that the tree had before a change, since other trees may have
// that too, or else for one that's known. Any other becomes known.
pub fn RunTree.share_new_nodes(edit self, was: RunTree?, edit known: KnownNodes) {
  claim identical(self, old self)

  known.share(edit @root, was)
}

fn KnownNodes.share(edit self, edit node: Frozen<Node>, was: RunTree?) {
  claim identical(node, old node)
  claim terminates
  decreases node.height()

  if was is some(tree) and find_equal(tree.root, node) is some(equal) {
    node = copy equal
    return
  }

  sum = node.checksum()
  if @by_checksum.get(sum) is some(equal) and equal == node {
    node = copy equal
    return
  }

  node.edit_value(inner => if edit inner is :branch(children) {
    // allow(deep-input): each call is one level down a balanced tree.
    for edit child in children { @share(edit child.node, was) }
  })

  @by_checksum[sum] = node
  @entry_count = plus(@entry_count, node.size())
}

// Looks for a node that equals `wanted`, from this one down.
fn find_equal(node: Frozen<Node>, wanted: Frozen<Node>) -> Frozen<Node>? {
  claim if result is some(equal) { equal == wanted }
  claim terminates
  decreases node.height()

  if node == wanted { return node }
  :branch(children) = node else return none
  if wanted.size() == 0 { return none }

  child = try children.last_where(child => child.start <= wanted.start())

  // allow(deep-input): each call is one level down a balanced tree.
  find_equal(child.node, wanted)
}

fn Node.checksum(self) -> u64 {
  claim terminates
  decreases @height()

  var sum: u64 = 0
  match self {
    :leaf(entries) => for entry in entries {
      sum = mixed(mixed(sum, u64(entry.start)), u64.wrap(entry.value))
    }

    // allow(deep-input): each call is one level down a balanced tree.
    :branch(children) => for child in children { sum = mixed(sum, child.node.checksum()) }
  }

  sum
}

inline fn mixed(sum: u64, word: u64) -> u64 {
  ((sum ^ word) *% 0x9e37_79b9_7f4a_7c15).rotate_left(29)
}
