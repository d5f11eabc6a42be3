// A tree stands for the list of its leaves' entries. Changes of shape leave that list alone.

part of run_tree

spec fn Node.entries(self) -> [Entry] {
  match self {
    :leaf(entries) => entries
    :branch(children) => children.flat_map(child => child.node.entries())
  }
}

spec fn entries_below(children: [Child]) -> [Entry] {
  children.flat_map(child => child.node.entries())
}

// Says if no node below this one is empty, and each is listed under the start of its first run.
spec fn Node.is_indexed(self) -> Bool {
  match self {
    :leaf(_) => true
    :branch(children) => every child in children {
      child.node.is_indexed() and child.node.size() > 0 and child.start == child.node.start()
    }
  }
}

spec fn Child.is_labeled(self) -> Bool {
  @node.is_indexed() and (@node.size() == 0 or @start == @node.start())
}

spec fn are_indexed(children: [Child]) -> Bool {
  every child in children { child.is_labeled() and child.node.size() > 0 }
}

proof fn first_entry(node: Node) {
  require node.is_indexed()
  claim (node.size() > 0) == (node.entries().size > 0)
  claim if node.size() > 0 { node.entries()[0].start == node.start() }

  if node is :branch(children) and children.size > 0 {
    first_entry(children[0].node)
    prove children == [children[0]] + children[1..]
  }
}

// A node keeps its start if it only gains or loses entries at its end.
proof fn same_first(node: Node, was: Child, others: [Entry]) {
  require node.is_indexed() and was.is_labeled() and was.node.size() > 0
  require node.size() > 0 and node.entries() + others == was.node.entries()
    or node.entries() == was.node.entries() + others
  claim node.size() > 0 and node.start() == was.start

  first_entry(node)
  first_entry(was.node)
  prove (node.entries() + others)[0] == node.entries()[0]
}

proof fn dropping_empty(children: [Child]) {
  require every child in children { child.is_labeled() }
  claim entries_below(children.filter(child => child.node.size() > 0)) == entries_below(children)

  if children.last() is some(last) {
    dropping_empty(children[..children.size - 1])
    first_entry(last.node)
    prove children == children[..children.size - 1] + [last]
  }
}

proof fn replacing_children(children: [Child], from: Int, to: Int, others: [Child]) {
  require 0 <= from <= to <= children.size
    and entries_below(others) == entries_below(children[from..to])
  claim entries_below(children[..from] + others + children[to..]) == entries_below(children)

  prove children == children[..from] + children[from..to] + children[to..]
}

proof fn fair_share(size: Int, others: Int) {
  require 0 <= others < size
  claim 1 <= size / (others + 1) <= size - others
}
