// Why the path from a leaf to the root meets just the stretches that hold the leaf.
part of dispatch

// Whether a node is on the path from `below` up to the root.
spec fn is_above(node: Int, below: Int) -> Bool {
  claim if result { 1 <= node <= below }
  decreases below

  below >= 1 and (node == below or is_above(node, below / 2))
}

// Whether any node from `low` up to, but not including, `high` is on that path.
spec fn any_above(low: Int, high: Int, below: Int) -> Bool {
  claim if result { low < high and low <= below }
  decreases below

  below >= 1 and (low <= below < high or any_above(low, high, below / 2))
}

// A run of nodes has the same leaves as its odd ends and the parents of the pairs between them.
proof fn run_moves_up(low: Int, high: Int, below: Int) {
  require 1 <= low < high
  claim any_above(low, high, below)
    == ((low % 2 == 1 and is_above(low, below))
      or (high % 2 == 1 and is_above(high - 1, below))
      or any_above((low + 1) / 2, high / 2, below / 2))
  decreases below

  if below >= 1 { run_moves_up(low, high, below / 2) }
}

spec fn is_listed(entries: [Entry<MethodId>], method: MethodId, leaf: Int) -> Bool {
  any entry in entries { entry.item == method and is_above(entry.row, leaf) }
}

// If each node that's handed out has a parent that is, then so is the whole path above it.
proof fn path_is_handed_out(is_handed_out: [Bool], below: Int) {
  require 0 <= below < is_handed_out.size, below == 0 or is_handed_out[below]
  require every node in 2..is_handed_out.size {
    if is_handed_out[node] { is_handed_out[node / 2] }
  }

  claim every node in 0..is_handed_out.size {
    if is_above(node, below) { is_handed_out[node] }
  }

  decreases below

  if below >= 1 { path_is_handed_out(is_handed_out, below / 2) }
}

proof fn parent_is_above(node: Int, below: Int) {
  require node >= 2, is_above(node, below)
  claim is_above(node / 2, below)
  decreases below

  if node != below { parent_is_above(node, below / 2) }
}

// Whether the path above each class lists just the methods that it answers with.
spec fn lists_answers(source: Image, families: [Stretch], nodes: Rows<MethodId>) -> Bool {
  opaque

  families.size == source.classes.size
    and (every class, family in families {
      every node in 0..nodes.row_count() {
        every method in nodes.at(node) {
          if is_above(node, families.size + family.start) { receives(source, class, Int(method)) }
        }
      }
    })
    and (every class, family in families {
      every method: MethodId {
        if receives(source, class, Int(method)) {
          any node in 0..nodes.row_count() {
            is_above(node, families.size + family.start) and nodes.at(node).has(method)
          }
        }
      }
    })
}
