// Why the path from a leaf to the root meets just the stretches that hold the leaf.
part of dispatch

// Whether a node is on the path from `below` up to the root.
spec fn is_above(node: Int, below: Int) -> Bool {
  claim if result { 1 <= node <= below }
  decreases below

  below >= 1 and (node == below or is_above(node, below / 2))
}

// Whether any node from `low` up to, but not including, `high` is on that path.
spec fn any_above(low: Int, high: Int, below: Int) -> Bool {
  claim if result { low < high and low <= below }
  decreases below

  below >= 1 and (low <= below < high or any_above(low, high, below / 2))
}

// A run of nodes has the same leaves as its odd ends and the parents of the pairs between them.
proof fn run_moves_up(low: Int, high: Int, below: Int) {
  require 1 <= low < high
  claim any_above(low, high, below)
    == ((low % 2 == 1 and is_above(low, below))
      or (high % 2 == 1 and is_above(high - 1, below))
      or any_above((low + 1) / 2, high / 2, below / 2))
  decreases below

  if below >= 1 { run_moves_up(low, high, below / 2) }
}

spec fn is_listed(entries: [Entry<MethodId>], method: MethodId, leaf: Int) -> Bool {
  any entry in entries { entry.item == method and is_above(entry.row, leaf) }
}

// The entries that list a method for the nodes from `low` up to, but not including, `high`.
spec fn covering(method: MethodId, low: Int, high: Int) -> [Entry<MethodId>] {
  require 0 <= low and 0 <= high <= 2 * image.max_things
  claim every entry in result { entry.item == method and entry.row < high }
  decreases high

  if low >= high { return [] }
  (if low % 2 == 1 { [Entry { row: u32(low), item: method }] } else { [] })
    + (if high % 2 == 1 { [Entry { row: u32(high - 1), item: method }] } else { [] })
    + covering(method, (low + 1) / 2, high / 2)
}

proof fn covering_is_exact(method: MethodId, low: Int, high: Int, leaf: Int) {
  require 1 <= low and 0 <= high <= 2 * image.max_things and high <= 2 * leaf
  claim is_listed(covering(method, low, high), method, leaf) == any_above(low, high, leaf)
  decreases high

  if low < high {
    run_moves_up(low, high, leaf)
    covering_is_exact(method, (low + 1) / 2, high / 2, leaf)
  }
}

proof fn covering_is_short(method: MethodId, low: Int, high: Int, levels: Int) {
  require 0 <= low
    and 0 <= high <= 2 * image.max_things
    and 0 <= levels <= 33
    and high < 1 << levels
  claim covering(method, low, high).size <= 2 * levels
  decreases levels

  if low < high {
    covering_is_short(method, (low + 1) / 2, high / 2, levels - 1)
  }
}

spec fn are_on_line(stretches: [(MethodId, Stretch)], leaf_count: Int) -> Bool {
  0 <= leaf_count <= image.max_things
    and every (_, stretch) in stretches { stretch.end <= leaf_count }
}

// The entries for the first `count` stretches.
spec fn all_entries(
  stretches: [(MethodId, Stretch)],
  count: Int,
  leaf_count: Int,
) -> [Entry<MethodId>] {
  require are_on_line(stretches, leaf_count), 0 <= count <= stretches.size
  claim every entry in result { entry.row < 2 * leaf_count }
  decreases count

  if count == 0 { return [] }
  (method, stretch) = stretches[count - 1]
  all_entries(stretches, count - 1, leaf_count)
    + covering(method, leaf_count + stretch.start, leaf_count + stretch.end)
}

proof fn entries_only_grow(
  stretches: [(MethodId, Stretch)],
  count: Int,
  more: Int,
  leaf_count: Int,
) {
  require are_on_line(stretches, leaf_count), 0 <= count <= more <= stretches.size
  claim all_entries(stretches, count, leaf_count)
    .is_prefix_of(all_entries(stretches, more, leaf_count))
  decreases more

  if count < more { entries_only_grow(stretches, count, more - 1, leaf_count) }
}

proof fn entries_cover(stretches: [(MethodId, Stretch)], count: Int, leaf_count: Int) {
  require are_on_line(stretches, leaf_count), 0 <= count <= stretches.size

  spec entries = all_entries(stretches, count, leaf_count)
  claim entries.size <= 66 * count
  claim every id: MethodId {
    every position in 0..leaf_count {
      is_listed(entries, id, leaf_count + position) == covers(stretches[..count], Int(id), position)
    }
  }

  decreases count

  if count > 0 {
    entries_cover(stretches, count - 1, leaf_count)
    (method, stretch) = stretches[count - 1]
    (low, high) = (leaf_count + stretch.start, leaf_count + stretch.end)
    covering_is_short(method, low, high, 33)
    prove every position in 0..leaf_count {
      is_listed(covering(method, low, high), method, leaf_count + position)
        == stretch.holds(position)
    } by {
      covering_is_exact(method, low, high, leaf_count + position)
    }
  }
}

// If each node that's handed out has a parent that is, then so is the whole path above it.
proof fn path_is_handed_out(is_handed_out: [Bool], below: Int) {
  require 0 <= below < is_handed_out.size, below == 0 or is_handed_out[below]
  require every node in 2..is_handed_out.size {
    if is_handed_out[node] { is_handed_out[node / 2] }
  }

  claim every node in 0..is_handed_out.size {
    if is_above(node, below) { is_handed_out[node] }
  }

  decreases below

  if below >= 1 { path_is_handed_out(is_handed_out, below / 2) }
}

proof fn parent_is_above(node: Int, below: Int) {
  require node >= 2, is_above(node, below)
  claim is_above(node / 2, below)
  decreases below

  if node != below { parent_is_above(node, below / 2) }
}

// Whether the path above each class lists just the methods that it answers with.
spec fn lists_answers(source: Image, families: [Stretch], nodes: Rows<MethodId>) -> Bool {
  opaque

  families.size == source.classes.size
    and (every class, family in families {
      every node in 0..nodes.row_count() {
        every method in nodes.at(node) {
          if is_above(node, families.size + family.start) { receives(source, class, Int(method)) }
        }
      }
    })
    and (every class, family in families {
      every method: MethodId {
        if receives(source, class, Int(method)) {
          any node in 0..nodes.row_count() {
            is_above(node, families.size + family.start) and nodes.at(node).has(method)
          }
        }
      }
    })
}
