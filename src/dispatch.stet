// Finds the methods that a class answers with, including inherited ones.
//
// Walking up from each class that comes alive would take time in classes * methods, since the same
// overridden methods would be passed again and again. So the classes are laid out in a line, each
// followed by its descendants. The classes that answer with a given method are then a few stretches
// of that line: its owner's family, less the families of the classes that override it. A method
// adds at most two stretches, and a segment tree over the line hands each of them out when the
// first class inside it is asked about.
import ./image { Class, ClassId, Image, MessageId, MethodId }
import ./rows { Entry, Grouping, Rows }
import ./rules { receives }

part proofs/layout, proofs/stretches, proofs/tree

// The positions from `start` up to, but not including, `end`.
data Stretch { start: u32, end: u32 }

// The tree's root is node 1, node n has the children 2n and 2n + 1, and the leaves come last.
pub type Dispatch {
  families: SideTable<ClassId, Stretch>,  // each starts with the class itself
  nodes: Rows<MethodId>,                  // the methods that every class below a node answers with
  is_handed_out: List<Bool>,              // for each node
  // Every method that `new_answers` has returned.
  pub readonly returned: ProofOnly<List<MethodId>> = proof_only([]),
}
  claim @is_handed_out.size == @nodes.row_count() == 2 * @families.items.size
  claim every family in @families.items { family.start < @families.items.size }
  claim every node, is_out in @is_handed_out {
    if is_out {
      every method in @nodes.at(node) { @returned.has(method) }
    }
  }

  // If a node has been handed out, then so have all of the nodes above it.
  claim every node in 2..@is_handed_out.size {
    if @is_handed_out[node] { @is_handed_out[node / 2] }
  }

pub spec fn Dispatch.is_for(self, source: Image) -> Bool {
  lists_answers(source, @families.items, @nodes)
}

pub fn Dispatch.new(source: Image) -> Dispatch {
  proved require source.is_well_formed()
  claim never panics
  claim result.is_for(source) and result.returned.size == 0

  families = lay_out(source)
  stretches = answered_stretches(source, families)
  leaf_count = source.classes.size
  spec entries = all_entries(stretches, stretches.size, leaf_count)
  proof entries_cover(stretches, stretches.size, leaf_count)

  var grouping = Grouping<MethodId>(2 * leaf_count, proof_only(entries))
  add_stretches(edit grouping, stretches, leaf_count)
  grouping.start_placing(MethodId(0))
  add_stretches(edit grouping, stretches, leaf_count)

  prove every class, family in families.items {
    every id: MethodId {
      is_listed(entries, id, leaf_count + family.start) == receives(source, class, Int(id))
    }
  }

  nodes = grouping.finish()
  prove lists_answers(source, families.items, nodes) by {
    unfold lists_answers(source, families.items, nodes)
  }

  Dispatch { families, nodes, is_handed_out: List.filled(2 * leaf_count, false) }
}

// Returns only methods that `class` answers with, and all of those that no earlier call returned.
pub fn Dispatch.new_answers(edit self, source: ProofOnly<Image>, class: ClassId) -> List<MethodId> {
  proved require @is_for(source) and Int(class) < source.classes.size
  claim never panics
  claim @is_for(source) and @returned == old @returned + result
  claim every method in result { receives(source, Int(class), Int(method)) }
  claim every method: MethodId {
    if receives(source, Int(class), Int(method)) { @returned.has(method) }
  }

  leaf = @families.items.size + @families[class].start
  var node = leaf, found = List<MethodId>()
  while node > 0 and not @is_handed_out[node] {
    invariant 0 <= node <= leaf and (node == 0 or is_above(node, leaf))
    invariant node == leaf or @is_handed_out[leaf]

    // Only the node that was just handed out may still be waiting for its parent.
    invariant every other in 2..@is_handed_out.size {
      if @is_handed_out[other] { @is_handed_out[other / 2] or other / 2 == node }
    }

    proof if node >= 2 { parent_is_above(node, leaf) }
    @is_handed_out[node] = true
    found.extend(@nodes.row(node))
    node /= 2
  }

  proof path_is_handed_out(@is_handed_out, leaf)
  @returned = proof_only(@returned + found)
  found
}

// Parents have lower numbers than their subclasses, so this needs no recursion.
fn family_sizes(source: Image) -> SideTable<ClassId, u32> {
  proved require source.has_parents_first() and source.classes.size <= image.max_things
  claim never panics
  claim result.items.size == source.classes.size
  claim every class, size in result.items { size == 1 + span(source.classes, class, class + 1) }

  var sizes = SideTable<ClassId, u32>.filled(source.classes, 1)
  for index, class in reverse source.classes {
    invariant every other, size in sizes.items { size == 1 + span(source.classes, other, index) }

    proof spans_add_up(source, index)
    if class.parent is some(parent) { sizes[parent] += sizes.items[index] }
  }

  sizes
}

fn lay_out(source: Image) -> SideTable<ClassId, Stretch> {
  proved require source.has_parents_first() and source.classes.size <= image.max_things
  claim never panics
  claim is_layout(source.classes, result.items)

  sizes = family_sizes(source)
  proof spans_add_up(source, 0)

  // A family's end begins just after its own class, and moves along as each subclass is placed.
  var families = SideTable<ClassId, Stretch>(), line_end = u32(0)
  spec var ends = List<Int>()  // where each family will end
  for id: ClassId, class in source.classes {
    invariant families.items.size == ends.size == Int(id)
    invariant line_end + span(source.classes, -1, Int(id)) == source.classes.size
    invariant every placed, family in families.items {
      family.start < family.end
        and family.end + span(source.classes, placed, Int(id)) == ends[placed]
        and ends[placed] <= line_end
    }

    invariant is_nested(source.classes, families.items, ends)

    edit next_free = if class.parent is some(parent) { families[parent].end } else { line_end }
    start = next_free
    next_free += sizes[id]
    families.push(Stretch { start, end: start + 1 })
    spec ends = ends + [start + sizes[id]]
  }

  families
}

// Returns the class at each position.
fn line_of(source: Image, families: SideTable<ClassId, Stretch>) -> List<ClassId> {
  proved require is_layout(source.classes, families.items)
  proved require source.classes.size <= image.max_things
  claim never panics
  claim result.size == source.classes.size
  claim every position, class in result {
    Int(class) < result.size and families[class].start == position
  }

  var line = List.filled(source.classes.size, ClassId(0))
  for id: ClassId, _ in source.classes {
    invariant every class in 0..Int(id) { Int(line[families.items[class].start]) == class }

    line[families[id].start] = id
  }

  // No two classes share a position, so none is left empty.
  proof pigeonhole_in_range(families.items, family => Int(family.start), 0, line.size)
  line
}

type Sweep {
  // For each method, the part of its family that's after the last override found so far.
  rest: SideTable<MethodId, Stretch>,
  // Each message has a stack of the methods whose families may still be open, linked by
  // `overridden`.
  innermost: List<MethodId?>,
  overridden: SideTable<MethodId, MethodId?>,
  stretches: List<(MethodId, Stretch)> = [],
}

// Goes along the line, and cuts each method's family out of the method that it overrides.
fn answered_stretches(
  source: Image,
  families: SideTable<ClassId, Stretch>,
) -> List<(MethodId, Stretch)> {
  proved require source.is_well_formed() and is_layout(source.classes, families.items)
  claim never panics
  claim result.size <= 2 * source.methods.size
  claim every (id, stretch) in result {
    Int(id) < source.methods.size and stretch.end <= source.classes.size
  }

  claim every class, family in families.items {
    every method in 0..source.methods.size {
      covers(result, method, family.start) == receives(source, class, method)
    }
  }

  spec reaches = source.methods.map(method => Reach {
    message: Int(method.message),
    family: families.items.get(Int(method.owner)) else Stretch { start: 0, end: 0 },
  })

  prove are_reaches(source, families.items, reaches)
  prove are_nested(reaches)

  var sweep = Sweep {
    rest: SideTable.filled_by(source.methods, method => families[method.owner]),
    innermost: List.filled(source.messages.size, none),
    overridden: SideTable.filled(source.methods, none),
  }

  spec var done = reaches.map(_ => false)
  starts = source.method_starts()
  line = line_of(source, families)
  for position, class in line {
    invariant sweep.has_stacks(reaches, done) and sweep.has_cuts(reaches, done)
    invariant every method, reach in reaches { done[method] == (reach.family.start < position) }
    invariant sweep.stretches.size <= done.count(is_done => is_done)

    prove every method, reach in reaches {
      (reach.family.start == position) == (starts[Int(class)] <= method < starts[Int(class) + 1])
    }

    for index in starts[Int(class)]..starts[Int(class) + 1] {
      invariant sweep.has_stacks(reaches, done) and sweep.has_cuts(reaches, done)
      invariant every method, reach in reaches {
        done[method] == (reach.family.start < position or starts[Int(class)] <= method < index)
      }

      invariant sweep.stretches.size <= done.count(is_done => is_done)

      message = source.methods[index].message
      sweep.pass(MethodId(index), message, families[class], proof_only(reaches), proof_only(done))
      spec done = done.with_item_at(index, true)
    }
  }

  var stretches = take sweep.stretches
  rests = take sweep.rest
  for id: MethodId, _ in source.methods {
    invariant are_won(stretches, reaches) and stretches.size <= source.methods.size + Int(id)
    invariant every method, rest in rests.items {
      every position in 0..Int(if method < Int(id) { rest.end } else { rest.start }) {
        if wins_at(reaches, method, position) { covers(stretches, method, position) }
      }
    }

    stretches.push((id, rests[id]))
  }

  prove every class, family in families.items {
    every method in 0..source.methods.size {
      covers(stretches, method, family.start) == receives(source, class, method)
    }
  } by {
    innermost_answers(source, families.items, reaches, class, method)
  }

  stretches
}

// Passes the start of a method's family.
inline fn Sweep.pass(
  edit self,
  method: MethodId,
  message: MessageId,
  family: Stretch,
  reaches: ProofOnly<List<Reach>>,
  done: ProofOnly<List<Bool>>,
) {
  proved require are_nested(reaches) and is_next(reaches, done, Int(method))
  proved require reaches[Int(method)].message == Int(message)
  proved require reaches[Int(method)].family == family
  proved require @has_stacks(reaches, done) and @has_cuts(reaches, done)
  claim never panics
  claim @has_stacks(reaches, done.with_item_at(Int(method), true))
  claim @stretches.size <= old @stretches.size + 1
  claim @has_cuts(reaches, done.with_item_at(Int(method), true))

  var top = @innermost[Int(message)]
  while top is some(open) and @rest[open].end <= family.start {
    invariant if top is some(id) { is_done(reaches, done, id, Int(message)) }

    // No method that this one overrides is popped, so the walk stops at the innermost of them.
    invariant every outer in reaches {
      if overrides(reaches[Int(method)], outer) {
        top is some(id) and outer.family.start <= reaches[Int(id)].family.start
      }
    }

    decreases if top is some(id) { reaches[Int(id)].family.start + 1 } else { 0 }

    top = @overridden[open]
  }

  if top is some(outer) {
    @stretches.push((outer, Stretch { start: @rest[outer].start, end: family.start }))
    @rest[outer].start = family.end
  }

  @overridden[method] = top
  @innermost[Int(message)] = method
}

// Lists each method at nodes whose leaves make up exactly its stretch, at most two on each level.
fn add_stretches(
  edit grouping: Grouping<MethodId>,
  stretches: [(MethodId, Stretch)],
  leaf_count: Size,
) {
  proved require are_on_line(stretches, leaf_count) and grouping.given == 0
  proved require grouping.entries == all_entries(stretches, stretches.size, leaf_count)
  claim never panics
  claim grouping.given == grouping.entries.size and grouping.ends.size == old grouping.ends.size

  for at, (method, stretch) in stretches {
    invariant grouping.given == all_entries(stretches, at, leaf_count).size

    proof entries_only_grow(stretches, at + 1, stretches.size, leaf_count)
    spec end = all_entries(stretches, at + 1, leaf_count).size
    var low = leaf_count + stretch.start, high = leaf_count + stretch.end
    while low < high {
      invariant grouping.entries[grouping.given..end] == covering(method, low, high)

      if low % 2 == 1 { grouping.add(Entry { row: u32(low), item: method }) }
      if high % 2 == 1 { grouping.add(Entry { row: u32(high - 1), item: method }) }
      (low, high) = ((low + 1) / 2, high / 2)
    }
  }
}
