// Finds the methods that a class answers with, including inherited ones.
//
// Walking up from each class that comes alive would take time in classes * methods, since the same
// overridden methods would be passed again and again. So the classes are laid out in a line, each
// followed by its descendants. The classes that answer with a given method are then a few stretches
// of that line: its owner's family, less the families of the classes that override it. A method
// adds at most two stretches, and a segment tree over the line hands each of them out when the
// first class inside it is asked about.
import ./image { Class, ClassId, Image, MethodId }
import ./rows { Rows }

part proofs/layout

// The positions from `start` up to, but not including, `end`.
data Stretch { start: u32, end: u32 }

// The tree's root is node 1, node n has the children 2n and 2n + 1, and the leaves come last.
pub type Dispatch {
  families: SideTable<ClassId, Stretch>,  // each starts with the class itself
  nodes: Rows<MethodId>,                  // the methods that every class below a node answers with
  is_handed_out: List<Bool>,              // for each node
}

pub fn Dispatch.new(source: Image) -> Dispatch {
  proved require source.is_well_formed()

  families = lay_out(source)
  stretches = answered_stretches(source, families)
  leaf_count = source.classes.size
  var entries = List<rows.Entry<MethodId>>()
  for (method, stretch) in stretches {
    each_covering_node(stretch, leaf_count, node => {
      entries.push(rows.Entry { row: u32(node), item: method })
    })
  }

  nodes = rows.grouped(2 * leaf_count, entries)

  Dispatch { families, nodes, is_handed_out: List.filled(2 * leaf_count, false) }
}

// Visits only methods that `class` answers with, and all of those that no earlier call visited.
pub fn Dispatch.each_new_answer(edit self, class: ClassId, visit: fn(MethodId)) {
  var node = @families.items.size + @families[class].start

  // If a node has been handed out, then so have all of the nodes above it.
  while node > 0 and not @is_handed_out[node] {
    @is_handed_out[node] = true
    for method in @nodes.row(node) { visit(method) }
    node /= 2
  }
}

// Parents have lower numbers than their subclasses, so this needs no recursion.
fn family_sizes(source: Image) -> SideTable<ClassId, u32> {
  proved require source.has_parents_first() and source.classes.size <= image.max_things
  claim never panics
  claim result.items.size == source.classes.size
  claim every class, size in result.items { size == 1 + span(source.classes, class, class + 1) }

  var sizes = SideTable<ClassId, u32>.filled(source.classes, 1)
  for index, class in reverse source.classes {
    invariant every other, size in sizes.items { size == 1 + span(source.classes, other, index) }

    proof spans_add_up(source, index)
    if class.parent is some(parent) { sizes[parent] += sizes.items[index] }
  }

  prove every class, size in sizes.items { size == 1 + span(source.classes, class, class + 1) } by {
    span_starts_after(source, class, 0)
  }

  sizes
}

fn lay_out(source: Image) -> SideTable<ClassId, Stretch> {
  proved require source.has_parents_first() and source.classes.size <= image.max_things
  claim never panics
  claim is_layout(source.classes, result.items)

  sizes = family_sizes(source)
  proof spans_add_up(source, 0)

  // A family's end begins just after its own class, and moves along as each subclass is placed.
  var families = SideTable<ClassId, Stretch>(), line_end = u32(0)
  spec var ends = List<Int>()
  for id: ClassId, class in source.classes {
    invariant families.items.size == ends.size == Int(id)
    invariant line_end + span(source.classes, -1, Int(id)) == source.classes.size
    invariant every placed, family in families.items {
      family.start < family.end
        and family.end + span(source.classes, placed, Int(id)) == ends[placed]
        and ends[placed] <= line_end
    }

    invariant is_nested(source.classes, families.items, ends)

    edit next_free = if class.parent is some(parent) { families[parent].end } else { line_end }
    start = next_free
    next_free += sizes[id]
    families.push(Stretch { start, end: start + 1 })
    spec ends = ends + [start + sizes[id]]
  }

  prove ends == families.items.map(family => Int(family.end))
  families
}

// Goes along the line, and cuts each method's family out of the method that it overrides.
fn answered_stretches(
  source: Image,
  families: SideTable<ClassId, Stretch>,
) -> List<(MethodId, Stretch)> {
  var line = List.filled(source.classes.size, ClassId(0))
  for id: ClassId, _ in source.classes { line[families[id].start] = id }

  // For each method, the part of its family that's after the last override found so far.
  var rest =
    SideTable<MethodId, Stretch>.filled_by(source.methods, method => families[method.owner])

  // Each message has a stack of the methods whose families may still be open, linked by
  // `overridden`.
  var innermost = List<MethodId?>.filled(source.messages.size, none)
  var overridden = SideTable<MethodId, MethodId?>.filled(source.methods, none)

  var stretches = List<(MethodId, Stretch)>()
  starts = source.method_starts()
  for class in line {
    family = families[class]
    for index in starts[Int(class)]..starts[Int(class) + 1] {
      edit top = innermost[Int(source.methods[index].message)]
      while top is some(open) and rest[open].end <= family.start { top = overridden[open] }
      if top is some(outer) {
        stretches.push((outer, Stretch { start: rest[outer].start, end: family.start }))
        rest[outer].start = family.end
      }

      overridden[MethodId(index)] = replace(edit top, MethodId(index))
    }
  }

  for id: MethodId, _ in source.methods { stretches.push((id, rest[id])) }
  stretches
}

// Visits nodes whose leaves make up exactly this stretch, and at most two on each level.
fn each_covering_node(stretch: Stretch, leaf_count: Size, visit: fn(Int)) {
  var low = leaf_count + stretch.start, high = leaf_count + stretch.end
  while low < high {
    if low % 2 == 1 { visit(low) }
    if high % 2 == 1 { visit(high - 1) }
    (low, high) = ((low + 1) / 2, high / 2)
  }
}
