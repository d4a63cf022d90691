// Why `lay_out` gives each class a stretch of the line that holds just its family.
part of dispatch

spec fn is_layout(classes: [Class], families: [Stretch]) -> Bool {
  families.size == classes.size
    and (every family in families { family.start < family.end <= classes.size })
    and is_nested(classes, families, families.map(family => Int(family.end)))
}

// This also holds while classes are being placed, when a family is still short of its final end.
spec fn is_nested(classes: [Class], families: [Stretch], ends: [Int]) -> Bool {
  ends.size == families.size <= classes.size
    // A class is inside its parent's family.
    and (every class, family in families {
      if classes[class].parent is some(parent) {
        Int(parent) < class and families[Int(parent)].start < family.start < ends[Int(parent)]
      }
    })
    // If it's inside any other class's, then so are its own family and its parent.
    and (every class, inner in families {
      every other, outer in families {
        if other != class and outer.start <= inner.start < ends[other] {
          ends[class] <= outer.end
            and classes[class].parent is some(parent)
            and Int(parent) < class
            and outer.start <= families[Int(parent)].start
        }
      }
    })
}

// The parent of a class that has none is -1.
spec fn parent_of(class: Class) -> Int {
  if class.parent is some(parent) { Int(parent) } else { -1 }
}

// How many classes are in the families of the subclasses that are numbered `from` or more.
spec fn span(classes: [Class], parent: Int, from: Int) -> Int {
  require from >= 0
  claim result >= 0
  decreases classes.size - from

  if from >= classes.size { return 0 }
  own = if parent_of(classes[from]) == parent { 1 + span(classes, from, from + 1) } else { 0 }
  own + span(classes, parent, from + 1)
}

// The sum of the spans of all parents below `limit`.
spec fn total_span(classes: [Class], limit: Int, from: Int) -> Int {
  require from >= 0
  claim result >= 0
  claim every parent in -1..limit { span(classes, parent, from) <= result }
  decreases limit + 1

  if limit < 0 {
    0
  } else {
    total_span(classes, limit - 1, from) + span(classes, limit - 1, from)
  }
}

proof fn total_span_step(classes: [Class], limit: Int, from: Int) {
  require 0 <= from < classes.size, limit >= -1
  claim total_span(classes, limit, from)
    == total_span(classes, limit, from + 1)
      + if parent_of(classes[from]) < limit { 1 + span(classes, from, from + 1) } else { 0 }
  decreases limit + 1

  if limit >= 0 { total_span_step(classes, limit - 1, from) }
}

// Each class is counted once, which is why the families fill the line and don't overflow it.
proof fn spans_add_up(source: Image, from: Int) {
  require source.has_parents_first(), 0 <= from <= source.classes.size
  claim total_span(source.classes, from, from) == source.classes.size - from
  decreases source.classes.size - from

  if from < source.classes.size {
    spans_add_up(source, from + 1)
    total_span_step(source.classes, from, from)
  }
}
