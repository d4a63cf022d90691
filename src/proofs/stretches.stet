// Why a method's stretches hold just the classes that answer with it.
part of dispatch

spec fn Stretch.holds(self, position: Int) -> Bool { @start <= position < @end }

// A method's message, and its owner's family.
spec data Reach { message: Int, family: Stretch }

spec fn are_reaches(source: Image, families: [Stretch], reaches: [Reach]) -> Bool {
  reaches.size == source.methods.size and every index, method in source.methods {
    Int(method.owner) < families.size
      and reaches[index].message == Int(method.message)
      and reaches[index].family == families[Int(method.owner)]
  }
}

// Two methods for one message have different families, which are apart or else nested.
spec fn are_nested(reaches: [Reach]) -> Bool {
  (every reach in reaches { reach.family.start < reach.family.end }) and every i, inner in reaches {
    every o, outer in reaches {
      if i != o and inner.message == outer.message and outer.family.holds(inner.family.start) {
        outer.family.start < inner.family.start and inner.family.end <= outer.family.end
      }
    }
  }
}

// Whether this is the innermost of the methods for its message that reach a position.
spec fn wins_at(reaches: [Reach], method: Int, position: Int) -> Bool {
  0 <= method < reaches.size and reaches[method].family.holds(position) and every other in reaches {
    if other.message == reaches[method].message and other.family.holds(position) {
      other.family.start <= reaches[method].family.start
    }
  }
}

// That's the one which a lookup finds.
proof fn innermost_answers(
  source: Image,
  families: [Stretch],
  reaches: [Reach],
  class: Int,
  method: Int,
) {
  require source.has_ordered_methods(), is_layout(source.classes, families)
  require are_reaches(source, families, reaches), 0 <= class < families.size
  require 0 <= method < reaches.size
  claim receives(source, class, method) == wins_at(reaches, method, families[class].start)
  decreases class

  if source.classes[class].parent is some(parent) {
    innermost_answers(source, families, reaches, Int(parent), method)
  }
}

spec fn covers(stretches: [(MethodId, Stretch)], method: Int, position: Int) -> Bool {
  any (id, stretch) in stretches { Int(id) == method and stretch.holds(position) }
}

// Whether each stretch is on the line, and its method wins all along it.
spec fn are_won(stretches: [(MethodId, Stretch)], reaches: [Reach]) -> Bool {
  every (id, stretch) in stretches {
    Int(id) < reaches.size
      and stretch.end <= reaches[Int(id)].family.end
      and every position in Int(stretch.start)..Int(stretch.end) {
        wins_at(reaches, Int(id), position)
      }
  }
}

// Whether the sweep's stacks are right, once it has passed the methods that are `done`.
spec fn Sweep.has_stacks(self, reaches: [Reach], done: [Bool]) -> Bool {
  @overridden.items.size == done.size == reaches.size
    and (every reach in reaches { 0 <= reach.message < @innermost.size })
    and (every message, top in @innermost {
      if top is some(id) { is_done(reaches, done, id, message) }
    })
    // The top of a stack is the method that was passed last.
    and (every method, reach in reaches {
      if done[method] {
        @innermost[reach.message] is some(top)
          and reach.family.start <= reaches[Int(top)].family.start
      }
    })
    // Below each method is the innermost of those that it overrides.
    and (every method, reach in reaches {
      if @overridden.items[method] is some(below) {
        is_done(reaches, done, below, reach.message)
          and reaches[Int(below)].family.start < reach.family.start
      }
    })
    and (every method, reach in reaches {
      every outer in reaches {
        if done[method] and overrides(reach, outer) {
          @overridden.items[method] is some(below)
            and outer.family.start <= reaches[Int(below)].family.start
        }
      }
    })
}

spec fn is_done(reaches: [Reach], done: [Bool], id: MethodId, message: Int) -> Bool {
  Int(id) < reaches.size == done.size and done[Int(id)] and reaches[Int(id)].message == message
}

spec fn overrides(inner: Reach, outer: Reach) -> Bool {
  inner.message == outer.message and outer.family.start < inner.family.start < outer.family.end
}

// Whether the rest of each family is past its overrides so far, and what's before it is handed out.
spec fn Sweep.has_cuts(self, reaches: [Reach], done: [Bool]) -> Bool {
  @rest.items.size == done.size == reaches.size
    and are_won(@stretches, reaches)
    and (every method, rest in @rest.items {
      reaches[method].family.start <= rest.start and rest.end == reaches[method].family.end
    })
    and (every method, rest in @rest.items {
      every other, inner in reaches {
        if done[other] and overrides(inner, reaches[method]) { inner.family.end <= rest.start }
      }
    })
    and (every method, rest in @rest.items {
      every position in 0..Int(rest.start) {
        if wins_at(reaches, method, position) { covers(@stretches, method, position) }
      }
    })
}

// Whether the methods that are done for this one's message are just those that start before it.
spec fn is_next(reaches: [Reach], done: [Bool], method: Int) -> Bool {
  0 <= method < reaches.size == done.size and every other, reach in reaches {
    if reach.message == reaches[method].message {
      done[other] == (reach.family.start < reaches[method].family.start)
    }
  }
}
