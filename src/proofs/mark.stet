// Why the marker finds all that's needed, and nothing more.
part of mark

// Whether these marks have all of the steps and receivers that the earlier ones had.
spec fn Marks.extends(self, earlier: Marks) -> Bool {
  identical(@source, earlier.source)
    and earlier.steps.size <= @steps.size
    and (every index, step in earlier.steps { @steps[index] == step })
    and (every thing: Thing {
      if earlier.has(thing) { @rank(thing) == earlier.rank(thing) }
    })
    and (every method, receiver in earlier.receivers.items {
      if receiver is not none { @has_receiver(method) }
    })
}

pub spec fn Marks.has_receiver(self, method: Int) -> Bool {
  @receivers.items.get(method) is some(some(_))
}

spec fn Marks.has_receivers_for(self, class: ClassId) -> Bool {
  every method: MethodId {
    if receives(@source, Int(class), Int(method)) { @has_receiver(Int(method)) }
  }
}

// Whether each method that a live class answers with is known to have a receiver.
pub spec fn Marks.has_all_receivers(self) -> Bool {
  every class: ClassId {
    if @has(:class(class)) { @has_receivers_for(class) }
  }
}

// Whether each method that has gained a receiver is live, if its message already was.
spec fn Marks.woke_new_receivers(self, earlier: Marks) -> Bool {
  every id: MethodId {
    if Int(id) < @source.methods.size
        and @has_receiver(Int(id))
        and not earlier.has_receiver(Int(id))
        and earlier.has(:message(@source.methods[id].message)) {
      @has(:method(id))
    }
  }
}

// Whether the first `count` steps have had all of their effects.
spec fn Marks.has_followed(self, count: Int) -> Bool {
  (every thing: Thing {
    if 0 <= @rank(thing) < count { rules.has_targets(@source, thing, other => @has(other)) }
  })
    and (every class: ClassId {
      if 0 <= @rank(:class(class)) < count { @has_receivers_for(class) }
    })
    and (every id: MethodId {
      if Int(id) < @source.methods.size
          and @has_receiver(Int(id))
          and 0 <= @rank(:message(@source.methods[id].message)) < count {
        @has(:method(id))
      }
    })
}

// Nothing is marked needlessly: any other choice that leaves nothing out has all that's marked.
pub proof fn nothing_is_needless(marks: Marks, choice: [Thing]) {
  require is_complete(marks.source, thing => choice.has(thing))
  claim every thing: Thing {
    if marks.has(thing) { choice.has(thing) }
  }

  first_steps_are_needed(marks, choice, marks.steps.size)
}

proof fn first_steps_are_needed(marks: Marks, choice: [Thing], count: Int) {
  require is_complete(marks.source, thing => choice.has(thing)), 0 <= count <= marks.steps.size
  claim every thing: Thing {
    if 0 <= marks.rank(thing) < count { choice.has(thing) }
  }

  decreases count

  if count > 0 {
    first_steps_are_needed(marks, choice, count - 1)
    prove choice.has(marks.steps[count - 1].thing) by { cases marks.steps[count - 1].cause }
  }
}
