// The proof that renumbering doesn't change what a message finds. None of this is in the program.
import ./compact { Plan }
import ./image { Image }
import ./numbering { Numbering }
import ./rules { answers, defines }

// Whether the thing that's now `new_number` was `old_number` in the original.
pub spec fn was(numbering: Numbering, new_number: Int, old_number: Int) -> Bool {
  0 <= new_number < numbering.old_numbers.size and numbering.old_numbers[new_number] == old_number
}

// Whether `small` has just the names, classes and methods that the plan keeps, related as before.
pub spec fn is_renumbered(plan: Plan, source: Image, small: Image) -> Bool {
  small.messages.size == plan.messages.old_numbers.size
    and small.classes.size == plan.classes.old_numbers.size
    and small.methods.size == plan.methods.old_numbers.size
    and (every now, before in plan.messages.old_numbers {
      before < source.messages.size and small.messages[now] == source.messages[before]
    })
    and (every now, before in plan.classes.old_numbers {
      before < source.classes.size
        and small.classes[now].name == source.classes[before].name
        and match source.classes[before].parent {
          some(parent) => small.classes[now].parent is some(new_parent)
            and was(plan.classes, Int(new_parent), Int(parent))
          none => small.classes[now].parent is none
        }
    })
    and (every now, before in plan.methods.old_numbers {
      before < source.methods.size
        and was(plan.classes, Int(small.methods[now].owner), Int(source.methods[before].owner))
        and was(plan.messages, Int(small.methods[now].message), Int(source.methods[before].message))
    })
}

// If the method that answered is kept, then it still answers, however far up it's inherited from.
pub proof fn kept_method_still_answers(
  plan: Plan,
  source: Image,
  small: Image,
  class: Size,
  message: Size,
  method: Size,
) {
  require is_renumbered(plan, source, small)
  require class < small.classes.size, message < small.messages.size, method < small.methods.size
  require answers(
    source,
    plan.classes.old_numbers[class],
    plan.messages.old_numbers[message],
    plan.methods.old_numbers[method],
  )
  claim answers(small, class, message, method)
  decreases class

  if Int(small.methods[method].owner) != class and small.classes[class].parent is some(parent) {
    kept_method_still_answers(plan, source, small, Int(parent), message, method)
  }
}

// If nothing answered, then nothing does.
pub proof fn no_answer_appears(
  plan: Plan,
  source: Image,
  small: Image,
  class: Size,
  message: Size,
  method: Size,
) {
  require is_renumbered(plan, source, small)
  require class < small.classes.size, message < small.messages.size
  require every other in 0..source.methods.size {
    not answers(source, plan.classes.old_numbers[class], plan.messages.old_numbers[message], other)
  }

  claim not answers(small, class, message, method)
  decreases class

  if small.classes[class].parent is some(parent) and Int(parent) < class {
    no_answer_appears(plan, source, small, Int(parent), message, method)
  }
}

pub spec fn keeps_answer(plan: Plan, source: Image, class: Int, message: Int) -> Bool {
  every method in 0..source.methods.size {
    if answers(source, class, message, method) { plan.methods.keeps(method) }
  }
}

// Whether a class and a message of the original both stay, and the one answers the other with the
// same method as before, or with none if it had none.
pub spec fn answers_as_before(
  plan: Plan,
  source: Image,
  small: Image,
  class: Int,
  message: Int,
) -> Bool {
  some(some(new_class)) = plan.classes.new_numbers.get(class) else return false
  some(some(new_message)) = plan.messages.new_numbers.get(message) else return false
  keeps_answer(plan, source, class, message) and every now, before in plan.methods.old_numbers {
    answers(small, new_class, new_message, now) == answers(source, class, message, before)
  }
}

pub proof fn kept_answers_are_the_same(
  plan: Plan,
  source: Image,
  small: Image,
  class: Int,
  message: Int,
) {
  require is_renumbered(plan, source, small), keeps_answer(plan, source, class, message)
  require plan.classes.keeps(class), plan.messages.keeps(message)
  claim answers_as_before(plan, source, small, class, message)
}
