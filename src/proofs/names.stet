// The proofs that short names keep rules 1 and 3, and the terms that show they're all different.
part of names

// Rule 3, from the original on: what live code may build is there, with the same spelling.
pub proof fn built_names_are_saved(source: Image, naming: Naming, actor: Actor, id: MessageId) {
  require source.is_well_formed()
  claim if strip.strip(source) returns found
      and apply(naming, found.small) returns named
      and does(source, actor, :builds(id), thing => found.marks.has(thing)) {
    found.plan.messages.new_numbers[Int(id)] is some(now)
      and named.messages[now] == source.messages[id]
  }

  if strip.strip(source) returns found
      and does(source, actor, :builds(id), thing => found.marks.has(thing))
      and found.plan.messages.new_numbers[Int(id)] is some(now) {
    if actor is :method(method) {
      prove found.plan.keeps(:method(method))
      prove found.small.links.at(found.plan.methods.of(u32(method))).has(:builds(MessageId(now)))
    }

    prove may_build(found.small, MessageId(now))
  }
}

// Rule 1: every class answers every message with the method that it did before it was renamed.
pub proof fn names_dont_change_answers(now: Image, before: Image, class: Int, message: Int) {
  require differs_only_in_names(now, before)
  claim every method: Int {
    answers(now, class, message, method) == answers(before, class, message, method)
  }

  decreases class

  if before.classes.get(class)?.parent is some(parent) and Int(parent) < class {
    names_dont_change_answers(now, before, Int(parent), message)
  }
}

// Undoes `spelling`, which shows that no two places have the same name.
spec fn place_of(name: [u8], first: Initial) -> Int {
  last = name.last() else return 0
  26 * place_of(name[..name.size - 1], first) + last - first + 1
}

// Whether a name comes before number `next`, or is one to pass over.
spec fn is_used(name: Text, next: Int, taken: Set<Text>) -> Bool {
  place_of(name.bytes, 'a') <= next or taken.has(name)
}
