// Strips an image. The claims here are the rules in NOTES.md, from the original to the result.
import ./compact { Plan }
import ./image { ClassId, Image, MessageId, MethodId }
import ./mark { Actor, Marks }
import ./rules { does, receives }
import ./same_answers { answers_as_before, is_renumbered }
import ./same_contents { has_same_contents }

pub data Stripped { marks: Marks, plan: Plan, small: Image }

pub fn strip(source: Image) -> Stripped {
  proved require source.is_well_formed()
  claim never panics
  claim terminates
  claim result.small.is_well_formed()

  // What's marked is just what's live. Marks itself claims that each mark has a true reason.
  claim identical(result.marks.source, source) and result.marks.has_all_receivers()
  claim rules.is_complete(source, thing => result.marks.has(thing))
  claim result.plan.fits(source)

  // Rule 1: every live class answers every live message with the same method as before.
  claim every class: ClassId {
    every message: MessageId {
      if result.marks.has(:class(class)) and result.marks.has(:message(message)) {
        answers_as_before(result.plan, source, result.small, Int(class), Int(message))
      }
    }
  }

  // Rule 2: a method stays just if live code calls it, or could ask a live object for it.
  claim every method: MethodId {
    result.plan.keeps(:method(method))
      == (is_called(result.marks, method) or is_asked_for(result.marks, method))
  }

  // Just the live objects stay, and any other name or class only if something kept needs it.
  claim result.plan.keeps_nothing_extra(result.marks)

  // Rule 3: a name that live code may build is live, so it stays, and rule 1 covers its methods.
  claim every actor: Actor {
    every name: MessageId {
      if does(source, actor, :builds(name), thing => result.marks.has(thing)) {
        result.marks.has(:message(name)) and result.plan.keeps(:message(name))
      }
    }
  }

  // Rule 4: renumbering never changes a name, a reference, code or data.
  claim is_renumbered(result.plan, source, result.small)
  claim has_same_contents(result.plan, source, result.small)

  marks = mark.mark(source)
  (plan, small) = keep_live(source, marks)

  prove every class: ClassId {
    every message: MessageId {
      if marks.has(:class(class)) and marks.has(:message(message)) {
        answers_as_before(plan, source, small, Int(class), Int(message))
      }
    }
  } by {
    prove every method in 0..source.methods.size {
      if rules.answers(source, Int(class), Int(message), method) { plan.methods.keeps(method) }
    } by {
      prove receives(source, Int(class), method)
      prove marks.has(:method(MethodId(method)))
    }

    same_answers.kept_answers_are_the_same(plan, source, small, Int(class), Int(message))
  }

  Stripped { marks, plan, small }
}

// The rest of `strip`, for a caller that has marked the image already.
pub fn keep_live(source: Image, marks: Marks) -> (Plan, Image) {
  proved require identical(marks.source, source)
  proved require rules.is_complete(source, thing => marks.has(thing))
  claim never panics
  claim result.1.is_well_formed() and result.0.fits(source)
  claim every id: MethodId { result.0.keeps(:method(id)) == marks.has(:method(id)) }

  plan = compact.plan(source, marks)
  small = plan.apply(source)
  (plan, small)
}

spec fn is_called(marks: Marks, method: MethodId) -> Bool {
  any actor: Actor {
    does(marks.source, actor, :calls(method), thing => marks.has(thing))
  }
}

spec fn is_asked_for(marks: Marks, method: MethodId) -> Bool {
  any class: ClassId {
    marks.has(:class(class))
      and receives(marks.source, Int(class), Int(method))
      and marks.has(:message(marks.source.methods[method].message))
  }
}
