// What it means for renumbering to leave references, code and data alone. None of this is in the
// program.
import ./compact { Plan }
import ./image { Image, Link, Slot }
import ./numbering { Numbering }
import ./rows { Rows }
import ./same_answers { was }

pub spec fn is_same_link(plan: Plan, now: Link, before: Link) -> Bool {
  match (now, before) {
    (:sends(a), :sends(b)) | (:builds(a), :builds(b)) => was(plan.messages, Int(a), Int(b))
    (:creates(a), :creates(b)) => was(plan.classes, Int(a), Int(b))
    (:calls(a), :calls(b)) => was(plan.methods, Int(a), Int(b))
    (:uses(a), :uses(b)) => was(plan.objects, Int(a), Int(b))
    else => false
  }
}

pub spec fn is_same_slot(plan: Plan, now: Slot, before: Slot) -> Bool {
  match (now, before) {
    (:nil, :nil) => true
    (:number(a), :number(b)) => a == b
    (:object(a), :object(b)) => was(plan.objects, Int(a), Int(b))
    (:message(a), :message(b)) => was(plan.messages, Int(a), Int(b))
    else => false
  }
}

// Code names links and slots by their positions, so those have to stay too.
pub spec fn are_same_links(plan: Plan, now: [Link], before: [Link]) -> Bool {
  now.size == before.size and every at, link in now { is_same_link(plan, link, before[at]) }
}

pub spec fn are_same_slots(plan: Plan, now: [Slot], before: [Slot]) -> Bool {
  now.size == before.size and every at, slot in now { is_same_slot(plan, slot, before[at]) }
}

pub spec fn are_same_bytes(kept: Numbering, small: Rows<u8>, source: Rows<u8>) -> Bool {
  every now, before in kept.old_numbers { small.at(now) == source.at(before) }
}

// Whether the controller, and each method and object that stays, holds just what it did.
pub spec fn has_same_contents(plan: Plan, source: Image, small: Image) -> Bool {
  are_same_links(plan, small.roots, source.roots)
    and are_same_bytes(plan.methods, small.code, source.code)
    and are_same_bytes(plan.objects, small.data, source.data)
    and (every now, before in plan.methods.old_numbers {
      are_same_links(plan, small.links.at(now), source.links.at(before))
    })
    and small.objects.size == plan.objects.old_numbers.size
    and (every now, before in plan.objects.old_numbers {
      before < source.objects.size
        and was(plan.classes, Int(small.objects[now].class), Int(source.objects[before].class))
        and are_same_slots(plan, small.slots.at(now), source.slots.at(before))
    })
}
