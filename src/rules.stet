// SPEC.md's rules, as the claims use them. None of this is in the program, or calls any that is.
import ./image { ClassId, Image, Link, MethodId, Slot }
import ./mark { Actor, Cause, Thing }

pub spec fn defines(world: Image, class: Int, message: Int, method: Int) -> Bool {
  0 <= method < world.methods.size
    and Int(world.methods[method].owner) == class
    and Int(world.methods[method].message) == message
}

// Whether an instance of the class runs this method when it's sent the message.
pub spec fn answers(world: Image, class: Int, message: Int, method: Int) -> Bool {
  claim if result {
    0 <= method < world.methods.size and Int(world.methods[method].message) == message
  }

  decreases class

  if not 0 <= class < world.classes.size { return false }
  if any own in 0..world.methods.size { defines(world, class, message, own) } {
    return defines(world, class, message, method)
  }

  world.classes[class].parent is some(parent)
    and Int(parent) < class
    and answers(world, Int(parent), message, method)
}

// Whether the class answers the method's own message with it.
pub spec fn receives(world: Image, class: Int, method: Int) -> Bool {
  0 <= method < world.methods.size
    and answers(world, class, Int(world.methods[method].message), method)
}

pub spec fn exists(world: Image, thing: Thing) -> Bool {
  match thing {
    :message(id) => Int(id) < world.messages.size
    :class(id) => Int(id) < world.classes.size
    :method(id) => Int(id) < world.methods.size
    :object(id) => Int(id) < world.objects.size
  }
}

pub spec fn links_of(world: Image, actor: Actor) -> [Link] {
  if actor is :method(id) { world.links.at(Int(id)) } else { world.roots }
}

// The controller is always at work, and a method is if it's live.
pub spec fn is_active(actor: Actor, is_live: fn(Thing) -> Bool) -> Bool {
  if actor is :method(id) { is_live(:method(id)) } else { true }
}

pub spec fn does(world: Image, actor: Actor, link: Link, is_live: fn(Thing) -> Bool) -> Bool {
  is_active(actor, is_live) and links_of(world, actor).has(link)
}

// Whether the cause is true of the image, relies only on what's live, and makes the thing live.
// These are all of the ways in which anything may stay.
pub spec fn is_reason(
  world: Image,
  thing: Thing,
  cause: Cause,
  is_live: fn(Thing) -> Bool,
) -> Bool {
  match cause {
    :sent_by(actor) => thing is :message(id) and does(world, actor, :sends(id), is_live)
    :built_by(actor) => thing is :message(id) and does(world, actor, :builds(id), is_live)
    :created_by(actor) => thing is :class(id) and does(world, actor, :creates(id), is_live)
    :called_by(actor) => thing is :method(id) and does(world, actor, :calls(id), is_live)
    :used_by(actor) => thing is :object(id) and does(world, actor, :uses(id), is_live)
    :held_by(holder) => is_live(:object(holder)) and match thing {
      :object(id) => world.slots.at(Int(holder)).has(Slot.object(id))
      :message(id) => world.slots.at(Int(holder)).has(Slot.message(id))
      :class(_) | :method(_) => false
    }
    :class_of(object) => is_live(:object(object))
      and Int(object) < world.objects.size
      and thing == :class(world.objects[object].class)
    :received_by(class) => is_live(:class(class))
      and thing is :method(id)
      and receives(world, Int(class), Int(id))
      and is_live(:message(world.methods[id].message))
  }
}

pub spec fn target_of(link: Link) -> Thing {
  match link {
    :sends(id) | :builds(id) => :message(id)
    :creates(id) => :class(id)
    :calls(id) => :method(id)
    :uses(id) => :object(id)
  }
}

pub spec fn has_target(slot: Slot, is_live: fn(Thing) -> Bool) -> Bool {
  match slot {
    :object(id) => is_live(:object(id))
    :message(id) => is_live(:message(id))
    :nil | :number(_) => true
  }
}

// Whether all that a method or an object refers to is live.
pub spec fn has_targets(world: Image, thing: Thing, is_live: fn(Thing) -> Bool) -> Bool {
  match thing {
    :method(id) => every link in world.links.at(Int(id)) { is_live(target_of(link)) }
    :object(id) => Int(id) < world.objects.size
      and is_live(:class(world.objects[id].class))
      and every slot in world.slots.at(Int(id)) { has_target(slot, is_live) }
    :message(_) | :class(_) => true
  }
}

// Whether nothing is missing: no run that starts at the controller can reach what isn't live.
pub spec fn is_complete(world: Image, is_live: fn(Thing) -> Bool) -> Bool {
  (every link in world.roots { is_live(target_of(link)) })
    and (every thing: Thing {
      if is_live(thing) { has_targets(world, thing, is_live) }
    })
    and (every class: ClassId {
      every method: MethodId {
        if is_live(:class(class))
            and receives(world, Int(class), Int(method))
            and is_live(:message(world.methods[method].message)) {
          is_live(:method(method))
        }
      }
    })
}
