// Puts the report and `why`'s answer into words. As in a listing, #hit is a message and @table is
// an object.
import ./compact { Plan }
import ./image { ClassId, Image, MessageId, MethodId, World }
import ./mark { Actor, Marks, Step, Thing }
import ./outcome { Fate }
import ./rules { is_reason }
import ./stubs { Losses }

spec fn is_marked(world: World, marks: Marks) -> Bool {
  world.is_well_formed() and identical(marks.source, world.image)
}

// Whether a step is true of the image, and is about what's live.
spec fn is_true(marks: Marks, step: Step) -> Bool {
  marks.has(step.thing)
    and is_reason(marks.source, step.thing, step.cause, other => marks.has(other))
}

const why_lost = "only left-out features need it"

fn kept_or_stubbed(losses: Losses, id: MethodId) -> Str {
  if losses.stubbed.has(id) { "stubbed" } else { "kept" }
}

// Passes `add` a line for each method that stays or is lost, and for each of the others if
// `with_dropped` is true.
pub fn report<E>(
  world: World,
  marks: Marks,
  plan: Plan,
  losses: Losses,
  with_dropped: Bool,
  add: fn(Str) fails E,
) {
  proved require is_marked(world, marks)
  proved require plan.methods.new_numbers.size == world.image.methods.size
  proved require every id: MethodId { plan.keeps(:method(id)) == marks.has(:method(id)) }

  has_heir = classes_with_live_heirs(world.image, marks)
  var line = ""
  for id: MethodId, _ in world.image.methods {
    line.clear()
    if plan.methods.new_numbers[Int(id)] is some(new_number) {
      line.add(kept_or_stubbed(losses, id))
      line.add(" {world.image.method_name(id)} ({Int(id)} -> {new_number}): ")
      add_why_kept(edit line, world, marks, id)
    } else if losses.lost.has(id) {
      line.add("lost {world.image.method_name(id)} ({Int(id)}): {why_lost}")
    } else if with_dropped {
      line.add("dropped {world.image.method_name(id)} ({Int(id)}): ")
      line.add(why_dropped(world.image, marks, has_heir, id))
    } else {
      continue
    }

    line.add("\n")
    add(line)
  }
}

// Passes `add` a line for each live message that no class defines, since it's likely to be a typo.
pub fn undefined<E>(world: World, marks: Marks, add: fn(Str) fails E) {
  proved require is_marked(world, marks)

  for id in undefined_messages(world.image, marks) {
    var line = "undefined #{world.image.messages[id]}: "
    add_step(edit line, world, step_for(marks, :message(id)))
    line.add("\n")
    add(line)
  }
}

fn undefined_messages(source: Image, marks: Marks) -> List<MessageId> {
  proved require identical(marks.source, source)

  // Rule 13.
  claim every id: MessageId {
    result.has(id)
      == (marks.has(:message(id)) and every method in source.methods { method.message != id })
  }

  var is_defined = List.filled(source.messages.size, false)
  for index, method in source.methods {
    invariant every message, is_seen in is_defined {
      is_seen == any done in 0..index { Int(source.methods[done].message) == message }
    }

    is_defined[Int(method.message)] = true
  }

  var found = List<MessageId>()
  for id: MessageId, _ in source.messages {
    // Rule 13 holds of the messages so far.
    invariant every other: MessageId {
      found.has(other)
        == (Int(other) < Int(id) and marks.has(:message(other)) and not is_defined[Int(other)])
    }

    if marks.is_live(:message(id)) and not is_defined[Int(id)] { found.push(id) }
  }

  found
}

// Passes `add` a line for each feature.
pub fn feature_lines<E>(names: [Text], fates: [Fate], add: fn(Str) fails E) {
  proved require names.size == fates.size

  for feature, fate in fates {
    words = match fate {
      :left_out(size) => "left out, {size} bytes with it"
      :kept(size) => "kept, {size} bytes without it"
      :lost => "lost"
      :unused => "unused"
    }

    add("feature {names[feature]}: {words}\n")
  }
}

pub fn totals(before: Image, after: Image, size_before: Size, size_after: Size) -> Text {
  """
    methods   {before.methods.size} -> {after.methods.size}
    classes   {before.classes.size} -> {after.classes.size}
    objects   {before.objects.size} -> {after.objects.size}
    messages  {before.messages.size} -> {after.messages.size}
    bytes     {size_before} -> {size_after}

    """
}

// Passes `add` each line of one method's chain of reasons, from the controller on, or else why it's
// gone.
pub fn why<E>(world: World, marks: Marks, losses: Losses, id: MethodId, add: fn(Str) fails E) {
  proved require is_marked(world, marks) and Int(id) < world.image.methods.size
  claim never panics

  name = world.image.method_name(id)
  if losses.lost.has(id) { return add("{name} is lost: {why_lost}\n") }
  if not marks.is_live(:method(id)) {
    has_heir = classes_with_live_heirs(world.image, marks)
    return add("{name} is dropped: {why_dropped(world.image, marks, has_heir, id)}\n")
  }

  add("{name} is {kept_or_stubbed(losses, id)}:\n")
  var line = ""
  for step in reverse chain_from(world.image, marks, :method(id)) {
    line.clear()
    line.add("  ")
    add_step(edit line, world, step)
    line.add("\n")
    add(line)
  }
}

// Returns the steps that lead from a live thing back to the controller.
fn chain_from(source: Image, marks: Marks, goal: Thing) -> List<Step> {
  proved require identical(marks.source, source) and marks.has(goal)
  claim never panics
  claim every step in result { is_true(marks, step) }

  // It starts at the goal, and each step is true and relies only on those that follow it.
  claim result.first() is some(start) and start.thing == goal
  claim every at, step in result {
    is_reason(source, step.thing, step.cause, other => is_after(result, at, other))
  }

  // A step relies only on earlier ones, so one sweep backward finds all that the last one needs.
  last = marks.step_of(goal) else panic("only live things are explained")
  var needed = Set.of([goal]), chain = List<Step>()
  for at, step in reverse marks.steps[..Int(last) + 1] {
    invariant every taken in chain {
      at <= marks.rank(taken.thing) and marks.steps[marks.rank(taken.thing)] == taken
    }

    invariant every i, taken in chain {
      every j in 0..i { marks.rank(taken.thing) < marks.rank(chain[j].thing) }
    }

    invariant if at > Int(last) {
      chain.is_empty() and needed.has(goal)
    } else {
      chain.first() is some(end) and end.thing == goal
    }

    invariant every thing in needed {
      marks.has(thing) and (marks.rank(thing) < at or chain.any(taken => taken.thing == thing))
    }

    invariant every taken in chain {
      is_reason(
        source,
        taken.thing,
        taken.cause,
        other => needed.has(other) and marks.rank(other) < marks.rank(taken.thing),
      )
    }

    if needed.has(step.thing) {
      needed.extend(grounds(source, step))
      chain.push(step)
    }
  }

  prove every at, step in chain {
    every other in needed {
      if marks.rank(other) < marks.rank(step.thing) { is_after(chain, at, other) }
    }
  }

  chain
}

spec fn is_after(chain: [Step], at: Int, thing: Thing) -> Bool {
  any later, step in chain { later > at and step.thing == thing }
}

// Returns the things that have to be live for this step to hold.
fn grounds(source: Image, step: Step) -> List<Thing> {
  proved require if step.cause is :received_by(_) { is_method(source, step.thing) }

  match step.cause {
    :sent_by(actor)
      | :built_by(actor)
      | :created_by(actor)
      | :called_by(actor)
      | :used_by(actor) => if actor is :method(id) { [:method(id)] } else { [] }
    :held_by(object) | :class_of(object) => [:object(object)]
    :received_by(class) => [:class(class), :message(message_of(source, step))]
  }
}

spec fn is_method(source: Image, thing: Thing) -> Bool {
  thing is :method(id) and Int(id) < source.methods.size
}

fn message_of(source: Image, step: Step) -> MessageId {
  proved require is_method(source, step.thing)

  :method(id) = step.thing else panic("only a method has a receiver")
  source.methods[id].message
}

fn step_for(marks: Marks, thing: Thing) -> Step {
  proved require marks.has(thing)
  claim never panics
  claim result.thing == thing and is_true(marks, result)

  marks.steps[marks.step_of(thing) else panic("only live things are explained")]
}

fn add_why_kept(edit out: Text, world: World, marks: Marks, id: MethodId) {
  proved require is_marked(world, marks) and marks.has(:method(id))
  claim never panics

  step = step_for(marks, :method(id))
  :received_by(receiver) = step.cause else return add_step(edit out, world, step)

  method = world.image.methods[id]
  add_step(edit out, world, step_for(marks, :message(method.message)))
  out.add(", and ")
  add_step(edit out, world, step_for(marks, :class(receiver)))
  if receiver != method.owner { out.add(", which inherits it") }
}

fn add_step(edit out: Text, world: World, step: Step) {
  proved require world.is_well_formed() and rules.exists(world.image, step.thing)
  proved require is_reason(
    world.image,
    step.thing,
    step.cause,
    other => rules.exists(world.image, other),
  )
  claim never panics

  match step.cause {
    :sent_by(actor) => out.add("{actor_name(world, actor)} sends ")
    :built_by(actor) => out.add("{actor_name(world, actor)} may build ")
    :created_by(actor) => out.add("{actor_name(world, actor)} creates ")
    :called_by(actor) => out.add("{actor_name(world, actor)} calls ")
    :used_by(actor) => out.add("{actor_name(world, actor)} uses ")
    :held_by(holder) => out.add("@{world.label(holder)} holds ")
    :class_of(object) => out.add("@{world.label(object)} is an instance of ")
    :received_by(class) => {
      message = world.image.messages[message_of(world.image, step)]
      out.add("{world.image.classes[class].name} answers #{message} with ")
    }
  }

  match step.thing {
    :message(id) => out.add("#{world.image.messages[id]}")
    :class(id) => out.add(world.image.classes[id].name)
    :method(id) => out.add(world.image.method_name(id))
    :object(id) => out.add("@{world.label(id)}")
  }
}

fn actor_name(world: World, actor: Actor) -> Text {
  proved require world.is_well_formed()
  proved require if actor is :method(id) { Int(id) < world.image.methods.size }

  match actor {
    :controller => "the controller"
    :method(id) => world.image.method_name(id)
  }
}

fn why_dropped(source: Image, marks: Marks, has_heir: [Bool], id: MethodId) -> Text {
  proved require identical(marks.source, source) and Int(id) < source.methods.size
  proved require has_heir.size == source.classes.size
  claim never panics

  method = source.methods[id]
  not_sent = "no live code asks for #{source.messages[method.message]}"
  if marks.receiver_of(id) is not none { return not_sent }

  not_received = if has_heir[Int(method.owner)] {
    "it's overridden for every live receiver"
  } else {
    "no live object is of class {source.classes[method.owner].name} or a subclass"
  }

  if marks.is_live(:message(method.message)) {
    not_received
  } else {
    "{not_sent}, and {not_received}"
  }
}

// For each class, says whether it or any class below it is live.
fn classes_with_live_heirs(source: Image, marks: Marks) -> List<Bool> {
  proved require identical(marks.source, source)
  claim never panics
  claim result.size == source.classes.size

  var has_heir = List.filled_by(source.classes.size, i => marks.is_live(:class(ClassId(i))))
  source.add_ancestors(edit has_heir)
  has_heir
}
