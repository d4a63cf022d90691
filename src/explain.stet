// Says in words why each method stayed or went. As in a listing, #hit is a message and @table is an
// object.
import ./compact { Plan }
import ./image { ClassId, Image, MessageId, MethodId, World }
import ./mark { Actor, Marks, Step, Thing }

// Passes `add` a line for each method that stays, and for each that goes if `with_dropped` is true.
pub fn report<E>(world: World, marks: Marks, plan: Plan, with_dropped: Bool, add: fn(Str) fails E) {
  proved require identical(marks.source, world.image)

  has_heir = classes_with_live_heirs(world.image, marks)
  var line = ""
  for id: MethodId, _ in world.image.methods {
    line.clear()
    if plan.methods.new_numbers[Int(id)] is some(new_number) {
      line.add("kept {world.image.method_name(id)} ({Int(id)} -> {new_number}): ")
      add_why_kept(edit line, world, marks, id)
    } else if with_dropped {
      line.add("dropped {world.image.method_name(id)} ({Int(id)}): ")
      line.add(why_dropped(world.image, marks, has_heir, id))
    } else {
      continue
    }

    line.add("\n")
    add(line)
  }
}

pub fn summary(before: Image, after: Image, size_before: Size, size_after: Size) -> Text {
  """
    methods   {before.methods.size} -> {after.methods.size}
    classes   {before.classes.size} -> {after.classes.size}
    objects   {before.objects.size} -> {after.objects.size}
    messages  {before.messages.size} -> {after.messages.size}
    bytes     {size_before} -> {size_after}

    """
}

// Returns the whole chain of reasons for one method, from the controller on, or why it's dropped.
pub fn why(world: World, marks: Marks, id: MethodId) -> Text {
  proved require identical(marks.source, world.image)

  name = world.image.method_name(id)
  last = marks.step_of(:method(id)) else {
    has_heir = classes_with_live_heirs(world.image, marks)
    return "{name} is dropped: {why_dropped(world.image, marks, has_heir, id)}\n"
  }

  // A step relies only on earlier ones, so one sweep backward finds all that the last one needs.
  var needed = Set.of([Thing.method(id)]), chain = List<Step>()
  for step in reverse marks.steps[..Int(last) + 1] {
    if needed.has(step.thing) {
      needed.extend(grounds(world.image, step))
      chain.push(step)
    }
  }

  var out = "{name} is kept:\n"
  for step in reverse chain {
    out.add("  ")
    add_step(edit out, world, step)
    out.add("\n")
  }

  out
}

// Returns the things that have to be live for this step to hold.
fn grounds(source: Image, step: Step) -> List<Thing> {
  match step.cause {
    :sent_by(actor)
      | :built_by(actor)
      | :created_by(actor)
      | :called_by(actor)
      | :used_by(actor) => if actor is :method(id) { [:method(id)] } else { [] }
    :held_by(object) | :class_of(object) => [:object(object)]
    :received_by(class) => [:class(class), :message(message_of(source, step))]
  }
}

fn message_of(source: Image, step: Step) -> MessageId {
  :method(id) = step.thing else panic("only a method has a receiver")
  source.methods[id].message
}

fn step_for(marks: Marks, thing: Thing) -> Step {
  marks.steps[marks.step_of(thing) else panic("only live things are explained")]
}

fn add_why_kept(edit out: Text, world: World, marks: Marks, id: MethodId) {
  step = step_for(marks, :method(id))
  :received_by(receiver) = step.cause else return add_step(edit out, world, step)

  method = world.image.methods[id]
  add_step(edit out, world, step_for(marks, :message(method.message)))
  out.add(", and ")
  add_step(edit out, world, step_for(marks, :class(receiver)))
  if receiver != method.owner { out.add(", which inherits it") }
}

fn add_step(edit out: Text, world: World, step: Step) {
  match step.cause {
    :sent_by(actor) => out.add("{actor_name(world, actor)} sends ")
    :built_by(actor) => out.add("{actor_name(world, actor)} may build ")
    :created_by(actor) => out.add("{actor_name(world, actor)} creates ")
    :called_by(actor) => out.add("{actor_name(world, actor)} calls ")
    :used_by(actor) => out.add("{actor_name(world, actor)} uses ")
    :held_by(holder) => out.add("@{world.label(holder)} holds ")
    :class_of(object) => out.add("@{world.label(object)} is an instance of ")
    :received_by(class) => {
      message = world.image.messages[message_of(world.image, step)]
      out.add("{world.image.classes[class].name} answers #{message} with ")
    }
  }

  match step.thing {
    :message(id) => out.add("#{world.image.messages[id]}")
    :class(id) => out.add(world.image.classes[id].name)
    :method(id) => out.add(world.image.method_name(id))
    :object(id) => out.add("@{world.label(id)}")
  }
}

fn actor_name(world: World, actor: Actor) -> Text {
  match actor {
    :controller => "the controller"
    :method(id) => world.image.method_name(id)
  }
}

fn why_dropped(source: Image, marks: Marks, has_heir: [Bool], id: MethodId) -> Text {
  method = source.methods[id]
  not_sent = "no live code asks for #{source.messages[method.message]}"
  if marks.receiver_of(id) is not none { return not_sent }

  not_received = if has_heir[Int(method.owner)] {
    "it's overridden for every live receiver"
  } else {
    "no live object is of class {source.classes[method.owner].name} or a subclass"
  }

  if marks.is_live(:message(method.message)) {
    not_received
  } else {
    "{not_sent}, and {not_received}"
  }
}

// For each class, says whether it or any class below it is live.
fn classes_with_live_heirs(source: Image, marks: Marks) -> List<Bool> {
  proved require identical(marks.source, source)

  var has_heir = List.filled_by(source.classes.size, i => marks.is_live(:class(ClassId(i))))
  source.add_ancestors(edit has_heir)
  has_heir
}
