// Says in words why each method stayed or went. As in a listing, #hit is a message and @table is an
// object.
import ./compact { Plan }
import ./image { ClassId, Image, MethodId, World }
import ./mark { Actor, Marks, Step, Thing }

// Passes `add` a line for each method that stays, and for each that goes if `with_dropped` is true.
pub fn report<E>(world: World, marks: Marks, plan: Plan, with_dropped: Bool, add: fn(Str) fails E) {
  has_heir = classes_with_live_heirs(world.image, marks)
  var line = ""
  for id: MethodId, _ in world.image.methods {
    line.clear()
    if plan.methods.new_numbers[Int(id)] is some(new_number) {
      line.add("kept {world.image.method_name(id)} ({Int(id)} -> {new_number}): ")
      add_why_kept(edit line, world, marks, id)
    } else if with_dropped {
      line.add("dropped {world.image.method_name(id)} ({Int(id)}): ")
      line.add(why_dropped(world.image, marks, has_heir, id))
    } else {
      continue
    }

    line.add("\n")
    add(line)
  }
}

pub fn summary(before: Image, after: Image, size_before: Size, size_after: Size) -> Text {
  """
    methods   {before.methods.size} -> {after.methods.size}
    classes   {before.classes.size} -> {after.classes.size}
    objects   {before.objects.size} -> {after.objects.size}
    messages  {before.messages.size} -> {after.messages.size}
    bytes     {size_before} -> {size_after}

    """
}

fn step_for(marks: Marks, thing: Thing) -> Step {
  marks.steps[marks.step_of(thing) else panic("only live things are explained")]
}

fn add_why_kept(edit out: Text, world: World, marks: Marks, id: MethodId) {
  step = step_for(marks, :method(id))
  :received_by(receiver) = step.cause else return add_step(edit out, world, step)

  method = world.image.methods[id]
  add_step(edit out, world, step_for(marks, :message(method.message)))
  out.add(", and ")
  add_step(edit out, world, step_for(marks, :class(receiver)))
  if receiver != method.owner { out.add(", which inherits it") }
}

fn add_step(edit out: Text, world: World, step: Step) {
  match step.cause {
    :sent_by(actor) => out.add("{actor_name(world, actor)} sends ")
    :built_by(actor) => out.add("{actor_name(world, actor)} may build ")
    :created_by(actor) => out.add("{actor_name(world, actor)} creates ")
    :called_by(actor) => out.add("{actor_name(world, actor)} calls ")
    :used_by(actor) => out.add("{actor_name(world, actor)} uses ")
    :held_by(holder) => out.add("@{world.label(holder)} holds ")
    :class_of(object) => out.add("@{world.label(object)} is an instance of ")
    :received_by(class) => out.add("{world.image.classes[class].name} answers with ")
  }

  match step.thing {
    :message(id) => out.add("#{world.image.messages[id]}")
    :class(id) => out.add(world.image.classes[id].name)
    :method(id) => out.add(world.image.method_name(id))
    :object(id) => out.add("@{world.label(id)}")
  }
}

fn actor_name(world: World, actor: Actor) -> Text {
  match actor {
    :controller => "the controller"
    :method(id) => world.image.method_name(id)
  }
}

fn why_dropped(source: Image, marks: Marks, has_heir: [Bool], id: MethodId) -> Text {
  method = source.methods[id]
  not_sent = "no live code asks for #{source.messages[method.message]}"
  if marks.receiver_of(id) is not none { return not_sent }

  not_received = if has_heir[Int(method.owner)] {
    "it's overridden for every live receiver"
  } else {
    "no live object is of class {source.classes[method.owner].name} or a subclass"
  }

  if marks.is_live(:message(method.message)) {
    not_received
  } else {
    "{not_sent}, and {not_received}"
  }
}

// For each class, says whether it or any class below it is live.
fn classes_with_live_heirs(source: Image, marks: Marks) -> List<Bool> {
  var has_heir = List.filled_by(source.classes.size, i => marks.is_live(:class(ClassId(i))))
  source.add_ancestors(edit has_heir)
  has_heir
}
